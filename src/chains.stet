// SPEC.md's rules about chains, in terms of the stored counts. Nothing here runs.
import ./diaries { Slot }
import ./links { Network, Observation, are_simultaneous, is_chained, parts_no_counts }
import ./sole_links { is_chained_without, is_sole, parts_no_others }
import ./state { Recount, State }
import ./surveys { Entry, Survey }

// Both slots have a count that the tutor hasn't set aside, and by the times that were reported,
// each lasted until at least a minute after the other began. The times that were booked play no
// part.
spec fn were_counted_together(state: State, a: Slot, b: Slot) -> Bool {
  a.count is some(first)
    and b.count is some(second)
    and state.set_aside.row(a.id) is none
    and state.set_aside.row(b.id) is none
    and first.time.end.micros() - second.time.start.micros() >= 60_000_000
    and second.time.end.micros() - first.time.start.micros() >= 60_000_000
}

// A count of each of its streets really started since it was asked for, and those two link.
pub spec fn is_recounted(state: State, recount: Recount) -> Bool {
  any a in state.slots() {
    any b in state.slots() {
      was_begun_in(a, recount.street, recount.asked)
        and was_begun_in(b, recount.against, recount.asked)
        and were_counted_together(state, a, b)
    }
  }
}

spec fn was_begun_in(slot: Slot, street: Str, since: Moment) -> Bool {
  slot.street == street and slot.count is some(count) and count.time.start >= since
}

// A chain connects two streets when there's no way to part them without also parting two streets
// that were counted together.
pub spec fn are_connected(state: State, a: Str, b: Str) -> Bool {
  opaque
  every side: List<Text> {
    if parts_no_slots(side, state) { side.has(a) == side.has(b) }
  }
}

// Whether a chain connects it with any other street.
pub spec fn is_connected_to_another(state: State, street: Str) -> Bool {
  any (other, _) in state.streets.entries() {
    other != street and are_connected(state, street, other)
  }
}

spec fn parts_no_slots(side: [Text], state: State) -> Bool {
  every a in state.slots() {
    every b in state.slots() {
      if were_counted_together(state, a, b) { side.has(a.street) == side.has(b.street) }
    }
  }
}

// Two streets share one of the network's groups exactly when the stored counts connect them.
pub proof fn groups_are_chains(state: State, survey: Survey, network: Network, a: Size, b: Size) {
  require survey.describes(state), survey.has_network(network)
  require a < survey.street_ids.size, b < survey.street_ids.size
  claim (network.group_of[a] == network.group_of[b])
    == are_connected(state, survey.street_ids[a], survey.street_ids[b])

  ids = survey.street_ids
  if network.group_of[a] == network.group_of[b] {
    prove every side: List<Text> {
      if parts_no_slots(side, state) { side.has(ids[a]) == side.has(ids[b]) }
    } by {
      follows_chain(state, survey, network, side, a, b)
    }
  } else {
    // The streets of a's group are a side that parts no counts, and b isn't on it.
    side = range_list(0, ids.size)
      .filter(at => network.group_of[at] == network.group_of[a])
      .map(at => ids[at])
    prove every at in 0..ids.size {
      side.has(ids[at]) == (network.group_of[at] == network.group_of[a])
    }

    prove every x in state.slots() {
      every y in state.slots() {
        if were_counted_together(state, x, y) { side.has(x.street) == side.has(y.street) }
      }
    } by {
      shares_group(state, survey, network, x, y)
    }
  }
}

// The same for all of the streets at once, as a report on the whole survey needs it.
pub proof fn all_groups_are_chains(state: State, survey: Survey, network: Network) {
  spec ids = survey.street_ids

  require survey.describes(state), survey.has_network(network)

  claim every a in 0..ids.size {
    every b in 0..ids.size {
      (network.group_of[a] == network.group_of[b]) == are_connected(state, ids[a], ids[b])
    }
  } by {
    groups_are_chains(state, survey, network, a, b)
  }

  claim every a in 0..ids.size {
    every b in 0..ids.size { a == b or ids[a] != ids[b] }
  }

  claim every at in 0..ids.size {
    is_connected_to_another(state, ids[at]) == network.is_connected_to_another(at)
  }
}

proof fn follows_chain(
  state: State,
  survey: Survey,
  network: Network,
  side: [Text],
  a: Size,
  b: Size,
) {
  require survey.describes(state), survey.has_network(network)
  require a < survey.street_ids.size, b < survey.street_ids.size
  require is_chained(network.observations, a, b), parts_no_slots(side, state)
  claim side.has(survey.street_ids[a]) == side.has(survey.street_ids[b])

  ids = survey.street_ids
  positions = range_list(0, ids.size).filter(at => side.has(ids[at]))
  prove every at in 0..ids.size { positions.has(at) == side.has(ids[at]) }
  prove parts_no_counts(positions, network.observations)
}

proof fn shares_group(state: State, survey: Survey, network: Network, x: Slot, y: Slot) {
  require survey.describes(state), survey.has_network(network)
  require state.slots().has(x), state.slots().has(y), were_counted_together(state, x, y)
  claim any a in 0..survey.street_ids.size {
    any b in 0..survey.street_ids.size {
      survey.street_ids[a] == x.street
        and survey.street_ids[b] == y.street
        and network.group_of[a] == network.group_of[b]
    }
  }
}

// Two streets are connected now, and wouldn't be if the slot with this id were set aside.
pub spec fn would_part(state: State, id: Str) -> Bool {
  opaque
  any (a, _) in state.streets.entries() {
    any (b, _) in state.streets.entries() {
      are_connected(state, a, b) and not are_connected_without(state, id, a, b)
    }
  }
}

spec fn are_connected_without(state: State, id: Str, a: Str, b: Str) -> Bool {
  opaque
  every side: List<Text> {
    if parts_no_other_slots(side, state, id) { side.has(a) == side.has(b) }
  }
}

spec fn parts_no_other_slots(side: [Text], state: State, id: Str) -> Bool {
  every a in state.slots() {
    every b in state.slots() {
      if a.id != id and b.id != id and were_counted_together(state, a, b) {
        side.has(a.street) == side.has(b.street)
      }
    }
  }
}

// That's just what would be connected once the tutor had set it aside.
pub proof fn is_as_if_set_aside(state: State, after: State, id: Str, a: Str, b: Str) {
  require identical(after.diaries, state.diaries), after.set_aside.row(id) is not none
  require after.set_aside.differs_only_at(state.set_aside, id)
  claim are_connected(after, a, b) == are_connected_without(state, id, a, b)

  prove every side: List<Text> {
    parts_no_slots(side, after) == parts_no_other_slots(side, state, id)
  }
}

// The network's observations are these counts, which are the stored ones in use, each with an id
// of its own.
pub spec fn are_the_counts(
  state: State,
  ids: [Text],
  counted: [(Entry, Observation)],
  network: Network,
) -> Bool {
  ids == state.streets.entries().map(((id, _)) => id)
    and network.group_of.size == ids.size
    and network.observations == counted.map(((_, seen)) => seen)
    and counted.all_distinct(((entry, _)) => entry.slot.id)
    and every (entry, seen) in counted {
      state.slots().has(entry.slot)
        and state.set_aside.row(entry.slot.id) is none
        and entry.slot.count == seen.count
        and ids.get(seen.street) == entry.slot.street
    }
    and every slot in state.slots() {
      slot.count is none
        or state.set_aside.row(slot.id) is not none
        or counted.any(((entry, _)) => entry.slot == slot)
    }
}

// The network's sole links are those of the stored counts.
pub proof fn sole_links_part(
  state: State,
  survey: Survey,
  counted: [(Entry, Observation)],
  network: Network,
  id: Str,
) {
  spec ids = survey.street_ids

  require survey.describes(state), survey.has_network(network)
  require are_the_counts(state, ids, counted, network)

  claim would_part(state, id)
    == any at in 0..counted.size { counted[at].0.slot.id == id and is_sole(network, at) }

  if counted.find_where(((entry, _)) => entry.slot.id == id) is some(at) {
    prove every a in 0..ids.size {
      every b in 0..ids.size {
        (network.group_of[a] == network.group_of[b]) == are_connected(state, ids[a], ids[b])
          and is_chained_without(network.observations, at, a, b)
            == are_connected_without(state, id, ids[a], ids[b])
      }
    } by {
      groups_are_chains(state, survey, network, a, b)
      chains_without(state, ids, counted, network, at, a, b)
    }

    prove would_part(state, id) == is_sole(network, at)
  } else {
    prove every side: List<Text> {
      parts_no_slots(side, state) == parts_no_other_slots(side, state, id)
    }
  }
}

proof fn chains_without(
  state: State,
  ids: [Text],
  counted: [(Entry, Observation)],
  network: Network,
  at: Size,
  a: Size,
  b: Size,
) {
  require are_the_counts(state, ids, counted, network),
    at < counted.size,
    a < ids.size,
    b < ids.size

  spec id = counted[at].0.slot.id
  claim is_chained_without(network.observations, at, a, b)
    == are_connected_without(state, id, ids[a], ids[b])

  if is_chained_without(network.observations, at, a, b) {
    prove every side: List<Text> {
      if parts_no_other_slots(side, state, id) { side.has(ids[a]) == side.has(ids[b]) }
    } by {
      positions = range_list(0, ids.size).filter(street => side.has(ids[street]))
      same_side(state, ids, counted, network, at, side, positions)
    }
  } else if are_connected_without(state, id, ids[a], ids[b]) {
    prove every positions: List<Int> {
      if parts_no_others(positions, network.observations, at) {
        positions.has(a) == positions.has(b)
      }
    } by {
      side =
        range_list(0, ids.size).filter(street => positions.has(street)).map(street => ids[street])
      prove every i in 0..ids.size {
        every j in 0..ids.size { i == j or ids[i] != ids[j] }
      }

      same_side(state, ids, counted, network, at, side, positions)
    }
  }
}

// It makes no difference whether a side names its streets by id or by position.
proof fn same_side(
  state: State,
  ids: [Text],
  counted: [(Entry, Observation)],
  network: Network,
  at: Size,
  side: [Text],
  positions: [Int],
) {
  require are_the_counts(state, ids, counted, network), at < counted.size
  require every street in 0..ids.size { positions.has(street) == side.has(ids[street]) }
  claim parts_no_others(positions, network.observations, at)
    == parts_no_other_slots(side, state, counted[at].0.slot.id)

  prove every i in 0..counted.size {
    every j in 0..counted.size {
      are_simultaneous(network.observations[i], network.observations[j])
        == were_counted_together(state, counted[i].0.slot, counted[j].0.slot)
    }
  }
}
