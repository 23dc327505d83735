// SPEC.md's rules about chains, in terms of the stored counts. Nothing here runs.
import ./diaries { Slot }
import ./links { Network, are_simultaneous, is_chained, parts_no_counts }
import ./state { Recount, State }
import ./surveys { Survey }

// Both slots have a count that the tutor hasn't set aside, and by the times that were reported,
// each lasted until at least a minute after the other began. The times that were booked play no
// part.
spec fn were_counted_together(state: State, a: Slot, b: Slot) -> Bool {
  a.count is some(first)
    and b.count is some(second)
    and state.set_aside.row(a.id) is none
    and state.set_aside.row(b.id) is none
    and first.time.end.micros() - second.time.start.micros() >= 60_000_000
    and second.time.end.micros() - first.time.start.micros() >= 60_000_000
}

// A count of each of its streets really started since it was asked for, and those two link.
pub spec fn is_recounted(state: State, recount: Recount) -> Bool {
  any a in state.slots() {
    any b in state.slots() {
      was_begun_in(a, recount.street, recount.asked)
        and was_begun_in(b, recount.against, recount.asked)
        and were_counted_together(state, a, b)
    }
  }
}

spec fn was_begun_in(slot: Slot, street: Str, since: Moment) -> Bool {
  slot.street == street and slot.count is some(count) and count.time.start >= since
}

// A chain connects two streets when there's no way to part them without also parting two streets
// that were counted together.
pub spec fn are_connected(state: State, a: Str, b: Str) -> Bool {
  opaque
  every side: List<Text> {
    if parts_no_slots(side, state) { side.has(a) == side.has(b) }
  }
}

// Whether a chain connects it with any other street.
pub spec fn is_linked(state: State, street: Str) -> Bool {
  any (other, _) in state.streets.entries() {
    other != street and are_connected(state, street, other)
  }
}

spec fn parts_no_slots(side: [Text], state: State) -> Bool {
  every a in state.slots() {
    every b in state.slots() {
      if were_counted_together(state, a, b) { side.has(a.street) == side.has(b.street) }
    }
  }
}

// Two streets share one of the network's groups exactly when the stored counts connect them.
pub proof fn groups_are_chains(state: State, survey: Survey, network: Network, a: Size, b: Size) {
  require survey.describes(state), survey.has_network(network)
  require a < survey.street_ids.size, b < survey.street_ids.size
  claim (network.group_of[a] == network.group_of[b])
    == are_connected(state, survey.street_ids[a], survey.street_ids[b])

  ids = survey.street_ids
  if network.group_of[a] == network.group_of[b] {
    prove every side: List<Text> {
      if parts_no_slots(side, state) { side.has(ids[a]) == side.has(ids[b]) }
    } by {
      follows_chain(state, survey, network, side, a, b)
    }
  } else {
    // The streets of a's group are a side that parts no counts, and b isn't on it.
    side = range_list(0, ids.size)
      .filter(at => network.group_of[at] == network.group_of[a])
      .map(at => ids[at])
    prove every at in 0..ids.size {
      side.has(ids[at]) == (network.group_of[at] == network.group_of[a])
    }

    prove every x in state.slots() {
      every y in state.slots() {
        if were_counted_together(state, x, y) { side.has(x.street) == side.has(y.street) }
      }
    } by {
      shares_group(state, survey, network, x, y)
    }
  }
}

proof fn follows_chain(
  state: State,
  survey: Survey,
  network: Network,
  side: [Text],
  a: Size,
  b: Size,
) {
  require survey.describes(state), survey.has_network(network)
  require a < survey.street_ids.size, b < survey.street_ids.size
  require is_chained(network.observations, a, b), parts_no_slots(side, state)
  claim side.has(survey.street_ids[a]) == side.has(survey.street_ids[b])

  ids = survey.street_ids
  positions = range_list(0, ids.size).filter(at => side.has(ids[at]))
  prove every at in 0..ids.size { positions.has(at) == side.has(ids[at]) }
  prove parts_no_counts(positions, network.observations)
}

proof fn shares_group(state: State, survey: Survey, network: Network, x: Slot, y: Slot) {
  require survey.describes(state), survey.has_network(network)
  require state.slots().has(x), state.slots().has(y), were_counted_together(state, x, y)
  claim any a in 0..survey.street_ids.size {
    any b in 0..survey.street_ids.size {
      survey.street_ids[a] == x.street
        and survey.street_ids[b] == y.street
        and network.group_of[a] == network.group_of[b]
    }
  }
}
