// Turns the stored rows into the numbered streets and observations that the analysis works on.
import ./diaries { Slot }
import ./links { Network, Observation }
import ./state { State, Street }

// A slot, whose it is, and its street's position.
pub data Entry { person: Text, slot: Slot, street: Size, is_set_aside: Bool }

pub data Survey { street_ids: List<Text>, streets: List<Street>, entries: List<Entry> }

// It has every stored street and slot, and nothing else.
pub spec fn Survey.describes(self, state: State) -> Bool {
  @street_ids == state.streets.entries().map(((id, _)) => id)
    and identical(@streets, state.streets.entries().map(((_, street)) => street))
    and @entries.map(entry => entry.slot) == state.slots()
    and every entry in @entries { entry.describes(state, @street_ids) }
}

spec fn Entry.describes(self, state: State, street_ids: [Text]) -> Bool {
  street_ids.get(@street) == @slot.street
    and @is_set_aside == (state.set_aside.row(@slot.id) is not none)
    and state.diary(@person).slots.has(@slot)
}

pub fn Survey.of(state: State) -> Survey {
  claim result.describes(state)

  street_ids = state.streets.all().keys()
  positions = positions_of(street_ids)
  var entries = List<Entry>()
  rows = state.diaries.all().to_list()
  for done, (person, diary) in rows {
    invariant entries.map(entry => entry.slot) == rows[..done].flat_map(((_, each)) => each.slots)

    entries.append(diary.slots.map(slot => Entry {
      person,
      slot,
      street: positions.get(slot.street) else panic("a slot's street is never removed"),
      is_set_aside: state.set_aside.has(slot.id),
    }))
  }

  Survey { street_ids, streets: state.streets.all().values(), entries }
}

fn positions_of(ids: [Text]) -> Map<Text, Size> {
  claim every id, position in result { ids.get(position) == id }

  var positions = Map<Text, Size>()
  for position, id in ids { positions[id] = position }
  positions
}

// The slot's booked time plays no part in this.
pub fn Entry.observation(self) -> Observation? {
  claim (result is not none) == (@slot.count is not none and not @is_set_aside)
  claim if result is some(seen) { seen.street == @street and @slot.count == seen.count }

  if @is_set_aside { return none }
  Observation { street: @street, count: try @slot.count }
}

// The counts that are in use, in the order of `network`'s observations.
pub fn Survey.counted(self) -> List<(Entry, Observation)> {
  claim every (entry, seen) in result { @entries.has(entry) and entry.observation() == seen }
  claim is_permutation(
    result.map(((_, seen)) => seen),
    @entries.filter_map(entry => entry.observation()),
  )

  claim every entry in @entries {
    entry.slot.count is none or entry.is_set_aside or result.any(((each, _)) => each == entry)
  }

  claim if @entries.all_distinct(entry => entry.slot.id) {
    result.all_distinct(((entry, _)) => entry.slot.id)
  }

  counted =
    @entries.filter_map(entry => entry.observation().map(observation => (entry, observation)))
  counted.sorted_by(((_, observation)) => observation.count.time.start)
}

// The links between the counts that were really made.
pub fn Survey.network(self) -> Network {
  claim @has_network(result)
  claim result.observations == @counted().map(((_, seen)) => seen)

  Network(@streets.size, @counted().map(((_, observation)) => observation))
}

// The network has these streets, and the counts that are in use and no others.
pub spec fn Survey.has_network(self, network: Network) -> Bool {
  network.group_of.size == @streets.size
    and every seen in network.observations {
      any entry in @entries { entry.gives(seen) }
    }
    and every entry in @entries {
      entry.slot.count is none
        or entry.is_set_aside
        or any seen in network.observations { entry.gives(seen) }
    }
}

pub spec fn Entry.gives(self, seen: Observation) -> Bool {
  not @is_set_aside and @street == seen.street and @slot.count == seen.count
}
