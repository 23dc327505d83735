// Turns the stored rows into the numbered streets and observations that the analysis works on.
import ./diaries { Slot }
import ./links { Network, Observation }
import ./state { State, Street }

// A slot, whose it is, and its street's position.
pub data Entry { person: Text, slot: Slot, street: Size, is_set_aside: Bool }

pub data Survey { street_ids: List<Text>, streets: List<Street>, entries: List<Entry> }

pub fn Survey.of(state: State) -> Survey {
  street_ids = state.streets.all().keys()
  var positions = Map<Text, Size>(), entries = List<Entry>()
  for position, id in street_ids { positions[id] = position }
  for row in state.diaries.all() {
    for slot in row.value().slots {
      street = positions.get(slot.street) else panic("a slot's street is never removed")
      is_set_aside = state.set_aside.has(slot.id)
      entries.push(Entry { person: row.key(), slot, street, is_set_aside })
    }
  }

  Survey { street_ids, streets: state.streets.all().values(), entries }
}

// The slot's booked time plays no part in this.
pub fn Entry.observation(self) -> Observation? {
  if @is_set_aside { return none }
  Observation { street: @street, count: try @slot.count }
}

// The counts that are in use, in the order of `network`'s observations.
pub fn Survey.counted(self) -> List<(Entry, Observation)> {
  counted =
    @entries.filter_map(entry => entry.observation().map(observation => (entry, observation)))
  counted.sorted_by(((_, observation)) => observation.count.time.start)
}

// The links between the counts that were really made.
pub fn Survey.network(self) -> Network {
  Network(@streets.size, @counted().map(((_, observation)) => observation))
}
