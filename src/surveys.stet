// Turns the stored rows into the numbered streets and observations that the analysis works on.
import ./diaries { Slot }
import ./links { Network, Observation }
import ./state { State, Street }

// A slot, whose it is, and its street's position.
pub data Entry { person: Text, slot: Slot, street: Size }

pub data Survey { street_ids: List<Text>, streets: List<Street>, entries: List<Entry> }

pub fn Survey.of(state: State) -> Survey {
  street_ids = state.streets.all().keys()
  var positions = Map<Text, Size>(), entries = List<Entry>()
  for position, id in street_ids { positions[id] = position }
  for row in state.diaries.all() {
    for slot in row.value().slots {
      street = positions.get(slot.street) else panic("a slot's street is never removed")
      entries.push(Entry { person: row.key(), slot, street })
    }
  }

  Survey { street_ids, streets: state.streets.all().values(), entries }
}

// The slot's booked time plays no part in this.
pub fn Entry.observation(self) -> Observation? {
  Observation { street: @street, count: try @slot.count }
}

// The links between the counts that were really made.
pub fn Survey.network(self) -> Network {
  observations = @entries.filter_map(entry => entry.observation())
  Network(@streets.size, observations.sorted_by(each => each.count.time.start))
}
