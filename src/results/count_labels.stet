// How a report says which count it means.
import json { Json }
import ../diaries { Slot }
import ../links { Observation }
import ../surveys { Entry, Survey }

// The `start` is when the count really began.
internal data CountLabel is Json {
  slot: Text,
  person: Text,
  street: Text,
  street_name: Text,
  start: Moment,
}

internal fn label_of(survey: Survey, entry: Entry, observation: Observation) -> CountLabel {
  CountLabel {
    slot: entry.slot.id,
    person: entry.person,
    street: entry.slot.street,
    street_name: survey.streets[entry.street].name,
    start: observation.count.time.start,
  }
}

// That slot has the label's id and street, and a count that began then.
internal spec fn CountLabel.matches(self, slot: Slot) -> Bool {
  slot.id == @slot
    and slot.street == @street
    and slot.count is some(count)
    and count.time.start == @start
}
