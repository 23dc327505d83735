// The counts that two streets depend on for their connection, which src/sole_links.stet finds.
import format { Flat }
import json { Json }
import server/http { Request, Staff }
import ../chains { are_the_counts, sole_links_part, would_part }
import ../names
import ../sole_links
import ../state { database, State }
import ../surveys { Survey }
import ./count_labels { CountLabel, label_of }

internal data SoleLinkView is Json { label: Flat<CountLabel>, pairs: Int, parted_from: List<Text> }
internal data SoleLinkList is Json { counts: List<SoleLinkView> }

internal fn list_sole_links(_: Staff<Text>, request: Request) -> SoleLinkList {
  database.read(request, state => sole_links_of(state))
}

fn sole_links_of(state: State) -> SoleLinkList {
  // The store gives each slot an id of its own.
  claim if state.slots().all_distinct(slot => slot.id) {
    every id: Text {
      result.counts.any(view => view.label.value.slot == id) == would_part(state, id)
    }
  }

  claim every view in result.counts {
    any slot in state.diary(view.label.value.person).slots { view.label.value.matches(slot) }
  }

  survey = Survey.of(state)
  (counted, network) = (survey.counted(), survey.network())
  keys = survey.streets.map(street => names.key(street.name))
  found = sole_links.find(network)
  views = found.map(sole => {
    (entry, observation) = counted[sole.observation]
    SoleLinkView {
      label: Flat(label_of(survey, entry, observation)),
      pairs: sole.pairs,
      parted_from: sole.parted_from.sorted_by(at => keys[at]).map(at => survey.street_ids[at]),
    }
  })

  spec has_own_ids = state.slots().all_distinct(slot => slot.id)
  prove if has_own_ids { are_the_counts(state, survey.street_ids, counted, network) }
  prove every i in 0..found.size {
    views[i].label.value.slot == counted[found[i].observation].0.slot.id
  }

  prove every id: Text {
    if has_own_ids {
      views.any(view => view.label.value.slot == id) == would_part(state, id)
    }
  } by {
    sole_links_part(state, survey, counted, network, id)
  }

  counts = views.sorted_by(view => {
    label = view.label.value
    (-view.pairs, label.start, names.key(label.street_name))
  })

  SoleLinkList { counts }
}
