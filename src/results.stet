// The routes for what the tutor learns from the survey.
import error
import format { Flat }
import json { Json }
import server/http { Request, Response, Staff }
import server/verbs { Verbs }
import ./chains {
  all_groups_are_chains, are_connected, are_the_counts, groups_are_chains, is_connected_to_another,
  sole_links_part, would_part,
}
import ./diaries { Slot }
import ./disagreements
import ./fits { Fit, Ratio }
import ./links { Observation }
import ./names
import ./rankings { Row }
import ./sole_links
import ./state { database, State }
import ./surveys { Entry, Survey }

pub fn add_routes(edit router: http.Router<Text>) {
  // Only the tutor may call any of these.
  claim before http.Router.adds(_, route, _) { route.entry is :staff }

  router.read("GET /estimates", list_estimates)
  router.read("GET /ranking", show_ranking)
  router.read("GET /comparison", compare)
  router.read("GET /disagreements", list_disagreements)
  router.read("GET /sole-links", list_sole_links)
}

data Estimate is Json { street: Text, street_name: Text, counts: Int, traffic: Ratio }
data Group is Json { streets: List<Estimate> }
data Unlinked is Json { street: Text, street_name: Text, counts: Int }
data Estimates is Json { groups: List<Group>, unlinked: List<Unlinked> }

fn list_estimates(_: Staff<Text>, request: Request) -> Estimates {
  database.read(request, state => estimates_of(state))
}

// The largest group comes first, and the busiest street in each. A street that's alone gets no
// figure at all, which someone might compare with another's.
fn estimates_of(state: State) -> Estimates {
  // Two streets are in one group exactly when a chain connects them.
  claim every i, group in result.groups {
    every j, other in result.groups {
      every a in group.streets {
        every b in other.streets { (i == j) == are_connected(state, a.street, b.street) }
      }
    }
  }

  // A street gets a figure exactly when a chain connects it with another.
  claim every (id, _) in state.streets.entries() {
    is_connected_to_another(state, id) == result.groups.any(group => group.has(id))
      and is_connected_to_another(state, id) != result.unlinked.any(each => each.street == id)
  }

  survey = Survey.of(state)
  fit = Fit(survey.network())
  proof all_groups_are_chains(state, survey, fit.network)

  (connected, alone) = fit.network.partition()
  groups = connected.map(group => group_view(survey, fit, group))
  unlinked = alone.map(at => Unlinked {
    street: survey.street_ids[at],
    street_name: survey.streets[at].name,
    counts: fit.network.counts_of(at),
  })

  spec ids = survey.street_ids
  prove every at in 0..ids.size {
    groups.any(group => group.has(ids[at])) == connected.any(group => group.has(at))
  }

  prove every at in 0..ids.size {
    unlinked.any(each => each.street == ids[at]) == alone.has(at)
  }

  // Without this, the search for the first claim's proof often gives up.
  prove every i, group in connected {
    every j, other in connected {
      every a in group {
        every b in other { (i == j) == are_connected(state, ids[a], ids[b]) }
      }
    }
  }

  Estimates { groups, unlinked }
}

spec fn Group.has(self, id: Str) -> Bool { @streets.any(each => each.street == id) }

// It has the streets at these positions, and no others.
spec fn Group.lists(self, streets: [Size], ids: [Text]) -> Bool {
  every each in @streets {
    any at in streets { ids.get(at) == each.street }
  } and every at in streets { ids.get(at) is some(id) and @has(id) }
}

fn group_view(survey: Survey, fit: Fit, group: [Size]) -> Group {
  claim result.lists(group, survey.street_ids)

  streets = group.map(at => Estimate {
    street: survey.street_ids[at],
    street_name: survey.streets[at].name,
    counts: fit.network.counts_of(at),
    traffic: fit.relative_traffic(at),
  })

  Group { streets: streets.sorted_by(it => -it.traffic.value) }
}

fn show_ranking(_: Staff<Text>, request: Request) -> Response {
  text = database.read(request, state => rankings.to_csv(ranking_of(state)))
  http.bytes(200, "text/csv; charset=utf-8", text.into_bytes())
}

// The table's rows, in the order that the streets are stored.
fn ranking_of(state: State) -> List<Row> {
  spec stored = state.streets.entries()

  claim result.size == stored.size
  claim every at, (_, street) in stored { identical(result[at].street, street) }

  // The streets that are ranked are those that a chain connects with any one of them.
  claim every a, (one, _) in stored {
    every b, (other, _) in stored {
      if result[a].percent is not none {
        (result[b].percent is not none) == are_connected(state, one, other)
      }
    }
  }

  // No street is ranked alone, and some are ranked as soon as any two are connected.
  claim every at, (id, _) in stored {
    result[at].percent is none or is_connected_to_another(state, id)
  }

  claim if stored.any(((id, _)) => is_connected_to_another(state, id)) {
    result.any(row => row.percent is not none)
  }

  survey = Survey.of(state)
  fit = Fit(survey.network())
  proof all_groups_are_chains(state, survey, fit.network)

  percents = rankings.percents(fit)
  List.filled_by(survey.streets.size, at => Row {
    street: survey.streets[at],
    percent: percents[at],
    counts: fit.network.counts_of(at),
  })
}

data Pair is http.Query { street: Text, against: Text }
data Comparison is Json { ratio: Ratio }

fn compare(_: Staff<Text>, request: Request, pair: Pair) -> Comparison {
  database.read(request, state => comparison_of(state, pair))
}

fn comparison_of(state: State, pair: Pair) -> Comparison {
  claim succeeds
    == (state.streets.has(pair.street)
      and state.streets.has(pair.against)
      and are_connected(state, pair.street, pair.against))

  survey = Survey.of(state)
  street = error.found(survey.street_ids.find(pair.street))
  against = error.found(survey.street_ids.find(pair.against))
  fit = Fit(survey.network())
  proof groups_are_chains(state, survey, fit.network, street, against)
  ratio = fit.compare(street, against)
    else fail error.conflict("No chain of simultaneous counts connects them.", code: "not_linked")

  Comparison { ratio }
}

// Which count a row of a report is about. The `start` is when it really began.
data CountLabel is Json { slot: Text, person: Text, street: Text, street_name: Text, start: Moment }

fn label_of(survey: Survey, entry: Entry, observation: Observation) -> CountLabel {
  CountLabel {
    slot: entry.slot.id,
    person: entry.person,
    street: entry.slot.street,
    street_name: survey.streets[entry.street].name,
    start: observation.count.time.start,
  }
}

// That slot has the label's id and street, and a count that began then.
spec fn CountLabel.matches(self, slot: Slot) -> Bool {
  slot.id == @slot
    and slot.street == @street
    and slot.count is some(count)
    and count.time.start == @start
}

data SuspectView is Json {
  label: Flat<CountLabel>,
  pedestrians: Int,
  factor: F64,
  standard_errors: F64,
}

data DisagreementView is Json { suspects: List<SuspectView> }
data DisagreementList is Json { disagreements: List<DisagreementView>, has_more: Bool }

fn list_disagreements(_: Staff<Text>, request: Request) -> DisagreementList {
  database.read(request, state => disagreements_of(state))
}

fn disagreements_of(state: State) -> DisagreementList {
  claim every disagreement in result.disagreements {
    every suspect in disagreement.suspects {
      is_count_in_use(state, suspect.label.value, suspect.pedestrians)
    }
  }

  // A count of 0 is never said to be too high.
  claim every disagreement in result.disagreements {
    every suspect in disagreement.suspects {
      not (suspect.pedestrians == 0 and suspect.factor > 1.0)
    }
  }

  // The worst comes first.
  claim every i in 1..result.disagreements.size {
    result.disagreements[i - 1].suspects.first() is some(earlier)
      and result.disagreements[i].suspects.first() is some(later)
      and not (earlier.standard_errors < later.standard_errors)
  }

  survey = Survey.of(state)
  counted = survey.counted()
  findings = disagreements.find(survey.network())
  views = findings.disagreements.map(disagreement => {
    suspects = disagreement.suspects.map(suspect => {
      (entry, observation) = counted[suspect.observation]
      SuspectView {
        label: Flat(label_of(survey, entry, observation)),
        pedestrians: observation.count.pedestrians,
        factor: suspect.factor,
        standard_errors: suspect.standard_errors,
      }
    })

    DisagreementView { suspects }
  })

  DisagreementList { disagreements: views, has_more: findings.has_more }
}

// It's one of that person's counts, as they reported it, and hasn't been set aside.
spec fn is_count_in_use(state: State, label: CountLabel, pedestrians: Int) -> Bool {
  state.set_aside.row(label.slot) is none and any slot in state.diary(label.person).slots {
    label.matches(slot) and slot.count is some(count) and count.pedestrians == pedestrians
  }
}

data SoleLinkView is Json { label: Flat<CountLabel>, pairs: Int, parted_from: List<Text> }

data SoleLinkList is Json { counts: List<SoleLinkView> }

fn list_sole_links(_: Staff<Text>, request: Request) -> SoleLinkList {
  database.read(request, state => sole_links_of(state))
}

fn sole_links_of(state: State) -> SoleLinkList {
  // The store gives each slot an id of its own.
  claim if state.slots().all_distinct(slot => slot.id) {
    every id: Text {
      result.counts.any(view => view.label.value.slot == id) == would_part(state, id)
    }
  }

  claim every view in result.counts {
    any slot in state.diary(view.label.value.person).slots { view.label.value.matches(slot) }
  }

  survey = Survey.of(state)
  (counted, network) = (survey.counted(), survey.network())
  keys = survey.streets.map(street => names.key(street.name))
  found = sole_links.find(network)
  views = found.map(sole => {
    (entry, observation) = counted[sole.observation]
    SoleLinkView {
      label: Flat(label_of(survey, entry, observation)),
      pairs: sole.pairs,
      parted_from: sole.parted_from.sorted_by(at => keys[at]).map(at => survey.street_ids[at]),
    }
  })

  spec has_own_ids = state.slots().all_distinct(slot => slot.id)
  prove if has_own_ids { are_the_counts(state, survey.street_ids, counted, network) }
  prove every i in 0..found.size {
    views[i].label.value.slot == counted[found[i].observation].0.slot.id
  }

  prove every id: Text {
    if has_own_ids {
      views.any(view => view.label.value.slot == id) == would_part(state, id)
    }
  } by {
    sole_links_part(state, survey, counted, network, id)
  }

  counts = views.sorted_by(view => {
    label = view.label.value
    (-view.pairs, label.start, names.key(label.street_name))
  })

  SoleLinkList { counts }
}
