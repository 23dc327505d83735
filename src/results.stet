// The routes for what the tutor learns from the survey.
import error
import json { Json }
import server/http { Request, Response, Staff }
import server/verbs { Verbs }
import ./chains { are_connected, groups_are_chains }
import ./disagreements
import ./fits { Fit, Ratio }
import ./state { database, State }
import ./surveys { Survey }

pub fn add_routes(edit router: http.Router<Text>) {
  router.read("GET /estimates", list_estimates)
  router.read("GET /comparison", compare)
  router.read("GET /disagreements", list_disagreements)
  router.write("PUT /set-aside/:id", set_aside)
  router.write("DELETE /set-aside/:id", restore)
}

data Estimate is Json { street: Text, street_name: Text, counts: Int, traffic: Ratio }
data Group is Json { streets: List<Estimate> }
data Unlinked is Json { street: Text, street_name: Text, counts: Int }
data Estimates is Json { groups: List<Group>, unlinked: List<Unlinked> }

fn list_estimates(_: Staff<Text>, request: Request) -> Estimates {
  database.read(request, state => estimates_of(Survey.of(state)))
}

// The largest group comes first, and the busiest street in each. A street that's alone gets no
// figure at all, which someone might compare with another's.
fn estimates_of(survey: Survey) -> Estimates {
  fit = Fit(survey.network())
  var groups = Map<Size, List<Estimate>>(), unlinked = List<Unlinked>()
  for at, group_size in fit.network.group_sizes() {
    (street, street_name) = (survey.street_ids[at], survey.streets[at].name)
    counts = fit.network.observations.count(each => each.street == at)
    if group_size == 1 {
      unlinked.push(Unlinked { street, street_name, counts })
    } else {
      estimate = Estimate { street, street_name, counts, traffic: fit.relative_traffic(at) }
      groups.get_or_insert(fit.network.group_of[at], []).push(estimate)
    }
  }

  largest_first = groups.values().sorted_by(group => -group.size)
  Estimates {
    groups: largest_first.map(group => Group { streets: group.sorted_by(it => -it.traffic.value) }),
    unlinked,
  }
}

data Pair is http.Query { street: Text, against: Text }
data Comparison is Json { ratio: Ratio }

fn compare(_: Staff<Text>, request: Request, pair: Pair) -> Comparison {
  database.read(request, state => comparison_of(state, pair))
}

fn comparison_of(state: State, pair: Pair) -> Comparison {
  claim succeeds
    == (state.streets.has(pair.street)
      and state.streets.has(pair.against)
      and are_connected(state, pair.street, pair.against))

  survey = Survey.of(state)
  street = error.found(survey.street_ids.find(pair.street))
  against = error.found(survey.street_ids.find(pair.against))
  fit = Fit(survey.network())
  proof groups_are_chains(state, survey, fit.network, street, against)
  ratio = fit.compare(street, against)
    else fail error.conflict("No chain of simultaneous counts connects them.", code: "not_linked")

  Comparison { ratio }
}

data SuspectView is Json {
  slot: Text,
  person: Text,
  street: Text,
  street_name: Text,
  start: Moment,
  pedestrians: Int,
  factor: F64,
  standard_errors: F64,
}

data DisagreementView is Json { suspects: List<SuspectView> }
data DisagreementList is Json { disagreements: List<DisagreementView>, has_more: Bool }

fn list_disagreements(_: Staff<Text>, request: Request) -> DisagreementList {
  database.read(request, state => disagreements_of(Survey.of(state)))
}

fn disagreements_of(survey: Survey) -> DisagreementList {
  counted = survey.counted()
  findings = disagreements.find(Fit(survey.network()))
  views = findings.disagreements.map(disagreement => {
    suspects = disagreement.suspects.map(suspect => {
      (entry, observation) = counted[suspect.observation]
      SuspectView {
        slot: entry.slot.id,
        person: entry.person,
        street: entry.slot.street,
        street_name: survey.streets[entry.street].name,
        start: observation.count.time.start,
        pedestrians: observation.count.pedestrians,
        factor: suspect.factor,
        standard_errors: suspect.standard_errors,
      }
    })

    DisagreementView { suspects }
  })

  DisagreementList { disagreements: views, has_more: findings.has_more }
}

// A count that's set aside stays in its diary, but links with nothing.
fn set_aside(tutor: Staff<Text>, request: Request, id: Str) -> Response {
  database.write(request, tutor, (state, tx) => {
    if state.diaries.count_by(it => it.counted, id) == 0 { fail error.not_found() }
    if not state.set_aside.has(id) { state.set_aside.insert(id, tx.now) }
    http.empty(204)
  })
}

fn restore(tutor: Staff<Text>, request: Request, id: Str) -> Response {
  database.write(request, tutor, (state, _) => {
    _ = error.found(state.set_aside.get(id))
    state.set_aside.remove(id)
    http.empty(204)
  })
}
