// The ratio of two streets' traffic.
import error
import json { Json }
import server/http { Request, Staff }
import ../chains { are_connected, groups_are_chains }
import ../fits { Fit, Ratio }
import ../state { database, State }
import ../surveys { Survey }

internal data Pair is http.Query { street: Text, against: Text }
internal data Comparison is Json { ratio: Ratio }

internal fn compare(_: Staff<Text>, request: Request, pair: Pair) -> Comparison {
  database.read(request, state => comparison_of(state, pair))
}

internal fn comparison_of(state: State, pair: Pair) -> Comparison {
  claim succeeds
    == (state.streets.has(pair.street)
      and state.streets.has(pair.against)
      and are_connected(state, pair.street, pair.against))

  survey = Survey.of(state)
  street = error.found(survey.street_ids.find(pair.street))
  against = error.found(survey.street_ids.find(pair.against))
  fit = Fit(survey.network())
  proof groups_are_chains(state, survey, fit.network, street, against)
  ratio = fit.compare(street, against)
    else fail error.conflict("No chain of simultaneous counts connects them.", code: "not_linked")

  Comparison { ratio }
}
