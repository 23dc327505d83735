// The rows of the ranked table. src/rankings.stet has its percentages, and how it's written.
import server/http { Request, Response, Staff }
import ../chains { all_groups_are_chains, are_connected, is_connected_to_another }
import ../fits { Fit }
import ../rankings { Row }
import ../state { database, State }
import ../surveys { Survey }

internal fn show_ranking(_: Staff<Text>, request: Request) -> Response {
  text = database.read(request, state => rankings.to_csv(ranking_of(state)))
  http.bytes(200, "text/csv; charset=utf-8", text.into_bytes())
}

// The table's rows, in the order that the streets are stored.
internal fn ranking_of(state: State) -> List<Row> {
  spec stored = state.streets.entries()

  claim result.size == stored.size
  claim every at, (_, street) in stored { identical(result[at].street, street) }

  // The streets that are ranked are those that a chain connects with any one of them.
  claim every a, (one, _) in stored {
    every b, (other, _) in stored {
      if result[a].percent is not none {
        (result[b].percent is not none) == are_connected(state, one, other)
      }
    }
  }

  // No street is ranked alone, and some are ranked as soon as any two are connected.
  claim every at, (id, _) in stored {
    result[at].percent is none or is_connected_to_another(state, id)
  }

  claim if stored.any(((id, _)) => is_connected_to_another(state, id)) {
    result.any(row => row.percent is not none)
  }

  survey = Survey.of(state)
  fit = Fit(survey.network())
  proof all_groups_are_chains(state, survey, fit.network)

  percents = rankings.percents(fit)
  List.filled_by(survey.streets.size, at => Row {
    street: survey.streets[at],
    percent: percents[at],
    counts: fit.network.counts_of(at),
  })
}
