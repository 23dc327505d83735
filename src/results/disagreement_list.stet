// The counts that disagree with the rest, which src/disagreements.stet finds.
import format { Flat }
import json { Json }
import server/http { Request, Staff }
import ../disagreements
import ../state { database, State }
import ../surveys { Survey }
import ./count_labels { CountLabel, label_of }

internal data SuspectView is Json {
  label: Flat<CountLabel>,
  pedestrians: Int,
  factor: F64,
  standard_errors: F64,
}

internal data DisagreementView is Json { suspects: List<SuspectView> }
internal data DisagreementList is Json { disagreements: List<DisagreementView>, has_more: Bool }

internal fn list_disagreements(_: Staff<Text>, request: Request) -> DisagreementList {
  database.read(request, state => disagreements_of(state))
}

fn disagreements_of(state: State) -> DisagreementList {
  claim every disagreement in result.disagreements {
    every suspect in disagreement.suspects {
      is_count_in_use(state, suspect.label.value, suspect.pedestrians)
    }
  }

  // A count of 0 is never said to be too high.
  claim every disagreement in result.disagreements {
    every suspect in disagreement.suspects {
      not (suspect.pedestrians == 0 and suspect.factor > 1.0)
    }
  }

  // The worst comes first.
  claim every i in 1..result.disagreements.size {
    result.disagreements[i - 1].suspects.first() is some(earlier)
      and result.disagreements[i].suspects.first() is some(later)
      and not (earlier.standard_errors < later.standard_errors)
  }

  survey = Survey.of(state)
  counted = survey.counted()
  findings = disagreements.find(survey.network())
  views = findings.disagreements.map(disagreement => {
    suspects = disagreement.suspects.map(suspect => {
      (entry, observation) = counted[suspect.observation]
      SuspectView {
        label: Flat(label_of(survey, entry, observation)),
        pedestrians: observation.count.pedestrians,
        factor: suspect.factor,
        standard_errors: suspect.standard_errors,
      }
    })

    DisagreementView { suspects }
  })

  DisagreementList { disagreements: views, has_more: findings.has_more }
}

// It's one of that person's counts, as they reported it, and hasn't been set aside.
spec fn is_count_in_use(state: State, label: CountLabel, pedestrians: Int) -> Bool {
  state.set_aside.row(label.slot) is none and any slot in state.diary(label.person).slots {
    label.matches(slot) and slot.count is some(count) and count.pedestrians == pedestrians
  }
}
