// Each street's traffic, relative to the others in its group.
import json { Json }
import server/http { Request, Staff }
import ../chains { all_groups_are_chains, are_connected, is_connected_to_another }
import ../fits { Fit, Ratio }
import ../state { database, State }
import ../surveys { Survey }

internal data Estimate is Json { street: Text, street_name: Text, counts: Int, traffic: Ratio }
internal data Group is Json { streets: List<Estimate> }
internal data Unlinked is Json { street: Text, street_name: Text, counts: Int }
internal data Estimates is Json { groups: List<Group>, unlinked: List<Unlinked> }

internal fn list_estimates(_: Staff<Text>, request: Request) -> Estimates {
  database.read(request, state => estimates_of(state))
}

// The largest group comes first, and the busiest street in each. A street that's alone gets no
// figure at all, which someone might compare with another's.
internal fn estimates_of(state: State) -> Estimates {
  // Two streets are in one group exactly when a chain connects them.
  claim every i, group in result.groups {
    every j, other in result.groups {
      every a in group.streets {
        every b in other.streets { (i == j) == are_connected(state, a.street, b.street) }
      }
    }
  }

  // A street gets a figure exactly when a chain connects it with another.
  claim every (id, _) in state.streets.entries() {
    is_connected_to_another(state, id) == result.groups.any(group => group.has(id))
      and is_connected_to_another(state, id) != result.unlinked.any(each => each.street == id)
  }

  survey = Survey.of(state)
  fit = Fit(survey.network())
  proof all_groups_are_chains(state, survey, fit.network)

  (connected, alone) = fit.network.partition()
  groups = connected.map(group => group_view(survey, fit, group))
  unlinked = alone.map(at => Unlinked {
    street: survey.street_ids[at],
    street_name: survey.streets[at].name,
    counts: fit.network.counts_of(at),
  })

  spec ids = survey.street_ids
  prove every at in 0..ids.size {
    groups.any(group => group.has(ids[at])) == connected.any(group => group.has(at))
  }

  prove every at in 0..ids.size {
    unlinked.any(each => each.street == ids[at]) == alone.has(at)
  }

  // Without this, the search for the first claim's proof often gives up.
  prove every i, group in connected {
    every j, other in connected {
      every a in group {
        every b in other { (i == j) == are_connected(state, ids[a], ids[b]) }
      }
    }
  }

  Estimates { groups, unlinked }
}

spec fn Group.has(self, id: Str) -> Bool { @streets.any(each => each.street == id) }

// It has the streets at these positions, and no others.
spec fn Group.lists(self, streets: [Size], ids: [Text]) -> Bool {
  every each in @streets {
    any at in streets { ids.get(at) == each.street }
  } and every at in streets { ids.get(at) is some(id) and @has(id) }
}

fn group_view(survey: Survey, fit: Fit, group: [Size]) -> Group {
  claim result.lists(group, survey.street_ids)

  streets = group.map(at => Estimate {
    street: survey.street_ids[at],
    street_name: survey.streets[at].name,
    counts: fit.network.counts_of(at),
    traffic: fit.relative_traffic(at),
  })

  Group { streets: streets.sorted_by(it => -it.traffic.value) }
}
