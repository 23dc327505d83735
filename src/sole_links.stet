// Finds the counts without which two streets would no longer be connected.
//
// The streets are grouped again without each count in turn. To make that quick, most of the links
// are dropped first, and the only counts tried are those in a set of links that spans the groups,
// since that set holds without any of the others.
import ./links {
  Link, Network, Observation, are_real, are_simultaneous, find_groups, is_joined, parts_no_links,
}

// Without this observation, that many pairs of streets couldn't be compared. It links directly with
// the streets in `parted_from`, and its own would be parted from them.
pub data SoleLink { observation: Size, pairs: Size, parted_from: List<Size> }

pub fn find(network: Network) -> List<SoleLink> {
  claim every sole in result { sole.observation < network.observations.size }
  claim result.all_distinct(sole => sole.observation)
  claim every at in 0..network.observations.size {
    result.any(sole => sole.observation == at) == is_sole(network, at)
  }

  links = thin_out(network.observations, network.links)
  tried = in_spanning_links(network, links)
  var found = List<SoleLink>()
  for done, at in tried {
    invariant every sole in found {
      tried[..done].has(sole.observation) and is_sole(network, sole.observation)
    }

    if try_without(network, links, at) is some(sole) { found.push(sole) }
  }

  found
}

// The observations in a set of links that spans the groups. It holds without any of the others.
fn in_spanning_links(network: Network, links: [Link]) -> List<Size> {
  spec observations = network.observations
  proved require are_real(links, network.observations)
  proved require stand_in_for(links, network.links, network.observations)
  claim every at in result { at < observations.size }
  claim result.all_distinct(at => at)
  claim every at: Size { result.has(at) or not is_sole(network, at) }

  grouping = find_groups(network.group_of.size, network.observations, links)
  var ends = Set<Size>()
  for link in grouping.spanning {
    _ = ends.add(link.a)
    _ = ends.add(link.b)
  }

  // No observation is at `observations.size`, so leaving that out gives the network's own groups.
  spec group_of = grouping.group_of
  prove every link in network.links {
    has_other(links, observations, streets_of(link, observations), observations.size)
  }

  prove every a in 0..group_of.size {
    every b in 0..group_of.size {
      if network.group_of[a] == network.group_of[b] { group_of[a] == group_of[b] }
    }
  } by {
    are_parted(network, group_of, observations.size, a, b)
  }

  prove every at: Size {
    if not ends.has(at) { not is_sole(network, at) }
  }

  ends.keys()
}

fn try_without(network: Network, links: [Link], at: Size) -> SoleLink? {
  proved require are_real(links, network.observations)
  proved require stand_in_for(links, network.links, network.observations)
  claim (result is not none) == is_sole(network, at)
  claim if result is some(sole) { sole.observation == at }

  group_of = groups_without(network, links, at)
  pairs = count_parted(network.group_of, group_of)
  if pairs == 0 { return none }

  own_group = group_of[network.observations[at].street]
  partners = streets_linked_by(at, network.observations, links)
  SoleLink {
    observation: at,
    pairs,
    parted_from: partners.filter(street => group_of[street] != own_group),
  }
}

fn groups_without(network: Network, links: [Link], at: Size) -> List<Size> {
  spec observations = network.observations
  proved require are_real(links, network.observations)
  proved require stand_in_for(links, network.links, network.observations)
  claim result.size == network.group_of.size
  claim every a, group in result {
    every b, other in result {
      (group == other) == is_chained_without(observations, at, a, b)
    }
  }

  others = links.filter(link => not link.has(at))
  grouping = find_groups(network.group_of.size, network.observations, others)
  spec group_of = grouping.group_of
  prove every side: List<Int> {
    if parts_no_others(side, observations, at) {
      parts_no_links(side, grouping.spanning, observations)
    }
  }

  prove every a in 0..group_of.size {
    every b in 0..group_of.size {
      if group_of[a] != group_of[b] { not is_chained_without(observations, at, a, b) }
    }
  } by {
    are_parted(network, group_of, at, a, b)
  }

  grouping.group_of
}

// Keeps at most three links for each pair of streets. Whichever count is left out, the pair still
// has one of those if it still has any.
fn thin_out(observations: [Observation], links: [Link]) -> List<Link> {
  proved require are_real(links, observations)
  claim every link in result { links.has(link) }
  claim stand_in_for(result, links, observations)

  // For each pair of streets, the observations that all of its links so far depend on.
  var needed = Map<(Size, Size), List<Size>>(), kept = List<Link>()
  for link in links {
    invariant every streets: (Size, Size) {
      every at: Size {
        if needed.get(streets) is some(counts) and not counts.has(at) {
          has_other(kept, observations, streets, at)
        }
      }
    }

    pair = streets_of(link, observations)
    if edit needed.get(pair) is some(counts) {
      if counts.all(at => link.has(at)) { continue }
      counts.retain(at => link.has(at))
    } else {
      needed[pair] = [link.a, link.b]
    }

    kept.push(link)
  }

  kept
}

fn streets_of(link: Link, observations: [Observation]) -> (Size, Size) {
  (a, b) = (observations[link.a].street, observations[link.b].street)
  (min(a, b), max(a, b))
}

// How many pairs of streets share a group before, but not after.
fn count_parted(before: [Size], after: [Size]) -> Size {
  require before.size == after.size
  claim (result > 0) == any a in 0..before.size {
    any b in 0..before.size { before[a] == before[b] and after[a] != after[b] }
  }

  var pairs: Size = 0
  for a in 0..before.size {
    for b in 0..a {
      if before[a] == before[b] and after[a] != after[b] { pairs += 1 }
    }
  }

  pairs
}

// This includes the observation's own street.
fn streets_linked_by(at: Size, observations: [Observation], links: [Link]) -> List<Size> {
  var streets = Set<Size>()
  for link in links {
    if link.has(at) {
      streets.extend([observations[link.a].street, observations[link.b].street])
    }
  }

  streets.keys()
}

// Two streets are in one group, and no chain connects them without that observation.
pub spec fn is_sole(network: Network, at: Int) -> Bool {
  opaque
  any a, group in network.group_of {
    any b, other in network.group_of {
      group == other and not is_chained_without(network.observations, at, a, b)
    }
  }
}

pub spec fn is_chained_without(observations: [Observation], at: Int, a: Int, b: Int) -> Bool {
  every side: List<Int> {
    if parts_no_others(side, observations, at) { side.has(a) == side.has(b) }
  }
}

pub spec fn parts_no_others(side: [Int], observations: [Observation], at: Int) -> Bool {
  every i, a in observations {
    every j, b in observations {
      if i != at and j != at and are_simultaneous(a, b) { side.has(a.street) == side.has(b.street) }
    }
  }
}

// Whichever observation is left out, `kept` links the same pairs of streets as `links` does.
spec fn stand_in_for(kept: [Link], links: [Link], observations: [Observation]) -> Bool {
  every link in links {
    every at: Size {
      link.has(at)
        or link.a < link.b < observations.size
          and has_other(kept, observations, streets_of(link, observations), at)
    }
  }
}

// One of the links is between those streets, and doesn't depend on that observation.
spec fn has_other(
  links: [Link],
  observations: [Observation],
  streets: (Size, Size),
  at: Size,
) -> Bool {
  any link in links {
    link.a < link.b < observations.size
      and not link.has(at)
      and streets_of(link, observations) == streets
  }
}

// The streets of a's group are a side that parts no other counts, and b isn't on it.
proof fn are_parted(network: Network, group_of: [Size], at: Size, a: Size, b: Size) {
  spec observations = network.observations

  require group_of.size == network.group_of.size, a < group_of.size, b < group_of.size
  require every link in network.links {
    link.has(at) or group_of[observations[link.a].street] == group_of[observations[link.b].street]
  }

  claim group_of[a] == group_of[b] or not is_chained_without(observations, at, a, b)

  side = range_list(0, group_of.size).filter(street => group_of[street] == group_of[a])
  prove every street in 0..group_of.size { side.has(street) == (group_of[street] == group_of[a]) }
  prove parts_no_others(side, observations, at)
}
