// Finds the counts without which two streets would no longer be connected.
//
// The streets are grouped again without each count in turn. To make that quick, most of the links
// are dropped first, and the only counts tried are those in a set of links that spans the groups,
// since that set holds without any of the others.
import ./links { Link, Network, Observation, find_groups }

// Without this observation, that many pairs of streets couldn't be compared. It links directly with
// the streets in `parted_from`, and its own would be parted from them.
pub data SoleLink { observation: Size, pairs: Size, parted_from: List<Size> }

pub fn find(network: Network) -> List<SoleLink> {
  (street_count, observations) = (network.group_of.size, network.observations)
  links = thin_out(observations, network.links)
  spanning = find_groups(street_count, observations, links).spanning
  positions = List<Size>.filled_by(observations.size, at => at)
  positions.filter_map(at => {
    if not spanning.any(link => link.has(at)) { return none }
    others = links.filter(link => not link.has(at))
    group_of = find_groups(street_count, observations, others).group_of
    pairs = count_parted(network.group_of, group_of)
    if pairs == 0 { return none }

    own_group = group_of[observations[at].street]
    partners = streets_linked_by(at, observations, links)
    SoleLink {
      observation: at,
      pairs,
      parted_from: partners.filter(street => group_of[street] != own_group),
    }
  })
}

// Keeps at most three links for each pair of streets. Whichever count is left out, the pair still
// has one of those if it still has any.
fn thin_out(observations: [Observation], links: [Link]) -> List<Link> {
  // For each pair of streets, the observations that all of its links so far depend on.
  var needed = Map<(Size, Size), List<Size>>(), kept = List<Link>()
  for link in links {
    (a, b) = (observations[link.a].street, observations[link.b].street)
    pair = (min(a, b), max(a, b))
    if edit needed.get(pair) is some(counts) {
      if counts.all(at => link.has(at)) { continue }
      counts.retain(at => link.has(at))
    } else {
      needed[pair] = [link.a, link.b]
    }

    kept.push(link)
  }

  kept
}

// How many pairs of streets share a group before, but not after.
fn count_parted(before: [Size], after: [Size]) -> Size {
  var pairs: Size = 0
  for a in 0..before.size {
    for b in 0..a {
      if before[a] == before[b] and after[a] != after[b] { pairs += 1 }
    }
  }

  pairs
}

// This includes the observation's own street.
fn streets_linked_by(at: Size, observations: [Observation], links: [Link]) -> List<Size> {
  var streets = Set<Size>()
  for link in links {
    if link.has(at) {
      streets.extend([observations[link.a].street, observations[link.b].street])
    }
  }

  streets.keys()
}
