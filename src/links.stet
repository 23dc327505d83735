// Which counts were made together, and which streets that connects.
import ./diaries { Count }

// Less shared time than this is within the error of two students' watches.
const min_overlap = 1m

// A count, and its street's position in the survey's list.
pub data Observation { street: Size, count: Count }

// Two simultaneous observations, by their positions.
pub data Link { a: Size, b: Size }

pub fn Link.has(self, observation: Int) -> Bool { @a == observation or @b == observation }

pub type Network {
  pub readonly observations: List<Observation>,
  pub readonly links: List<Link>,
  pub readonly group_of: List<Size>,  // For each street, one street that stands for its group.
}
  claim are_real(@links, @observations)
  claim are_complete(@links, @observations)

  // Streets share a group only if a chain of simultaneous counts connects them.
  claim every street, group in @group_of { is_chained(@observations, street, group) }

  // No chain is missed: linked counts always end up in one group.
  claim every each in @observations { each.street < @group_of.size }
  claim every link in @links {
    @group_of[@observations[link.a].street] == @group_of[@observations[link.b].street]
  }

// The observations have to be in the order that they started.
pub fn Network.new(street_count: Size, take observations: List<Observation>) -> Network {
  require is_in_order(observations)
  require every each in observations { each.street < street_count }
  claim result.observations == old observations and result.group_of.size == street_count

  links = find_links(observations)
  group_of = find_groups(street_count, observations, links).group_of
  Network { observations, links, group_of }
}

pub fn Network.connects(self, a: Size, b: Size) -> Bool {
  require a < @group_of.size, b < @group_of.size
  claim if result { is_chained(@observations, a, b) }

  @group_of[a] == @group_of[b]
}

// Whether its group has another street.
pub spec fn Network.is_connected_to_another(self, street: Int) -> Bool {
  any other, group in @group_of { other != street and @group_of.get(street) == group }
}

// Returns the streets of each group, with the largest group first, and then those that are alone.
pub fn Network.partition(self) -> (List<List<Size>>, List<Size>) {
  claim are_apart(result.0, @group_of)
  claim every street in result.1 { street < @group_of.size }
  claim every street in 0..@group_of.size {
    @is_connected_to_another(street) == result.0.any(group => group.has(street))
      and @is_connected_to_another(street) != result.1.has(street)
  }

  groups = @groups()
  connected = groups.filter(group => group.size > 1)
  alone = groups.filter(group => group.size == 1).map(group => group[0])
  prove every group in groups {
    every street in group { @is_connected_to_another(street) == (group.size > 1) }
  }

  prove are_apart(connected, @group_of)
  (connected.sorted_by(group => -group.size), alone)
}

// Two streets are in the same list exactly when they're in the same group.
spec fn are_apart(groups: [List<Size>], group_of: [Size]) -> Bool {
  every group in groups {
    every street in group { street < group_of.size }
  }
    and every i, group in groups {
      every j, other in groups {
        every a in group {
          every b in other { (i == j) == (group_of[a] == group_of[b]) }
        }
      }
    }
}

fn Network.groups(self) -> List<List<Size>> {
  claim are_apart(result, @group_of)
  claim every street in 0..@group_of.size { result.any(group => group.has(street)) }
  claim every group in result {
    every i in 1..group.size { group[i - 1] < group[i] }
  }

  streets = List<Size>.filled_by(@group_of.size, street => street)
  streets.group_by(street => @group_of[street]).values()
}

pub fn Network.counts_of(self, street: Size) -> Size {
  @observations.count(each => each.street == street)
}

// The observation that started the closest to that time, or the earlier of two.
pub fn Network.nearest_to(self, time: Moment) -> Observation? {
  later = @observations.partition_point(each => each.count.time.start < time)
  neighbors = @observations[max(later - 1, 0)..].first_items(2)
  neighbors.min_by(each => (each.count.time.start - time).abs())
}

// For each street, how many streets its group has.
pub fn Network.group_sizes(self) -> List<Size> {
  @group_of.map(group => @group_of.count(other => other == group))
}

// How long both counts were running, which is negative if there was a gap between them.
pub fn shared_time(a: Count, b: Count) -> Duration {
  min(a.time.end, b.time.end) - max(a.time.start, b.time.start)
}

// Whether a count of one street links directly with a count of the other, both begun since then.
pub fn are_linked_since(observations: [Observation], a: Size, b: Size, since: Moment) -> Bool {
  require is_in_order(observations)
  claim a == b
    or result == any x in observations {
      any y in observations {
        x.is_of(a, since) and y.is_of(b, since) and are_simultaneous(x, y)
      }
    }

  links_with_later(observations, a, b, since) or links_with_later(observations, b, a, since)
}

// Whether such a count of `first` links with one of `second` that's later in the list. Of the
// counts so far, the one that ends last has the best chance, so it's the only one that's tried.
fn links_with_later(observations: [Observation], first: Size, second: Size, since: Moment) -> Bool {
  proved require is_in_order(observations)
  claim result
    == any j in 0..observations.size { follows_link(observations, first, second, since, j) }

  var last_to_end: Count? = none
  for at, each in observations {
    invariant if last_to_end is some(count) {
      any i in 0..at {
        observations[i].is_of(first, since) and observations[i].count == count
      }
    }

    invariant every i in 0..at {
      if observations[i].is_of(first, since) {
        last_to_end is some(count) and observations[i].count.time.end <= count.time.end
      }
    }

    if each.street == second
        and last_to_end is some(earlier)
        and shared_time(earlier, each.count) >= min_overlap {
      return true
    }

    if each.street == first
        and each.count.time.start >= since
        and (last_to_end is not some(earlier) or each.count.time.end > earlier.time.end) {
      last_to_end = each.count
    }
  }

  false
}

pub spec fn Observation.is_of(self, street: Size, since: Moment) -> Bool {
  @street == street and @count.time.start >= since
}

spec fn follows_link(
  observations: [Observation],
  first: Size,
  second: Size,
  since: Moment,
  j: Int,
) -> Bool {
  0 <= j < observations.size and observations[j].is_of(second, since) and any i in 0..j {
    observations[i].is_of(first, since) and are_simultaneous(observations[i], observations[j])
  }
}

// Each of the counts lasted until at least a minute after the other began.
pub spec fn are_simultaneous(a: Observation, b: Observation) -> Bool {
  a.count.time.end.micros() - b.count.time.start.micros() >= 60_000_000
    and b.count.time.end.micros() - a.count.time.start.micros() >= 60_000_000
}

// A chain connects two streets when there's no way to part them without also parting two streets
// that were counted together.
pub spec fn is_chained(observations: [Observation], a: Int, b: Int) -> Bool {
  every side: List<Int> {
    if parts_no_counts(side, observations) { side.has(a) == side.has(b) }
  }
}

pub spec fn parts_no_counts(side: [Int], observations: [Observation]) -> Bool {
  every a in observations {
    every b in observations {
      if are_simultaneous(a, b) { side.has(a.street) == side.has(b.street) }
    }
  }
}

// The same as `is_chained`, for a chain that may use only these links.
pub spec fn is_joined(links: [Link], observations: [Observation], a: Int, b: Int) -> Bool {
  every side: List<Int> {
    if parts_no_links(side, links, observations) { side.has(a) == side.has(b) }
  }
}

pub spec fn parts_no_links(side: [Int], links: [Link], observations: [Observation]) -> Bool {
  every link in links {
    if observations.get(link.a) is some(a) and observations.get(link.b) is some(b) {
      side.has(a.street) == side.has(b.street)
    }
  }
}

pub spec fn are_real(links: [Link], observations: [Observation]) -> Bool {
  every link in links {
    link.a < link.b < observations.size
      and are_simultaneous(observations[link.a], observations[link.b])
  }
}

spec fn are_complete(links: [Link], observations: [Observation]) -> Bool {
  every a in 0..observations.size { has_links_from(a, observations.size, links, observations) }
}

spec fn has_links_from(a: Size, end: Int, links: [Link], observations: [Observation]) -> Bool {
  every b in a + 1..min(end, observations.size) {
    if are_simultaneous(observations[a], observations[b]) {
      any link in links { link.a == a and link.b == b }
    }
  }
}

pub fn is_in_order(observations: [Observation]) -> Bool {
  every i in 1..observations.size {
    observations[i - 1].count.time.start <= observations[i].count.time.start
  }
}

fn find_links(observations: [Observation]) -> List<Link> {
  proved require is_in_order(observations)
  claim are_real(result, observations)
  claim are_complete(result, observations)

  var links = List<Link>()
  for a, earlier in observations {
    invariant are_real(links, observations)
    invariant every done in 0..a { has_links_from(done, observations.size, links, observations) }

    // The first one that starts too late is followed only by others that do.
    var b = a + 1
    while b < observations.size
        and shared_time(earlier.count, observations[b].count) >= min_overlap {
      invariant a < b <= observations.size and are_real(links, observations)
      invariant every done in 0..a { has_links_from(done, observations.size, links, observations) }
      invariant has_links_from(a, b, links, observations)

      links.push(Link { a, b })
      b += 1
    }
  }

  links
}

// The groups that some links make, and as few of those links as would make the same groups.
pub data Grouping { group_of: List<Size>, spanning: List<Link> }

pub fn find_groups(street_count: Size, observations: [Observation], links: [Link]) -> Grouping {
  proved require are_real(links, observations)
  proved require every each in observations { each.street < street_count }
  claim result.group_of.size == street_count
  claim every street, group in result.group_of { is_chained(observations, street, group) }
  claim every link in links {
    result.group_of[observations[link.a].street] == result.group_of[observations[link.b].street]
  }

  claim every link in result.spanning { links.has(link) }
  claim every street, group in result.group_of {
    is_joined(result.spanning, observations, street, group)
  }

  var group_of = List<Size>.filled_by(street_count, street => street), spanning = List<Link>()
  for link in links {
    kept = group_of[observations[link.a].street]
    merged = group_of[observations[link.b].street]
    if kept != merged {
      group_of = group_of.map(group => if group == merged { kept } else { group })
      spanning.push(link)
    }
  }

  Grouping { group_of, spanning }
}
