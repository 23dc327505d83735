// The ranked table that the studio draws its map from.
import ./fits { Fit }
import ./links { Network }
import ./names
import ./state { Street }

// It's rounded as the table writes it, so streets that look tied are tied.
pub type Percent = Decimal(1)

// For each street, its traffic as a percentage of the busiest one's. Streets in different groups
// can't be compared, so only those of the largest group get one.
pub fn percents(fit: Fit) -> List<Percent?> {
  spec group_of = fit.network.group_of

  claim result.size == group_of.size
  claim every a, percent in result {
    percent is none
      or fit.network.is_connected_to_another(a)
        and every b in 0..group_of.size { (result[b] is not none) == (group_of[a] == group_of[b]) }
  }

  claim every street in 0..group_of.size {
    if fit.network.is_connected_to_another(street) { result.any(percent => percent is not none) }
  }

  street_count = fit.network.group_of.size
  (groups, _) = fit.network.partition()
  largest = groups.first() else return List<Percent?>.filled(street_count, none)
  busiest = fit.busiest_of(largest) else panic("a group is never empty")
  twins = first_twins(fit.network)
  List<Percent?>.filled_by(street_count, street => {
    if not fit.network.connects(street, busiest) { return none }
    ratio = fit.compare(twins[street], busiest) else panic("twins were counted together")
    percent_of(ratio.value)
  })
}

// For each street, the first that has the same counts at the same times, which may be itself. Their
// levels differ only by rounding error, but at an exact half that would part their percentages.
fn first_twins(network: Network) -> List<Size> {
  var counts = List.filled(network.group_of.size, List<(Moment, Moment, Int)>())
  for each in network.observations {
    counts[each.street].push((each.count.time.start, each.count.time.end, each.count.pedestrians))
  }

  for edit own in counts { own.sort() }
  counts.map(own => counts.find(own) else panic("it's in the list"))
}

fn percent_of(share: F64) -> Percent {
  tenths = (1000.0 * share).round().to_int(0, 1000) else panic("no street is above the busiest")
  Percent.units(tenths)
}

// A street that can't be ranked has no `percent`.
pub data Row { street: Street, percent: Percent?, counts: Int }

// Writes the table, with the busiest street first and the unranked ones last.
pub fn to_csv(rows: [Row]) -> Text {
  var text = "rank,street,latitude,longitude,percent,counts\r\n"
  ranks = rows.map(row => (row.rank_in(rows), row))
  for (rank, row) in ranks.sorted_by(((rank, row)) => (rank else rows.size + 1, row.name_key())) {
    cells = [
      rank.map(number => "{number}") else "",
      name_cell(row.street.name),
      degrees_cell(row.street.latitude),
      degrees_cell(row.street.longitude),
      row.percent?.text() else "",
      "{row.counts}",
    ]

    text.add("{cells.join(",")}\r\n")
  }

  text
}

fn Row.rank_in(self, rows: [Row]) -> Int? {
  own = try @percent
  1 + rows.count(other => other.percent is some(percent) and percent > own)
}

fn Row.name_key(self) -> Text { names.key(@street.name) }

// The csv package would also quote a name that starts with a byte-order mark, and this table
// mustn't.
fn name_cell(name: Str) -> Text {
  needs_quotes = name.bytes.any(byte => byte is ',' | '"' | '\r' | '\n')
  if needs_quotes { `"` + name.replace(`"`, `""`) + `"` } else { name }
}

fn degrees_cell(degrees: F64) -> Text {
  text = degrees.to_fixed(6)
  if text == "-0.000000" { "0.000000" } else { text }
}
