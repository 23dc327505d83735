import csv
import ./helpers { network_of, seen }
import ./links { Observation }
import ./state { StreetName }

fn percents_from(street_count: Size, observations: [Observation]) -> List<Text> {
  percents(Fit(network_of(street_count, observations))).map(it => it?.text() else "")
}

test "each street is measured against the busiest, to one decimal place" {
  observations = [seen(0, 0, 60), seen(1, 0, 240), seen(0, 360, 20), seen(3, 360, 163)]
  expect percents_from(4, observations) == ["12.5", "49.8", "", "100.0"]
}

test "a street that's connected with no other gets no percentage, though it was counted" {
  expect percents_from(0, []).is_empty()
  expect percents_from(1, [seen(0, 0)]) == [""]
  expect percents_from(2, [seen(0, 0), seen(0, 5), seen(1, 60)]) == ["", ""]
  expect percents_from(3, [seen(0, 60, 900), seen(1, 0), seen(2, 0)]) == ["", "100.0", "100.0"]
}

test "only the largest group gets percentages, however busy another is" {
  pair = [seen(0, 0, 9_000), seen(1, 0, 1)]
  three = [seen(2, 60, 60), seen(3, 60, 240), seen(4, 60, 120)]
  expect percents_from(5, pair[..] + three) == ["", "", "25.2", "100.0", "50.1"]
}

test "of two groups as large, the one with the first street gets them" {
  observations = [seen(1, 0, 9_000), seen(2, 0, 1), seen(3, 60, 240), seen(0, 60, 120)]
  expect percents_from(4, observations) == ["50.1", "", "", "100.0"]
}

test "the busiest is found even among streets whose traffic is too large for a float" {
  var observations: List<Observation> = [seen(199, -15, 120), seen(198, -15, 240)]
  for street in 0..198 {
    observations += [seen(street, street * 15, 0), seen(street + 1, street * 15, 100_000)]
  }

  expect not Fit(network_of(200, observations)).relative_traffic(197).value.is_finite()
  found = percents_from(200, observations)
  expect found[..198].all(percent => percent == "0.0") and found[198..] == ["100.0", "50.1"]
}

type Quiet = Int where 0 <= it <= 200
type OddMinutes = Int where 1 <= it <= 15 and it % 2 == 1
type PowerOfFive = Int where 1 <= it <= 3
type StreetCount = Size where 3 <= it <= 7

// Every street but one has the same counts. Rounding error shows only where a percentage is halfway
// between two tenths, so the busy street's count is chosen to put theirs exactly there.
test "streets with the same counts at the same times have the same percentage" (
  quiet: Quiet,
  minutes: OddMinutes,
  power: PowerOfFive,
  street_count: StreetCount,
  busy_street: u8,
  is_counted_twice: Bool,
) {
  busy = Int(busy_street) % street_count
  pedestrians = (2 * quiet + 1) * 5.pow(power) / 2
  var observations: List<Observation> = [seen(busy, 0, pedestrians, length: minutes * 1m)]
  for street in 0..street_count {
    if street == busy { continue }
    observations.push(seen(street, 0, quiet, length: 16m))

    // This has the same rate, and comes before the other count in only some of the streets.
    if is_counted_twice {
      at = observations.size - street % 2
      observations.insert(at, seen(street, 0, 3 * quiet + 1, length: 48m))
    }
  }

  var found = percents_from(street_count, observations)
  _ = found.remove(busy)
  expect found.all(percent => percent == found[0] and not percent.is_empty())
}

test "a street that has only some of another's counts keeps its own percentage" {
  first = [seen(0, 0, 400), seen(1, 0, 100), seen(2, 0, 100), seen(3, 0, 100, length: 5m)]
  found = percents_from(4, first[..] + [seen(0, 60, 400), seen(2, 60, 150)])
  expect Set.of(found).size == 4
}

fn row(name: StreetName, percent: Percent? = none) -> Row {
  Row { street: Street { name, latitude: 1.0, longitude: 2.0 }, percent, counts: 3 }
}

const header = "rank,street,latitude,longitude,percent,counts\r\n"

test "tied streets share a rank and come in order of name, and unranked ones come last" {
  rows = [
    row("Zoo"),
    row("Quay", 9.5),
    row("Émile", 50.1),
    row("arch"),
    row("Mill", 50.1),
    row("Yard", 0.0),
    row("ébène", 50.1),
    row("de Markt", 50.1),
    row("Tower", 100.0),
  ]

  expect csv.rows(to_csv(rows), ',')[1..].map(cells => "{cells[0]} {cells[1]} {cells[4]}") == [
    "1 Tower 100.0",
    "2 de Markt 50.1",
    "2 Mill 50.1",
    "2 ébène 50.1",
    "2 Émile 50.1",
    "6 Quay 9.5",
    "7 Yard 0.0",
    " arch ",
    " Zoo ",
  ]
}

test "names are put in order as they're compared, without what can't be seen" {
  rows = [row("Old  Yard"), row("Old\u{a0}Mews"), row("\u{200b}Arch"), row("Old Quay")]
  expect csv.rows(to_csv(rows), ',')[1..].map(cells => cells[1])
    == ["\u{200b}Arch", "Old\u{a0}Mews", "Old Quay", "Old  Yard"]
}

test "a name is quoted only if it has a comma, a double quote or a line break" {
  for name in ["a,b", "a\rb", "a\nb", "a\r\n"] { expect name_cell(name) == `"` + name + `"` }

  expect name_cell(`"a" b`) == `"""a"" b"`
  for name in [" a ", "a;b", "a\tb", "'s-Gravenweg", "=1+1", "\u{feff}a", "Brücke", `a\`] {
    expect to_csv([row(name)]) == "{header},{name},1.000000,2.000000,,3\r\n"
  }
}

test "a coordinate has six places, and no sign if they're all zero" {
  degrees = [-180.0, -12.3456789, -0.0000006, -0.0000004, -0.0, 1e-300, 4.36, 89.9999996]
  expect degrees.map(each => degrees_cell(each)).join(" ")
    == "-180.000000 -12.345679 -0.000001 0.000000 0.000000 0.000000 4.360000 90.000000"
}

// The csv package's reader is strict, and shares no code with the table's writer.
fn expect_to_read_back(names: [StreetName]) {
  read = csv.rows(to_csv(names.map(name => row(name))), ',')[1..]
  expect read.all(cells => cells.size == 6 and cells[2..].join(" ") == "1.000000 2.000000  3")
  expect read.map(cells => cells[1]).sorted() == names.map(name => "{name}").sorted()
}

test "no name spills into another cell or row" (names: List<StreetName>) {
  expect_to_read_back(names)
}

test "no name of up to five awkward characters spills into another cell or row" {
  var names: List<Text> = [""]
  for _ in 0..5 {
    names = names.flat_map(name => [",", `"`, "\r", "\n", " ", "é"].map(last => name + last))
    expect_to_read_back(names.filter_map(name => StreetName.of(name)))
  }
}
