// The ranked table that the studio draws its map from.
import ./fits { Fit }

// It's rounded as the table writes it, so streets that look tied are tied.
pub type Percent = Decimal(1)

// For each street, its traffic as a percentage of the busiest one's. Streets in different groups
// can't be compared, so only those of the largest group get one.
pub fn percents(fit: Fit) -> List<Percent?> {
  street_count = fit.network.group_of.size
  (groups, _) = fit.network.partition()
  largest = groups.first() else return List<Percent?>.filled(street_count, none)
  busiest = fit.busiest_of(largest) else panic("a group is never empty")
  List<Percent?>.filled_by(street_count, street => {
    fit.compare(street, busiest).map(ratio => percent_of(ratio.value))
  })
}

fn percent_of(share: F64) -> Percent {
  tenths = (1000.0 * share).round().to_int(0, 1000) else panic("no street is above the busiest")
  Percent.units(tenths)
}
