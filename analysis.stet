// Where a result's uncertainty comes from.

part of measured

// What one reading adds to a result's uncertainty.
pub data Contribution {
  name: Text,
  // How far the result moves for each unit that the reading moves.
  sensitivity: F64,
  // The uncertainty that the result would have if this were its only source.
  uncertainty: F64,
  // This source's part of the result's variance, from 0 to 1. It's 0 if there's no variance.
  share: F64,
}

// Lists each reading that this was worked out from, once, with the largest contribution first.
// Ties are in order of name. A reading whose error has canceled out is listed too.
pub fn Measurement.breakdown(self) -> List<Contribution> {
  contributions = @terms.map(term => Contribution {
    name: term.source.name,
    sensitivity: term.sensitivity,
    uncertainty: term.shift().abs(),
    share: if @uncertainty == 0.0 { 0.0 } else { (term.shift() / @uncertainty).powi(2) },
  })

  contributions.sorted_by(contribution => -contribution.uncertainty)
}
