// The overlaps that weren't deducted from the revision that's paid, which is the last. The overlap
// rules allow them, but each could hide shared paint work that's billed twice.
import ./estimates { Hours }
import ./overlaps { Accepted }
import ./panels { Pair, Panel }

// `unpainted` has the pair's panels that have no paint line.
pub data Row { pair: Pair, hours: Hours, unpainted: List<Panel> }

// Returns the rows in order of their pairs.
pub fn rows(revisions: [Accepted]) -> List<Row> {
  require not revisions.is_empty()

  paid = revisions[revisions.size - 1].estimate
  painted = overlaps.painted_panels(paid)
  var found = List<Row>()
  for pair, overlap in paid.overlaps {
    unpainted = [pair.first, pair.second].filter(panel => not painted.has(panel))
    if not unpainted.is_empty() { found.push(Row { pair, hours: overlap.hours, unpainted }) }
  }

  found.sort_by(row => row.pair)
  found
}
