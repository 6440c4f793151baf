// The overlaps that weren't deducted from the revision that's paid, which is the last. The overlap
// rules allow them, but each could hide shared paint work that's billed twice.
import ./estimates { Hours }
import ./overlaps { Accepted }
import ./panels { Pair, Panel }

pub type Reason =
  | not_due(unpainted: List<Panel>)  // The last revision declares it, but doesn't paint these.
  | dropped(declared_at: Size)       // Both are painted, but it was last declared at this position.

pub data Row { pair: Pair, hours: Hours, reason: Reason }

// Returns the rows in order of their pairs.
pub fn rows(revisions: [Accepted]) -> List<Row> {
  require not revisions.is_empty()

  last = revisions.size - 1
  painted = overlaps.painted_panels(revisions[last].estimate)
  var found = List<Row>()
  for pair, at in latest_declarations(revisions) {
    hours = revisions[at].estimate.overlaps[pair].hours
    unpainted = [pair.first, pair.second].filter(panel => not painted.has(panel))
    if at == last and not unpainted.is_empty() {
      found.push(Row { pair, hours, reason: :not_due(unpainted) })
    } else if at < last and unpainted.is_empty() {
      found.push(Row { pair, hours, reason: :dropped(at) })
    }
  }

  found.sort_by(row => row.pair)
  found
}

// For each pair that's ever declared, the position of the latest revision to declare it.
fn latest_declarations(revisions: [Accepted]) -> Map<Pair, Size> {
  var latest = Map<Pair, Size>()
  for at, revision in revisions {
    for pair, _ in revision.estimate.overlaps { latest[pair] = at }
  }

  latest
}
