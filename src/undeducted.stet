// The overlaps that weren't deducted from the revision that's paid, which is the last. The overlap
// rules allow them, but each could hide shared paint work that's billed twice.
import ./declarations { Declaration, declares, latest_declaration }
import ./overlaps { Accepted, paints, paints_both }
import ./panels { Pair, Panel }

pub type Reason =
  | not_due(unpainted: List<Panel>)  // The last revision declares it, but doesn't paint these.
  | dropped                          // Both are painted, but only earlier revisions declare it.

pub data Row { pair: Pair, latest: Declaration, reason: Reason }

spec fn belongs_on_list(revisions: [Accepted], pair: Pair) -> Bool {
  require revisions.size > 0

  paid = revisions[revisions.size - 1]
  if declares(paid, pair) { return not paints_both(paid.estimate, pair) }
  paints_both(paid.estimate, pair) and any revision in revisions { declares(revision, pair) }
}

// The row has its pair's latest declaration, and the right reason.
spec fn is_accurate(row: Row, revisions: [Accepted]) -> Bool {
  require revisions.size > 0

  paid = revisions[revisions.size - 1].estimate
  latest_declaration(revisions, row.pair) == row.latest and match row.reason {
    :not_due(unpainted) => paid.overlaps.get(row.pair)?.hours == row.latest.hours
      and unpainted == [row.pair.first, row.pair.second].filter(panel => not paints(paid, panel))
    :dropped => not paid.overlaps.has(row.pair)
  }
}

pub fn rows(revisions: [Accepted]) -> List<Row> {
  require not revisions.is_empty()

  claim every pair: Pair {
    result.count(row => row.pair == pair) == if belongs_on_list(revisions, pair) { 1 } else { 0 }
  }

  claim every row in result { is_accurate(row, revisions) }
  claim every at in 1..result.size { result[at - 1].pair <= result[at].pair }

  paid = revisions[revisions.size - 1].estimate
  painted = overlaps.painted_panels(paid)
  var found = List<Row>()
  for pair, latest in declarations.latest_of(revisions) {
    is_declared = paid.overlaps.has(pair)
    unpainted = [pair.first, pair.second].filter(panel => not painted.has(panel))
    if is_declared and not unpainted.is_empty() {
      found.push(Row { pair, latest, reason: :not_due(unpainted) })
    } else if not is_declared and unpainted.is_empty() {
      found.push(Row { pair, latest, reason: :dropped })
    }
  }

  found.sort_by(row => row.pair)
  found
}

// The harm: an overlap is neither deducted nor listed, or I'm told that a deducted one wasn't.
pub proof fn declared_overlap_is_deducted_or_listed(revisions: [Accepted], pair: Pair) {
  require revisions.size > 0, revisions[revisions.size - 1].estimate.overlaps.has(pair)

  spec lines = revisions[revisions.size - 1].estimate.lines
  claim lines.count(line => line.entry.subject == :deduction(pair))
      + rows(revisions).count(row => row.pair == pair)
    == 1
}

// The harm: a shop gets out of a deduction by dropping its overlap, and I'm not warned.
pub proof fn shared_labor_is_deducted_or_warned_of(revisions: [Accepted], at: Size, pair: Pair) {
  require at < revisions.size, revisions[at].estimate.overlaps.has(pair)

  spec lines = revisions[revisions.size - 1].estimate.lines
  claim if lines.any(line => line.entry.subject == :work(pair.first, :paint))
      and lines.any(line => line.entry.subject == :work(pair.second, :paint)) {
    lines.count(line => line.entry.subject == :deduction(pair)) == 1
      or any row in rows(revisions) { row.pair == pair and row.reason is :dropped }
  }
}
