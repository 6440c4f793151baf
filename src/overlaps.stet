// The rule that paint labor shared by two panels is billed only once.
import ./estimates { Amount, Entry, Estimate, Line, Money, Overlap, Rates, Source, Subject }
import ./labor
import ./panels { Pair, Panel }
import ./problems { Problem }

// A revision that follows the overlap rules.
pub type Accepted { pub readonly estimate: Estimate }
  claim follows_the_rules(@estimate)

pub data Rejected { problems: List<Problem> }

spec fn lines_for(estimate: Estimate, subject: Subject) -> [Line] {
  estimate.lines.filter(line => line.entry.subject == subject)
}

spec fn paint_lines(estimate: Estimate, panel: Panel) -> [Line] {
  lines_for(estimate, :work(panel, :paint))
}

pub spec fn paints(estimate: Estimate, panel: Panel) -> Bool {
  paint_lines(estimate, panel).size > 0
}

pub spec fn paints_both(estimate: Estimate, pair: Pair) -> Bool {
  paints(estimate, pair.first) and paints(estimate, pair.second)
}

// The panels that count toward making a deduction due.
pub fn painted_panels(estimate: Estimate) -> Set<Panel> {
  claim every panel: Panel { result.has(panel) == paints(estimate, panel) }

  Set.of(estimate.lines.filter_map(line => {
    if line.entry.subject is :work(panel, :paint) { panel } else { none }
  }))
}

// Each panel is painted once, and there's one deduction, of the declared hours.
spec fn has_right_lines(
  first: [Line],
  second: [Line],
  deductions: [Line],
  overlap: Overlap,
) -> Bool {
  first.size == 1
    and second.size == 1
    and deductions.size == 1
    and deductions[0].entry.amount.hours.units + overlap.hours.units == 0
}

// With rates, a deduction takes off its labor or the price of a paint line, if not more. Without
// them it takes off something, unless a panel is painted at no charge.
spec fn takes_off_enough(first: Entry, second: Entry, deduction: Entry, rates: Rates?) -> Bool {
  cents = deduction.amount.price.units
  match rates {
    some(known) => cents <= labor.exact_cents(deduction, known)
      or cents + first.amount.price.units <= 0
      or cents + second.amount.price.units <= 0
    none => cents < 0 or first.amount.price <= 0 or second.amount.price <= 0
  }
}

// There's a proper deduction once both panels are painted, and none until then.
spec fn is_settled(
  first: [Line],
  second: [Line],
  deductions: [Line],
  overlap: Overlap,
  rates: Rates?,
) -> Bool {
  if first.size == 0 or second.size == 0 { return deductions.size == 0 }
  has_right_lines(first, second, deductions, overlap)
    and takes_off_enough(first[0].entry, second[0].entry, deductions[0].entry, rates)
}

spec fn settles(estimate: Estimate, pair: Pair, overlap: Overlap) -> Bool {
  is_settled(
    paint_lines(estimate, pair.first),
    paint_lines(estimate, pair.second),
    lines_for(estimate, :deduction(pair)),
    overlap,
    estimate.rates,
  )
}

spec fn settles_every_overlap(estimate: Estimate) -> Bool {
  every pair, overlap in estimate.overlaps { settles(estimate, pair, overlap) }
}

spec fn declares_every_deduction(estimate: Estimate) -> Bool {
  every line in estimate.lines {
    if line.entry.subject is :deduction(pair) { estimate.overlaps.has(pair) }
  }
}

pub spec fn follows_the_rules(estimate: Estimate) -> Bool {
  settles_every_overlap(estimate) and declares_every_deduction(estimate)
}

// An overlap's declaration, the paint lines of its two panels, and its deductions. If only the
// deduction's price can be at fault, there's also the paint rate, in a file that has one.
spec fn evidence(estimate: Estimate, pair: Pair, overlap: Overlap) -> [Source] {
  first = paint_lines(estimate, pair.first)
  second = paint_lines(estimate, pair.second)
  deductions = lines_for(estimate, :deduction(pair))
  usual = [overlap.source] + (first + second + deductions).map(line => line.source)
  if estimate.rates is some(rates) and has_right_lines(first, second, deductions, overlap) {
    usual + [rates.paint.source]
  } else {
    usual
  }
}

spec fn overlap_citations(estimate: Estimate, declared: [MapEntry<Pair, Overlap>]) -> [[Source]] {
  declared
    .filter(each => not settles(estimate, each.key, each.value))
    .map(each => evidence(estimate, each.key, each.value))
}

spec fn deduction_citations(estimate: Estimate) -> [[Source]] {
  estimate.lines
    .filter(line => line.entry.subject is :deduction(pair) and not estimate.overlaps.has(pair))
    .map(line => [line.source])
}

spec fn citations(problems: [Problem]) -> [[Source]] { problems.map(problem => problem.sources) }

pub fn accept(take estimate: Estimate) -> Accepted {
  claim succeeds == follows_the_rules(old estimate)
  claim if succeeds { identical(result.estimate, old estimate) }

  // There's one problem for each overlap that isn't settled, which cites just its evidence, and one
  // for each deduction that isn't declared, which cites just that line.
  claim if fails Rejected(rejected) {
    citations(rejected.problems)
      == overlap_citations(estimate, estimate.overlaps.entry_list()) + deduction_citations(estimate)
  }

  problems = unsettled_overlaps(estimate) + undeclared_deductions(estimate)
  if not problems.is_empty() { fail Rejected { problems } }
  Accepted { estimate }
}

// The harm: each panel's paint line includes the shared labor, and each deduction takes it off
// again. In an accepted revision, that leaves it billed just once.
pub proof fn shared_labor_is_billed_once(revision: Accepted, a: Panel, b: Panel, pair: Pair) {
  require Pair.of(a, b) == pair, revision.estimate.overlaps.has(pair)

  spec lines = revision.estimate.lines
  spec paints_a = lines.count(line => line.entry.subject == :work(a, :paint))
  spec paints_b = lines.count(line => line.entry.subject == :work(b, :paint))
  spec deductions = lines.count(line => line.entry.subject == :deduction(pair))
  claim if paints_a > 0 and paints_b > 0 {
    deductions == 1 and paints_a + paints_b - deductions == 1
  }
}

// The harm: a revision paints both panels and deducts nothing, and I'm not shown where.
pub proof fn double_billing_is_cited(estimate: Estimate, a: Line, b: Line, pair: Pair) {
  require estimate.overlaps.has(pair), estimate.lines.has(a), estimate.lines.has(b)
  require a.entry.subject == :work(pair.first, :paint),
    b.entry.subject == :work(pair.second, :paint)
  require every line in estimate.lines { line.entry.subject != :deduction(pair) }

  claim accept(estimate) fails Rejected(rejected) and any problem in rejected.problems {
    problem.sources.has(a.source)
      and problem.sources.has(b.source)
      and problem.sources.has(estimate.overlaps[pair].source)
  }

  spec overlap = estimate.overlaps[pair]
  spec cited = evidence(estimate, pair, overlap)
  prove not settles(estimate, pair, overlap)
  prove cited.has(a.source) and cited.has(b.source) and cited.has(overlap.source)
  prove overlap_citations(estimate, estimate.overlaps.entry_list()).has(cited)
}

// The harm: the hours are deducted, but I still pay for some of them. What's taken off is short of
// their exact worth by less than half a cent, or else it cancels one of the paint lines.
pub proof fn shared_labor_comes_off_the_price(
  revision: Accepted,
  rates: Rates,
  pair: Pair,
  deduction: Line,
) {
  require revision.estimate.rates == rates, revision.estimate.lines.has(deduction)
  require deduction.entry.subject == :deduction(pair), deduction.entry.amount.hours <= 0

  spec taken_off = -deduction.entry.amount.price.units
  spec hundredths = -deduction.entry.amount.hours.units
  claim 100 * taken_off + 50 > hundredths * rates.paint.per_hour.units
    or any line in revision.estimate.lines {
      line.entry.subject is :work(panel, :paint)
        and (panel == pair.first or panel == pair.second)
        and line.entry.amount.price.units <= taken_off
    }
}

fn unsettled_overlaps(estimate: Estimate) -> List<Problem> {
  claim result.is_empty() == settles_every_overlap(estimate)
  claim citations(result) == overlap_citations(estimate, estimate.overlaps.entry_list())

  groups = estimate.lines.group_by(line => line.entry.subject)
  var problems = List<Problem>()
  declared = estimate.overlaps.entry_list()
  for at, declaration in declared {
    invariant citations(problems) == overlap_citations(estimate, declared[..at])
    invariant problems.is_empty()
      == every each in declared[..at] { settles(estimate, each.key, each.value) }

    (pair, overlap) = (declaration.key, declaration.value)
    first = group(groups, :work(pair.first, :paint))
    second = group(groups, :work(pair.second, :paint))
    deductions = group(groups, :deduction(pair))
    prove first == paint_lines(estimate, pair.first)
    prove second == paint_lines(estimate, pair.second)
    prove deductions == lines_for(estimate, :deduction(pair))
    if find_fault(first, second, deductions, overlap, estimate.rates) is some(fault) {
      var sources = [overlap.source] + (first + second + deductions).map(line => line.source)
      if fault is :too_little(_, paint_rate) { sources.push(paint_rate) }
      message = fault.describe(estimate.spellings.of_pair(pair), overlap)
      problems.push(Problem { message, sources })
    }
  }

  problems
}

// Borrows the lines, since a panel's are looked up once for each of its overlaps.
fn group(groups: Map<Subject, List<Line>>, subject: Subject) -> [Line] {
  from groups

  if groups.get(subject) is some(lines) { lines } else { [] }
}

type Fault =
  | not_due
  | not_deducted
  | deducted_again
  | painted_again
  | wrong_hours
  | no_credit
  | too_little(least: Money, paint_rate: Source)

// `first` and `second` are the paint lines of the overlap's two panels.
fn find_fault(
  first: [Line],
  second: [Line],
  deductions: [Line],
  overlap: Overlap,
  rates: Rates?,
) -> Fault? {
  claim (result is none) == is_settled(first, second, deductions, overlap, rates)

  // The amount that a message asks for is the least that would do.
  claim if result is some(:too_little(least, _)) {
    every price: Money {
      offer = Entry {
        ..deductions[0].entry,
        amount: Amount { ..deductions[0].entry.amount, price },
      }

      takes_off_enough(first[0].entry, second[0].entry, offer, rates)
        == (price.units + least.units <= 0)
    }
  }

  if first.is_empty() or second.is_empty() {
    return if deductions.is_empty() { none } else { :not_due }
  }

  if deductions.is_empty() { return :not_deducted }
  if deductions.size > 1 { return :deducted_again }
  if first.size > 1 or second.size > 1 { return :painted_again }

  deducted = deductions[0].entry.amount
  if deducted.hours != -overlap.hours { return :wrong_hours }
  cheaper = min(first[0].entry.amount.price, second[0].entry.amount.price)
  if rates is some(known) {
    least = min(-labor.of(deductions[0].entry, known), cheaper)
    return if deducted.price > -least { :too_little(least, known.paint.source) } else { none }
  }

  if cheaper > 0 and deducted.price >= 0 { :no_credit } else { none }
}

fn Fault.describe(self, pair: Str, overlap: Overlap) -> Text {
  billed_twice = "shared paint labor on {pair} is billed twice"
  match self {
    :not_deducted => "{billed_twice}: {overlap.hours} hours must be deducted"
    :painted_again => "{billed_twice}: a panel has more than one paint line"
    :no_credit => "{billed_twice}: the deduction takes nothing off the price"
    :too_little(least, _) =>
      "{billed_twice}: the deduction must take at least {least} off the price"
    :deducted_again => "the overlap {pair} is deducted more than once"
    :wrong_hours => "the deduction for {pair} must be exactly {overlap.hours} hours"
    :not_due => "the overlap {pair} is deducted, but its panels aren't both painted"
  }
}

fn undeclared_deductions(estimate: Estimate) -> List<Problem> {
  claim result.is_empty() == declares_every_deduction(estimate)
  claim citations(result) == deduction_citations(estimate)

  var problems = List<Problem>()
  for line in estimate.lines {
    if line.entry.subject is :deduction(pair) and not estimate.overlaps.has(pair) {
      problems.push(Problem {
        message: "the overlap {estimate.spellings.of_pair(pair)} is deducted, but isn't declared",
        sources: [line.source],
      })
    }
  }

  problems
}
