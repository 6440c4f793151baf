// A shop edits an estimate from one supplement to the next, always within the overlap rules. The
// files go in as text, in any order, and the whole report is compared with a plain model's.
import random
import ../helpers { Neighbors, Part, amounts, decimal, labor_cents, numbers, shuffled }
import ../report
import ../revisions { File }

type Tenths = Int where 1 <= it <= 3
type Cents = Int where -200_000 <= it <= 200_000
type Credit = Int where 1 <= it <= 200_000

// What a line bills. `place` has no spaces, and amounts are in hundredths.
data Row { place: Text, action: Text, hours: Int, cents: Int }

// Any work but painting, which must never count as painting.
type Action = repair | replace | blend | refit | align | inspect | sublet | supply

data Job { part: Part, action: Action, tenths: Tenths, cents: Cents }
data Overlap { tenths: Tenths = 2, credit: Credit = 1240, is_turned: Bool = false }

type Hourly = Int where 100 <= it <= 999_999
data Rates { body: Hourly, paint: Hourly }

// A deduction comes and goes with its overlap and its panels' paint.
data Plan {
  jobs: List<Job>,
  paint: Map<Part, Cents>,
  overlaps: Map<Neighbors, Overlap>,
  rates: Rates? = none,
}

type Edit =
  | add_job(Job)
  | drop_job(Part)
  | paint(Part, Cents)
  | drop_paint(Part)
  | declare(Neighbors, Overlap)
  | drop_overlap(Neighbors)
  | reprice_deduction(Neighbors, Credit)
  | turn_around(Neighbors)

type Edits = List<Edit> where it.size <= 6
type History = List<Edits> where it.size <= 5

fn Plan.apply(edit self, step: Edit) {
  match step {
    :add_job(job) => @jobs.push(job)
    :drop_job(part) => if @jobs.find_where(job => job.part == part) is some(at) {
      _ = @jobs.remove(at)
    }
    :paint(part, cents) => @paint[part] = cents
    :drop_paint(part) => _ = @paint.swap_remove(part)
    :declare(pair, overlap) => @overlaps[pair] = overlap
    :drop_overlap(pair) => _ = @overlaps.swap_remove(pair)
    :reprice_deduction(pair, credit) => if edit @overlaps.get(pair) is some(overlap) {
      overlap.credit = credit
    }
    :turn_around(pair) => if edit @overlaps.get(pair) is some(overlap) {
      overlap.is_turned = not overlap.is_turned
    }
  }
}

// The original has two deductions, so that most edits touch one.
fn plans(history: [Edits]) -> List<Plan> {
  var plan = Plan {
    jobs: Part.all.map(part => Job { part, action: :repair, tenths: 1, cents: 620 }),
    paint: Map.of(Part.all, part => (part, Cents(12_400))),
    overlaps: Map.of_pairs([(Neighbors.door_hood, Overlap {}), (:hood_fender, Overlap {})]),
  }

  var all: List<Plan> = [plan]
  for edits in history {
    for step in edits { plan.apply(step) }
    all.push(plan)
  }

  all
}

fn Plan.paints_both(self, pair: Neighbors) -> Bool {
  @paint.has(pair.first) and @paint.has(pair.second)
}

// A revision's new rates. One that's left out stays as it was.
data NewRates { body: Hourly?, paint: Hourly? }

fn with_rates(all: [Plan], news: [NewRates]) -> List<Plan> {
  var rates = Rates { body: 6200, paint: 5855 }, rated = List<Plan>()
  for at, plan in all {
    if news.get(at) is some(given) {
      rates = Rates { body: given.body else rates.body, paint: given.paint else rates.paint }
    }

    rated.push(Plan { ..plan, rates })
  }

  rated
}

// The cents that a deduction takes off. With rates, that's raised to the least that's allowed.
fn Plan.credit(self, pair: Neighbors) -> Int {
  overlap = @overlaps[pair]
  rates = @rates else return overlap.credit
  cheaper = min(@paint[pair.first], @paint[pair.second])
  max(overlap.credit, min(labor_cents(overlap.tenths * 10, rates.paint), cheaper))
}

// The numbers have gaps, and sort differently as text.
fn number(at: Int) -> Int { at * at + at }

// The spellings, the line numbers and the order of the lines all depend on the seed.
fn Plan.file(self, supplement: Int, seed: u32) -> File {
  var rng = random.new(seed), work = List<Text>()
  var lines: List<Text> = [
    "estimate A",
    "supplement {supplement}",
    "",
    "# 1 | hood | paint | 1 | 1",
  ]
  if @rates is some(rates) {
    lines.append(["rate body | {decimal(rates.body)}", "RATE Paint|{decimal(rates.paint)}"])
  }

  for job in @jobs {
    work.push("{job.part.typed(edit rng)} | {job.action} | 0.{job.tenths} | {decimal(job.cents)}")
  }

  for part, cents in @paint {
    work.push("{part.typed(edit rng)} | paint | 2 | {decimal(cents)}")
  }

  for pair, overlap in @overlaps {
    lines.push("overlap {pair.typed(rng.below(2) == 0, edit rng)} | 0.{overlap.tenths}")
    if not @paints_both(pair) { continue }
    place = pair.typed(overlap.is_turned, edit rng)
    work.push("{place} | deduct | -0.{overlap.tenths} | {decimal(-@credit(pair))}")
  }

  for line in work { lines.push("{rng.below(20)} | {line}") }
  File { name: "f{supplement}", text: shuffled(lines, seed).join("\n") }
}

fn printed(all: [Plan], seed: u32) -> Text {
  files = List.filled_by(all.size, at => all[at].file(number(at), seed +% u32(at)))
  report.render(revisions.review(shuffled(files, seed)))
}

// Leaves out the spaces, commas and blank lines, whose layout report.tests checks.
fn bare(lines: [Str]) -> List<Text> {
  lines.map(line => line.replace(" ", "").replace(",", "")).filter(line => not line.is_empty())
}

fn place(pair: Neighbors) -> Text {
  "{pair.first.spelling}+{pair.second.spelling}".replace(" ", "")
}

fn Plan.rows(self) -> List<Row> {
  var rows = List<Row>()
  for job in @jobs {
    rows.push(Row {
      place: job.part.spelling.replace(" ", ""),
      action: job.action.name,
      hours: job.tenths * 10,
      cents: job.cents,
    })
  }

  for part, cents in @paint {
    rows.push(Row { place: part.spelling.replace(" ", ""), action: "paint", hours: 200, cents })
  }

  for pair, overlap in @overlaps {
    if not @paints_both(pair) { continue }
    rows.push(Row {
      place: place(pair),
      action: "deduct",
      hours: overlap.tenths * -10,
      cents: -@credit(pair),
    })
  }

  rows.sorted_by(row => (row.hours, row.cents))
}

fn Plan.total(self) -> (Int, Int) {
  (@rows().sum(row => row.hours), @rows().sum(row => row.cents))
}

fn minus(a: (Int, Int), b: (Int, Int)) -> (Int, Int) { (a.0 - b.0, a.1 - b.1) }
fn signed(n: Int) -> Text { "{if n > 0 { "+" } else { "" }}{decimal(n)}" }

fn title(at: Int) -> Text {
  if at == 0 { "the original" } else { "supplement {number(at)}" }
}

fn without(rows: [Row], others: [Row]) -> List<Row> {
  var left = copy rows
  for other in others {
    if left.find(other) is some(at) { _ = left.remove(at) }
  }

  left
}

fn Row.is_paint(self) -> Bool { ["paint", "blend", "deduct"].has(@action) }

fn Row.labor(self, rates: Rates) -> Int {
  labor_cents(@hours, if @is_paint() { rates.paint } else { rates.body })
}

// The Work, Rate and Parts of a change, if there are rates.
fn split(was: Row, now: Row, before: Plan, after: Plan) -> List<Int> {
  (some(earlier), some(later)) = (before.rates, after.rates) else return []
  [
    now.labor(earlier) - was.labor(earlier),
    now.labor(later) - now.labor(earlier),
    (now.cents - now.labor(later)) - (was.cents - was.labor(earlier)),
  ]
}

fn cells(amounts_in_cents: [Int]) -> Text { amounts_in_cents.map(n => signed(n)).join(" ") }

fn Plan.headings(self) -> Str {
  if @rates is none { "Hours Price" } else { "Hours Price Work Rate Parts" }
}

// Returns the table's lines, and the sums of any Work, Rate and Parts.
fn expected_changes(earlier: Plan, later: Plan) -> (List<Text>, List<Int>) {
  (before, after) = (earlier.rows(), later.rows())
  missing = Row { place: "", action: "", hours: 0, cents: 0 }
  var lines = List<Text>(), sums = split(missing, missing, earlier, later)
  for subject in Set.of((before + after).map(row => (row.place, row.action))).keys().sorted() {
    gone = without(before, after).filter(row => (row.place, row.action) == subject)
    come = without(after, before).filter(row => (row.place, row.action) == subject)
    what = "{subject.0} {subject.1}"
    for at in 0..max(gone.size, come.size) {
      (was, now) = (gone.get(at) else missing, come.get(at) else missing)
      columns = split(was, now, earlier, later)
      for i, cents in columns { sums[i] += cents }
      effect = "{signed(now.hours - was.hours)} {signed(now.cents - was.cents)} {cells(columns)}"
      lines.push(
        if at >= come.size {
          "removed {what} {effect}"
        } else if at >= gone.size {
          "added {what} {effect}"
        } else {
          "changed {what} {effect}"
            + "was {decimal(was.hours)} hours {decimal(was.cents)}; now {decimal(now.hours)} hours {decimal(now.cents)}"
        }
      )
    }
  }

  if lines.is_empty() { return (["No lines changed."], sums) }
  lines.insert(0, "Change Panel Operation {later.headings()}")
  (lines, sums)
}

fn expected_rate_notes(before: Plan, after: Plan) -> List<Text> {
  (some(was), some(now)) = (before.rates, after.rates) else return []
  [("body", was.body, now.body), ("paint", was.paint, now.paint)]
    .filter(rate => rate.1 != rate.2)
    .map(rate => "The {rate.0} rate is now {decimal(rate.2)}, and was {decimal(rate.1)}.")
}

fn expected_breakdown(plan: Plan, at: Int) -> List<Text> {
  rates = plan.rates else return []
  var lines: List<Text> = ["In {title(at)} Hours Rate Price"]
  for (kind, rate) in [("Body", rates.body), ("Paint", rates.paint)] {
    rows = plan.rows().filter(row => row.is_paint() == (kind == "Paint"))
    (hours, cents) = (rows.sum(row => row.hours), rows.sum(row => row.labor(rates)))
    lines.push("{kind} labor {decimal(hours)} {decimal(rate)} {decimal(cents)}")
  }

  lines + ["Parts {decimal(plan.rows().sum(row => row.cents - row.labor(rates)))}"]
}

// What a note adds about an overlap that was declared with other hours before it was dropped.
fn expected_reminder(earlier: [Plan], pair: Neighbors, now: Tenths) -> Text {
  at = earlier.find_last_where(plan => plan.overlaps.has(pair)) else return ""
  was = earlier[at].overlaps[pair].tenths
  if was == now { "" } else { ", and was 0.{was}0 in {title(at)}" }
}

fn expected_note(earlier: [Plan], after: Plan, pair: Neighbors) -> Text? {
  before = earlier[earlier.size - 1]
  news: Text = match (before.overlaps.get(pair)?.tenths, after.overlaps.get(pair)?.tenths) {
    (none, some(now)) => "is now declared, at 0.{now}0 hours{expected_reminder(earlier, pair, now)}"
    (some(was), some(now)) if was != now => "is now 0.{now}0 hours, and was 0.{was}0"
    (some(_), none) if after.paints_both(pair) =>
      "is no longer declared, THOUGH BOTH PANELS ARE PAINTED"
    (some(_), none) => "is no longer declared"
    else => return none
  }

  "The overlap {place(pair)} {news}."
}

// What the list at the end of the report says about a pair.
fn expected_row(all: [Plan], pair: Neighbors) -> Text? {
  last = all[all.size - 1]
  at = try all.find_last_where(plan => plan.overlaps.has(pair))
  unpainted = [pair.first, pair.second].filter(part => not last.paint.has(part))
  reason = match (last.overlaps.has(pair), last.paints_both(pair)) {
    (true, false) => "no paint line for {unpainted.map(part => part.spelling).join(" or ")}"
    (false, true) => "BOTH PANELS ARE PAINTED, but it was last declared in {title(at)}"
    else => return none
  }

  "{place(pair)}, 0.{all[at].overlaps[pair].tenths}0 hours: {reason}."
}

fn expected_report(all: [Plan]) -> Text {
  var lines: List<Text> = ["Estimate A"]
  for at in 1..all.size {
    (before, after) = (all[at - 1], all[at])
    net = minus(after.total(), before.total())
    lines.push("From {title(at - 1)} to {title(at)}")
    (table_lines, sums) = expected_changes(before, after)
    lines.append(table_lines + expected_rate_notes(before, after))
    lines.append(Neighbors.all.filter_map(pair => expected_note(all[..at], after, pair)))
    lines.push(after.headings())
    lines.push("Total of {title(at - 1)} {decimal(before.total().0)} {decimal(before.total().1)}")
    lines.push("Net change {signed(net.0)} {signed(net.1)} {cells(sums)}")
    lines.push("Total of {title(at)} {decimal(after.total().0)} {decimal(after.total().1)}")
  }

  first = all[0].total()
  overall = minus(all[all.size - 1].total(), first)
  if all.size == 1 {
    lines.push("Accepted the original: {decimal(first.0)} hours, {decimal(first.1)}")
  } else if all.size > 2 {
    lines.push(
      "Overall, from the original to {title(all.size - 1)}: {signed(overall.0)} hours, {signed(overall.1)}"
    )
  }

  lines.append(expected_breakdown(all[all.size - 1], all.size - 1))
  rows = Neighbors.all.filter_map(pair => expected_row(all, pair))
  if not rows.is_empty() {
    lines.push("Overlaps not deducted in {title(all.size - 1)}:")
  }

  (lines + rows).join("\n")
}

fn check_report(history: [Edits], seed: u32) { check_plans(plans(history), seed) }

fn check_plans(all: [Plan], seed: u32) {
  text = printed(all, seed)
  expect bare(text.lines()) == bare(expected_report(all).lines())

  // Apart from the model's idea of a change, each table's rows add up to the difference in totals.
  sections = text.split_text("\nFrom ").list()
  expect sections.size == all.size
  for at in 1..all.size {
    rows = amounts(sections[at], ["added", "removed", "changed"])
    expect (rows.sum(row => row.0), rows.sum(row => row.1))
      == minus(all[at].total(), all[at - 1].total())
  }
}

test "the report on any history is the model's, and adds up" (history: History, seed: u32) {
  check_report(history, seed)
}

test "with rates, the report on any history is the model's" (
  history: History,
  news: List<NewRates>,
  seed: u32,
) {
  check_plans(with_rates(plans(history), news), seed)
}

// The harm, from the printed numbers alone: a cent is lost or made up between the columns.
test "work, rate and parts add up to each price, and the breakdown to the total" (
  history: History,
  news: List<NewRates>,
  seed: u32,
) {
  all = with_rates(plans(history), news)
  text = printed(all, seed)
  for row in numbers(text, ["added", "removed", "changed", "Net"]) {
    expect row is [_, price, work, rate, parts] and work + rate + parts == price
  }

  expect numbers(text, ["Body", "Paint", "Parts"]) is [body, paint, parts]
    and (body[0] + paint[0], body[2] + paint[2] + parts[0]) == all[all.size - 1].total()
}

test "every three edits in a row to one deduction" {
  edits: List<Edit> = [
    :drop_paint(:left_fender),
    :paint(:left_fender, 13_640),
    :drop_overlap(:hood_fender),
    :declare(:hood_fender, Overlap { tenths: 3, is_turned: true }),
    :reprice_deduction(:hood_fender, 1241),
    :turn_around(:hood_fender),
  ]

  for n in 0..216 {
    check_report([[edits[n % 6]], [edits[n / 6 % 6]], [edits[n / 36]]], u32(n))
  }
}

test "no other work on a panel is taken for painting it" {
  (part, action) = (each(Part.hood, Part.left_fender), each(Action.all))
  instead: List<Edit> = [:drop_paint(part), :add_job(Job { part, action, tenths: 1, cents: 620 })]
  check_report([instead], 0)
  check_report([instead + [:drop_overlap(:hood_fender)]], 0)
}

test "turning a deduction around is never a change" (edits: Edits, pair: Neighbors, seed: u32) {
  text = printed(plans([edits, [:turn_around(pair)]])[1..], seed)
  expect text.contains("\nNo lines changed.\n") and not text.contains("The overlap")
}

// The harm, without the model's idea of the list. Any of the revisions may be left out.
test "once any revision declares an overlap, painting both panels is deducted or warned of" (
  history: History,
  left_out: u8,
  seed: u32,
) {
  all = plans(history)
  given = List
    .filled_by(all.size, at => Int(at))
    .filter(at => at == all.size - 1 or (left_out >> at) % 2 == 0)
    .map(at => all[at])
  last = given[given.size - 1]
  list = bare((printed(given, seed).cut_text("Overlaps not deducted").1 else "").lines())
  for pair in Neighbors.all {
    if not last.paints_both(pair) or not given.any(plan => plan.overlaps.has(pair)) { continue }
    deductions = last.rows().count(row => row.place == place(pair))
    warnings = list.count(row => row.starts_with(place(pair)) and row.contains("BOTHPANELS"))
    expect deductions + warnings == 1
  }
}

// The harm, without the model's wording: an overlap's hours change, and I'm not shown both figures.
fn check_both_figures(all: [Plan], seed: u32) {
  sections = printed(all, seed).split_text("\nFrom ").list()
  for pair in Neighbors.all {
    var known: Tenths? = none
    for at, plan in all {
      now = plan.overlaps.get(pair)?.tenths else continue
      if known is some(was) and was != now {
        notes = bare(sections[at].lines()).filter(row => row.starts_with("Theoverlap{place(pair)}"))
        expect notes is [note] and note.contains("0.{now}0") and note.contains("was0.{was}0")
      }

      known = now
    }
  }
}

test "whenever an overlap's hours change, a note gives both figures" (history: History, seed: u32) {
  check_both_figures(plans(history), seed)
}

test "every way to keep, drop and resize an overlap over five supplements" {
  choices: List<Edits> = [
    [:drop_overlap(:hood_fender)],
    [:declare(:hood_fender, Overlap { tenths: 1 })],
    [:declare(:hood_fender, Overlap { tenths: 2, is_turned: true })],
  ]

  for n in 0..243 {
    all = plans(List.filled_by(5, at => choices[n / 3.pow(at) % 3]))
    for given in [all[..], all[1..]] {
      check_both_figures(given, u32(n))
      check_plans(given, u32(n))
    }
  }
}
