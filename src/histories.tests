// A shop edits an estimate from one supplement to the next, always within the overlap rules. The
// files go in as text, in any order, and the whole report is compared with a plain model's.
import random
import ./helpers { Neighbors, Part, amounts, decimal, shuffled }
import ./report
import ./revisions { File }

type Tenths = Int where 1 <= it <= 3
type Cents = Int where -200_000 <= it <= 200_000
type Credit = Int where 1 <= it <= 200_000

// What a line bills. `place` has no spaces, and amounts are in hundredths.
data Row { place: Text, action: Text, hours: Int, cents: Int }

// Any work but painting, which must never count as painting.
type Action = repair | replace | blend | refit | align | inspect | sublet | supply

data Job { part: Part, action: Action, tenths: Tenths, cents: Cents }
data Overlap { tenths: Tenths = 2, credit: Credit = 1240, is_turned: Bool = false }

// A deduction comes and goes with its overlap and its panels' paint.
data Plan { jobs: List<Job>, paint: Map<Part, Cents>, overlaps: Map<Neighbors, Overlap> }

type Edit =
  | add_job(Job)
  | drop_job(Part)
  | paint(Part, Cents)
  | drop_paint(Part)
  | declare(Neighbors, Overlap)
  | drop_overlap(Neighbors)
  | reprice_deduction(Neighbors, Credit)
  | turn_around(Neighbors)

type Edits = List<Edit> where it.size <= 6
type History = List<Edits> where it.size <= 5

fn Plan.apply(edit self, step: Edit) {
  match step {
    :add_job(job) => @jobs.push(job)
    :drop_job(part) => if @jobs.find_where(job => job.part == part) is some(at) {
      _ = @jobs.remove(at)
    }
    :paint(part, cents) => @paint[part] = cents
    :drop_paint(part) => _ = @paint.swap_remove(part)
    :declare(pair, overlap) => @overlaps[pair] = overlap
    :drop_overlap(pair) => _ = @overlaps.swap_remove(pair)
    :reprice_deduction(pair, credit) => if edit @overlaps.get(pair) is some(overlap) {
      overlap.credit = credit
    }
    :turn_around(pair) => if edit @overlaps.get(pair) is some(overlap) {
      overlap.is_turned = not overlap.is_turned
    }
  }
}

// The original has two deductions, so that most edits touch one.
fn plans(history: [Edits]) -> List<Plan> {
  var plan = Plan {
    jobs: Part.all.map(part => Job { part, action: :repair, tenths: 1, cents: 620 }),
    paint: Map.of(Part.all, part => (part, Cents(12_400))),
    overlaps: Map.of_pairs([(Neighbors.door_hood, Overlap {}), (:hood_fender, Overlap {})]),
  }

  var all: List<Plan> = [plan]
  for edits in history {
    for step in edits { plan.apply(step) }
    all.push(plan)
  }

  all
}

fn Plan.paints_both(self, pair: Neighbors) -> Bool {
  @paint.has(pair.first) and @paint.has(pair.second)
}

// The numbers have gaps, and sort differently as text.
fn number(at: Int) -> Int { at * at + at }

// The spellings, the line numbers and the order of the lines all depend on the seed.
fn Plan.file(self, supplement: Int, seed: u32) -> File {
  var rng = random.new(seed), work = List<Text>()
  var lines: List<Text> = [
    "estimate A",
    "supplement {supplement}",
    "",
    "# 1 | hood | paint | 1 | 1",
  ]
  for job in @jobs {
    work.push("{job.part.typed(edit rng)} | {job.action} | 0.{job.tenths} | {decimal(job.cents)}")
  }

  for part, cents in @paint {
    work.push("{part.typed(edit rng)} | paint | 2 | {decimal(cents)}")
  }

  for pair, overlap in @overlaps {
    lines.push("overlap {pair.typed(rng.below(2) == 0, edit rng)} | 0.{overlap.tenths}")
    if not @paints_both(pair) { continue }
    place = pair.typed(overlap.is_turned, edit rng)
    work.push("{place} | deduct | -0.{overlap.tenths} | {decimal(-overlap.credit)}")
  }

  for line in work { lines.push("{rng.below(20)} | {line}") }
  File { name: "f{supplement}", text: shuffled(lines, seed).join("\n") }
}

fn printed(all: [Plan], seed: u32) -> Text {
  files = List.filled_by(all.size, at => all[at].file(number(at), seed +% u32(at)))
  report.render(revisions.review(shuffled(files, seed)))
}

// Leaves out the spaces, commas and blank lines, whose layout report.tests checks.
fn bare(lines: [Str]) -> List<Text> {
  lines.map(line => line.replace(" ", "").replace(",", "")).filter(line => not line.is_empty())
}

fn place(pair: Neighbors) -> Text {
  "{pair.first.spelling}+{pair.second.spelling}".replace(" ", "")
}

fn Plan.rows(self) -> List<Row> {
  var rows = List<Row>()
  for job in @jobs {
    rows.push(Row {
      place: job.part.spelling.replace(" ", ""),
      action: job.action.name,
      hours: job.tenths * 10,
      cents: job.cents,
    })
  }

  for part, cents in @paint {
    rows.push(Row { place: part.spelling.replace(" ", ""), action: "paint", hours: 200, cents })
  }

  for pair, overlap in @overlaps {
    if not @paints_both(pair) { continue }
    rows.push(Row {
      place: place(pair),
      action: "deduct",
      hours: overlap.tenths * -10,
      cents: -overlap.credit,
    })
  }

  rows.sorted_by(row => (row.hours, row.cents))
}

fn Plan.total(self) -> (Int, Int) {
  (@rows().sum(row => row.hours), @rows().sum(row => row.cents))
}

fn minus(a: (Int, Int), b: (Int, Int)) -> (Int, Int) { (a.0 - b.0, a.1 - b.1) }
fn signed(n: Int) -> Text { "{if n > 0 { "+" } else { "" }}{decimal(n)}" }

fn title(at: Int) -> Text {
  if at == 0 { "the original" } else { "supplement {number(at)}" }
}

fn without(rows: [Row], others: [Row]) -> List<Row> {
  var left = copy rows
  for other in others {
    if left.find(other) is some(at) { _ = left.remove(at) }
  }

  left
}

fn expected_changes(before: [Row], after: [Row]) -> List<Text> {
  var lines = List<Text>()
  for subject in Set.of((before + after).map(row => (row.place, row.action))).keys().sorted() {
    gone = without(before, after).filter(row => (row.place, row.action) == subject)
    come = without(after, before).filter(row => (row.place, row.action) == subject)
    what = "{subject.0} {subject.1}"
    for at in 0..max(gone.size, come.size) {
      lines.push(
        if at >= come.size {
          "removed {what} {signed(-gone[at].hours)} {signed(-gone[at].cents)}"
        } else if at >= gone.size {
          "added {what} {signed(come[at].hours)} {signed(come[at].cents)}"
        } else {
          (was, now) = (gone[at], come[at])
          "changed {what} {signed(now.hours - was.hours)} {signed(now.cents - was.cents)}"
            + "was {decimal(was.hours)} hours {decimal(was.cents)}; now {decimal(now.hours)} hours {decimal(now.cents)}"
        }
      )
    }
  }

  if lines.is_empty() { return ["No lines changed."] }
  lines.insert(0, "Change Panel Operation Hours Price")
  lines
}

fn expected_note(before: Plan, after: Plan, pair: Neighbors) -> Text? {
  news: Text = match (before.overlaps.get(pair)?.tenths, after.overlaps.get(pair)?.tenths) {
    (none, some(now)) => "is now declared, at 0.{now}0 hours"
    (some(was), some(now)) if was != now => "is now 0.{now}0 hours, and was 0.{was}0"
    (some(_), none) if after.paints_both(pair) =>
      "is no longer declared, THOUGH BOTH PANELS ARE PAINTED"
    (some(_), none) => "is no longer declared"
    else => return none
  }

  "The overlap {place(pair)} {news}."
}

// What the list at the end of the report says about a pair.
fn expected_row(all: [Plan], pair: Neighbors) -> Text? {
  last = all[all.size - 1]
  at = try all.find_last_where(plan => plan.overlaps.has(pair))
  unpainted = [pair.first, pair.second].filter(part => not last.paint.has(part))
  reason = match (last.overlaps.has(pair), last.paints_both(pair)) {
    (true, false) => "no paint line for {unpainted.map(part => part.spelling).join(" or ")}"
    (false, true) => "BOTH PANELS ARE PAINTED, but it was last declared in {title(at)}"
    else => return none
  }

  "{place(pair)}, 0.{all[at].overlaps[pair].tenths}0 hours: {reason}."
}

fn expected_report(all: [Plan]) -> Text {
  var lines: List<Text> = ["Estimate A"]
  for at in 1..all.size {
    (before, after) = (all[at - 1], all[at])
    net = minus(after.total(), before.total())
    lines.push("From {title(at - 1)} to {title(at)}")
    lines.append(expected_changes(before.rows(), after.rows()))
    lines.append(Neighbors.all.filter_map(pair => expected_note(before, after, pair)))
    lines.push("Hours Price")
    lines.push("Total of {title(at - 1)} {decimal(before.total().0)} {decimal(before.total().1)}")
    lines.push("Net change {signed(net.0)} {signed(net.1)}")
    lines.push("Total of {title(at)} {decimal(after.total().0)} {decimal(after.total().1)}")
  }

  first = all[0].total()
  overall = minus(all[all.size - 1].total(), first)
  if all.size == 1 {
    lines.push("Accepted the original: {decimal(first.0)} hours, {decimal(first.1)}")
  } else if all.size > 2 {
    lines.push(
      "Overall, from the original to {title(all.size - 1)}: {signed(overall.0)} hours, {signed(overall.1)}"
    )
  }

  rows = Neighbors.all.filter_map(pair => expected_row(all, pair))
  if not rows.is_empty() {
    lines.push("Overlaps not deducted in {title(all.size - 1)}:")
  }

  (lines + rows).join("\n")
}

fn check_report(history: [Edits], seed: u32) {
  all = plans(history)
  text = printed(all, seed)
  expect bare(text.lines()) == bare(expected_report(all).lines())

  // Apart from the model's idea of a change, each table's rows add up to the difference in totals.
  sections = text.split_text("\nFrom ").list()
  expect sections.size == all.size
  for at in 1..all.size {
    rows = amounts(sections[at], ["added", "removed", "changed"])
    expect (rows.sum(row => row.0), rows.sum(row => row.1))
      == minus(all[at].total(), all[at - 1].total())
  }
}

test "the report on any history is the model's, and adds up" (history: History, seed: u32) {
  check_report(history, seed)
}

test "every three edits in a row to one deduction" {
  edits: List<Edit> = [
    :drop_paint(:left_fender),
    :paint(:left_fender, 13_640),
    :drop_overlap(:hood_fender),
    :declare(:hood_fender, Overlap { tenths: 3, is_turned: true }),
    :reprice_deduction(:hood_fender, 1241),
    :turn_around(:hood_fender),
  ]

  for n in 0..216 {
    check_report([[edits[n % 6]], [edits[n / 6 % 6]], [edits[n / 36]]], u32(n))
  }
}

test "no other work on a panel is taken for painting it" {
  (part, action) = (each(Part.hood, Part.left_fender), each(Action.all))
  instead: List<Edit> = [:drop_paint(part), :add_job(Job { part, action, tenths: 1, cents: 620 })]
  check_report([instead], 0)
  check_report([instead + [:drop_overlap(:hood_fender)]], 0)
}

test "turning a deduction around is never a change" (edits: Edits, pair: Neighbors, seed: u32) {
  text = printed(plans([edits, [:turn_around(pair)]])[1..], seed)
  expect text.contains("\nNo lines changed.\n") and not text.contains("The overlap")
}

// The harm, without the model's idea of the list. Any of the revisions may be left out.
test "once any revision declares an overlap, painting both panels is deducted or warned of" (
  history: History,
  left_out: u8,
  seed: u32,
) {
  all = plans(history)
  given = List
    .filled_by(all.size, at => Int(at))
    .filter(at => at == all.size - 1 or (left_out >> at) % 2 == 0)
    .map(at => all[at])
  last = given[given.size - 1]
  list = bare((printed(given, seed).cut_text("Overlaps not deducted").1 else "").lines())
  for pair in Neighbors.all {
    if not last.paints_both(pair) or not given.any(plan => plan.overlaps.has(pair)) { continue }
    deductions = last.rows().count(row => row.place == place(pair))
    warnings = list.count(row => row.starts_with(place(pair)) and row.contains("BOTHPANELS"))
    expect deductions + warnings == 1
  }
}
