// Several files with several overlaps, any of which may be at fault. What's said about them is
// compared with a plain model's messages, down to each cited line.
import random
import ../helpers { Neighbors, Part, decimal, labor_cents, shuffled }
import ../revisions { File }

table Price | cents: Int {
  charged   | 6200
  cheap     | 411
  free      | 0
  credited  | -500
}

type Line =
  | header(Text)
  | paint_rate
  | paint(Part, Price)
  | blend(Part)
  | overlap(Neighbors)
  | deduction(Neighbors, hundredths: Int, cents: Int)
  | nonsense

// Each overlap has its own hours, so that one's deduction won't do for another.
fn hours(pair: Neighbors) -> Int { 10 * (Int(pair) + 1) }

// At this rate, the overlaps are worth 2.055, 4.11 and 6.165.
const paint_rate_cents = 2055

fn Line.typed(self, edit rng: random.Rng) -> Text {
  number = rng.below(20)
  is_turned = rng.below(2) == 0
  match self {
    :header(text) => text
    :paint_rate => "rate paint | {decimal(paint_rate_cents)}"
    :paint(part, price) => "{number} | {part.typed(edit rng)} | paint | 2 | {decimal(price.cents)}"
    :blend(part) => "{number} | {part.typed(edit rng)} | blend | 1 | 62"
    :overlap(pair) => "overlap {pair.typed(is_turned, edit rng)} | {decimal(hours(pair))}"
    :deduction(pair, hundredths, cents) => "{number} | {pair.typed(is_turned, edit rng)} | deduct | {decimal(hundredths)} | {decimal(cents)}"
    :nonsense => "hello"
  }
}

// The ways to alter an estimate that follows the rules. Some are harmless, and some cancel out.
type Slip =
  | paint_again(Part, Price)
  | unpaint(Part)
  | reprice_paint(Part, Price)
  | declare_again(Neighbors)
  | undeclare(Neighbors)
  | deduct_again(Neighbors)
  | undeduct(Neighbors)
  | wrong_hours(Neighbors, is_too_many: Bool)
  | no_credit(Neighbors)
  | small_credit(Neighbors, cents_short: Shortfall)

type Shortfall = Int where 0 <= it <= 205

type Slips = List<Slip> where it.size <= 4
type Drafts = List<Slips> where 1 <= it.size <= 4

fn Line.paints(self, part: Part) -> Bool { self is :paint(painted, _) and painted == part }
fn Line.deducts(self, pair: Neighbors) -> Bool { self is :deduction(named, _, _) and named == pair }

fn swap_for(edit lines: List<Line>, is_replaced: fn(Line) -> Bool, take replacement: Line) {
  lines.retain(line => not is_replaced(line))
  lines.push(replacement)
}

fn draft(supplement: Int, slips: [Slip]) -> List<Line> {
  var lines: List<Line> = [:header("estimate A"), :header("supplement {supplement}"), :header("")]
  for part in Part.all { lines.append([:paint(part, :charged), :blend(part)]) }
  for pair in Neighbors.all {
    lines.append([:overlap(pair), :deduction(pair, -hours(pair), -620)])
  }

  for slip in slips {
    match slip {
      :paint_again(part, price) => lines.push(:paint(part, price))
      :unpaint(part) => lines.retain(line => not line.paints(part))
      :reprice_paint(part, price) =>
        swap_for(edit lines, line => line.paints(part), :paint(part, price))
      :declare_again(pair) => lines.push(:overlap(pair))
      :undeclare(pair) => lines.retain(line => line != :overlap(pair))
      :deduct_again(pair) => lines.push(:deduction(pair, -hours(pair), -620))
      :undeduct(pair) => lines.retain(line => not line.deducts(pair))
      :wrong_hours(pair, is_too_many) => {
        hundredths = -hours(pair) + if is_too_many { -1 } else { 1 }
        swap_for(edit lines, line => line.deducts(pair), :deduction(pair, hundredths, -620))
      }
      :no_credit(pair) =>
        swap_for(edit lines, line => line.deducts(pair), :deduction(pair, -hours(pair), 0))
      :small_credit(pair, cents_short) => {
        cents = cents_short - labor_cents(hours(pair), paint_rate_cents)
        swap_for(edit lines, line => line.deducts(pair), :deduction(pair, -hours(pair), cents))
      }
    }
  }

  lines
}

fn shown(pair: Neighbors) -> Text { "{pair.first.spelling} + {pair.second.spelling}" }

// What README.md's rules find wrong with a declared overlap.
fn fault(lines: [Line], pair: Neighbors) -> Text? {
  paints = lines.filter(line => line.paints(pair.first) or line.paints(pair.second))
  is_due = [pair.first, pair.second].all(part => paints.any(line => line.paints(part)))
  prices = paints.filter_map(line => if line is :paint(_, price) { price.cents } else { none })
  is_charged = prices.all(cents => cents > 0)
  least = (prices + [labor_cents(hours(pair), paint_rate_cents)]).sorted()[0]
  twice = "shared paint labor on {shown(pair)} is billed twice"
  match lines.filter(line => line.deducts(pair)) {
    [] if is_due => "{twice}: {decimal(hours(pair))} hours must be deducted"
    [] => none
    _ if not is_due => "the overlap {shown(pair)} is deducted, but its panels aren't both painted"
    [_, _, ..] => "the overlap {shown(pair)} is deducted more than once"
    _ if paints.size > 2 => "{twice}: a panel has more than one paint line"
    [:deduction(_, hundredths, _)] if hundredths != -hours(pair) =>
      "the deduction for {shown(pair)} must be exactly {decimal(hours(pair))} hours"
    [:deduction(_, _, cents)] if lines.has(:paint_rate) and -cents < least =>
      "{twice}: the deduction must take at least {decimal(least)} off the price"
    [:deduction(_, _, 0)] if is_charged => "{twice}: the deduction takes nothing off the price"
    else => none
  }
}

// Each message, with the positions of the lines that it cites.
fn problems(lines: [Line]) -> List<(Text, List<Int>)> {
  var found = List<(Text, List<Int>)>()
  for at, line in lines {
    if line is :nonsense {
      found.push(("expected estimate, supplement, rate, overlap or a numbered line", [at]))
    }
  }

  if not found.is_empty() { return found }
  for at, line in lines {
    if line is :overlap(pair) and lines.find(line) == at and fault(lines, pair) is some(message) {
      cited = List.filled_by(lines.size, i => Int(i)).filter(i => {
        i == at
          or lines[i].paints(pair.first)
          or lines[i].paints(pair.second)
          or lines[i].deducts(pair)
          or (lines[i] == :paint_rate and message.contains("at least"))
      })

      found.push(("rejected: {message}", cited))
    }
  }

  for at, line in lines {
    if line is :deduction(pair, _, _) and not lines.has(:overlap(pair)) {
      found.push(("rejected: the overlap {shown(pair)} is deducted, but isn't declared", [at]))
    }
  }

  found
}

// A file may never give the space in "left fender", so spaces aren't compared.
fn unspaced(messages: [Text]) -> List<Text> {
  messages.map(message => message.replace(" ", "").replace("\t", ""))
}

fn check_messages(drafts: [List<Line>], seed: u32) {
  var rng = random.new(seed), files = List<File>(), expected = List<Text>()
  for index, unshuffled in shuffled(drafts, seed) {
    lines = shuffled(unshuffled, seed +% u32(index))
    var typed = List<Text>()
    for line in lines { typed.push(line.typed(edit rng)) }
    name = "f{index}"
    files.push(File { name, text: typed.join("\n") })
    for (message, cited) in problems(lines) {
      expected.push(
        "{name}: {message}" + cited.map(at => "\n  {name}:{at + 1}: {typed[at]}").join("")
      )
    }
  }

  accepted = revisions.review(files) catch refusal {
    (:invalid(messages) | :rejected(messages)) = refusal
    expect unspaced(messages) == unspaced(expected) and not expected.is_empty()
    expect (refusal is :invalid(_)) == drafts.any(lines => lines.has(:nonsense))
    return
  }

  expect expected == []
  expect accepted.map(revision => revision.estimate.supplement)
    == List.filled_by(drafts.size, i => Int(i))
}

test "every fault of every file is cited, and nothing else" (drafts: Drafts, seed: u32) {
  check_messages(List.filled_by(drafts.size, at => draft(at, drafts[at])), seed)
}

const rates: List<Line> = [:header("rate body | 99"), :paint_rate]

test "with rates too, every fault of every file is cited" (drafts: Drafts, seed: u32) {
  check_messages(List.filled_by(drafts.size, at => draft(at, drafts[at]) + rates), seed)
}

test "a malformed file doesn't hide the faults of the others" (drafts: Drafts, seed: u32) {
  var all = List.filled_by(drafts.size, at => draft(at, drafts[at]))
  all[0].append([:nonsense, :nonsense])
  check_messages(all, seed)
}

fn every_slip() -> List<Slip> {
  var slips = List<Slip>()
  for part in Part.all {
    slips.append([
      :unpaint(part),
      :paint_again(part, :free),
      :reprice_paint(part, :cheap),
      :reprice_paint(part, :free),
      :reprice_paint(part, :credited),
    ])
  }

  for pair in Neighbors.all {
    slips.append([:declare_again(pair), :undeclare(pair), :deduct_again(pair), :undeduct(pair)])
    slips.append([:wrong_hours(pair, true), :wrong_hours(pair, false), :no_credit(pair)])
    slips.append([:small_credit(pair, 0), :small_credit(pair, 1)])
  }

  slips
}

test "every two slips among three overlaps, in one file or in two" {
  for i, a in every_slip() {
    for j, b in every_slip()[i..] {
      check_messages([draft(0, [a, b])], u32(i * 100 + j))
      check_messages([draft(0, [a]), draft(1, []), draft(2, [b])], u32(i * 100 + j))
    }
  }
}

test "every two slips among three overlaps, in a file with rates" {
  for i, a in every_slip() {
    for j, b in every_slip()[i..] { check_messages([draft(0, [a, b]) + rates], u32(i * 100 + j)) }
  }
}
