import ./helpers { estimate_text }
import ./parser

// Returns each problem's message and the lines that it cites. `lines` start at line 4.
fn verdict(lines: [Str]) -> List<Text> {
  estimate = parser.parse(estimate_text(1, ["overlap roof + hood | 0.4"] + lines))
  _ = accept(estimate) catch rejected {
    return rejected.problems.map(problem => {
      "{problem.message} {problem.sources.map(source => source.line_number).sorted()}"
    })
  }

  []
}

const hood = "1 | hood | paint | 2.8 | 173.60"
const roof = "2 | Roof | paint | 3.0 | 186.00"
const deduction = "3 | hood + roof | deduct | -0.4 | -24.80"
const reversed = "4 | roof + hood | deduct | -0.4 | -24.80"

expect verdict([hood, roof, each(deduction, reversed)]).is_empty()
expect verdict([reversed, roof, hood]).is_empty()
expect verdict([]).is_empty()
expect verdict([hood, hood, "2 | roof | {each("repair", "blend")} | 1 | 62"]).is_empty()

expect verdict([hood, "9 | door | paint | 1 | 62", roof])
  == ["shared paint labor on hood + roof is billed twice: 0.40 hours must be deducted [3, 4, 6]"]

expect verdict([hood, roof, deduction, each(deduction, reversed)])
  == ["the overlap hood + roof is deducted more than once [3, 4, 5, 6, 7]"]

expect verdict([hood, roof, each(hood, roof), deduction]) == [
  "shared paint labor on hood + roof is billed twice: a panel has more than one paint line [3, 4, 5, 6, 7]",
]

expect verdict([hood, roof, "3 | hood + roof | deduct | {each("0", "-0.39", "-0.41")} | -24.80"])
  == ["the deduction for hood + roof must be exactly 0.40 hours [3, 4, 5, 6]"]

expect verdict([each(hood, roof), deduction])
  == ["the overlap hood + roof is deducted, but its panels aren't both painted [3, 4, 5]"]

expect verdict([hood, "2 | door | paint | 1 | 62", "3 | hood + door | deduct | -0.4 | -24.80"])
  == ["the overlap door + hood is deducted, but isn't declared [6]"]

expect verdict(["3 | Left-Fender + hood | deduct | -0.4 | -24.80"])
  == ["the overlap hood + left fender is deducted, but isn't declared [4]"]

test "a deduction takes something off the price, unless a panel is painted at no charge" {
  empty = "3 | hood + roof | deduct | -0.4 | 0"
  expect verdict([hood, roof, empty]) == [
    "shared paint labor on hood + roof is billed twice: the deduction takes nothing off the price [3, 4, 5, 6]",
  ]

  expect verdict([hood, "2 | roof | paint | 3.0 | 0", empty]).is_empty()
}

expect verdict([hood, roof, "3 | hood + roof | deduct | -0.4 | -0.01"]).is_empty()

test "an overlap may be larger than its panels' paint work" {
  lines = ["overlap hood + door | 40", hood, "2 | door | paint | 1 | 62"]
  expect verdict(lines + ["3 | hood + door | deduct | -40 | -2480"]).is_empty()
}

test "a panel with two neighbors needs a deduction for each" {
  lines = ["overlap hood + door | 0.2", hood, roof, "5 | door | paint | 1 | 62", deduction]
  expect verdict(lines)
    == ["shared paint labor on door + hood is billed twice: 0.20 hours must be deducted [4, 5, 7]"]

  expect verdict(lines + ["6 | door + hood | deduct | -0.2 | -12.40"]).is_empty()
}

test "leaving a space out of a name doesn't dodge the deduction" {
  lines = ["overlap hood + left fender | 0.3", hood, "2 | leftfender | paint | 2.2 | 136.40"]
  expect verdict(lines) == [
    "shared paint labor on hood + left fender is billed twice: 0.30 hours must be deducted [4, 5, 6]",
  ]

  expect verdict(lines + ["3 | LeftFender + hood | deduct | -0.3 | -18.60"]).is_empty()
}

test "a name that only looks the same as the declared one doesn't dodge the deduction" {
  (declared, painted) = each(
    ("driver's door", "driver\u{2019}s door"),
    ("left 1/4 panel", "left \u{bc} panel"),
    ("left-fender", "left\u{2212}fender"),
    ("trunk", "trunk\u{2800}"),
  )

  lines: List<Text> = ["overlap hood + {declared} | 0.3", hood, "2 | {painted} | paint | 2 | 124"]
  expect verdict(lines.map(line => line[..])) is [message]
    and message.ends_with("is billed twice: 0.30 hours must be deducted [4, 5, 6]")
}

// The rates are lines 4 and 5, so `lines` start at line 6.
fn rated_verdict(lines: [Str]) -> List<Text> {
  verdict(["rate body | 40", "rate paint | 62"] + lines)
}

fn too_little(least: Str) -> List<Text> {
  [
    "shared paint labor on hood + roof is billed twice: the deduction must take at least {least} off the price [3, 5, 6, 7, 8]",
  ]
}

test "with rates, a deduction takes off at least its labor" {
  expect rated_verdict([hood, roof, "3 | hood + roof | deduct | -0.4 | {each("-24.80", "-999")}"])
    .is_empty()
  expect rated_verdict([
    hood,
    roof,
    "3 | hood + roof | deduct | -0.4 | {each("-24.79", "-0.01", "0")}",
  ]) == too_little("24.80")
}

test "the cheaper paint line's price is enough, if it's less than the labor" {
  (a, b) = each(("hood", "roof"), ("roof", "hood"))
  paint = ["1 | {a} | paint | 2 | 10", "2 | {b} | paint | 1 | {each("10", "20", "186")}"]
  expect rated_verdict([paint[0], paint[1], "3 | hood + roof | deduct | -0.4 | -10"]).is_empty()
  expect rated_verdict([paint[0], paint[1], "3 | hood + roof | deduct | -0.4 | -9.99"])
    == too_little("10.00")
}

test "with rates too, nothing need come off if a panel is painted at no charge or as a credit" {
  free = "2 | roof | paint | 3 | {each("0", "-5")}"
  expect rated_verdict([hood, free, "3 | hood + roof | deduct | -0.4 | 0"]).is_empty()
}

test "an overlap's other faults come first, and don't cite the rate" {
  expect rated_verdict([hood, roof, "3 | hood + roof | deduct | -0.3 | -0.01"])
    == ["the deduction for hood + roof must be exactly 0.40 hours [3, 6, 7, 8]"]
}

test "with rates, an overlap may be declared with more hours than could be priced" {
  lines = ["overlap hood + door | 92233720368547758.07", hood, "2 | door | paint | 1 | 62"]
  expect rated_verdict(lines + ["3 | hood + door | deduct | -1 | -62"])
    == ["the deduction for door + hood must be exactly 92233720368547758.07 hours [6, 7, 8, 9]"]
}
