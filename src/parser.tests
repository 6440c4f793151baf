import ./estimates { Amount }

const header = "estimate A\nsupplement 1\n"

fn messages(text: Str) -> List<Text> {
  _ = parse(text) catch malformed {
    return malformed.problems.map(problem => problem.describe("f"))
  }

  []
}

test "a whole estimate is read, with any line ending" {
  lines = [
    "\u{feff}# Front end",
    "estimate CLM-1",
    "supplement 2",
    "",
    "overlap hood + roof | 0.4",
    "1 | hood | paint | 2.8 | 173.60",
    "2 | roof | paint | 3 | 186",
    "3 | roof + hood | deduct | -0.4 | -24.80",
  ]

  estimate = parse(lines.join(each("\n", "\r\n")))
  expect (estimate.name, estimate.supplement) == ("CLM-1", 2)
  expect estimate.overlaps.map(
    (pair, overlap) => "{estimate.spellings.of_pair(pair)} {overlap.hours}"
  ) == ["hood + roof 0.40"]
  expect estimate.lines.map(line => line.source.line_number) == [6, 7, 8]
  expect estimate.total() == Amount { hours: 5.4, price: 334.80 }
}

expect parse(header).total() == Amount {}

expect messages("") == [
  "f: expected exactly one line of the form: estimate NAME",
  "f: expected exactly one line of the form: supplement NUMBER",
]

expect messages("{header}supplement 2") == [
  "f: expected exactly one line of the form: supplement NUMBER\n  f:2: supplement 1\n  f:3: supplement 2",
]

test "every bad line is reported" {
  expect messages("{header}1 | hood\n2 | hood | paint | 1 | 1\n3 | hood | paint | x | 1") == [
    "f: expected: NUMBER | PANEL | OPERATION | HOURS | PRICE\n  f:3: 1 | hood",
    "f: expected hours such as 2.5, with at most two decimal places\n  f:5: 3 | hood | paint | x | 1",
  ]
}

test "an overlap may be declared both ways around, if the hours agree" {
  expect parse("{header}overlap a + b | 0.4\noverlap b + a | 0.40").overlaps.size == 1
  expect messages("{header}overlap a + b | 0.4\noverlap b + a | 0.5") == [
    "f: the overlap a + b is declared with different hours\n  f:3: overlap a + b | 0.4\n  f:4: overlap b + a | 0.5",
  ]
}

test "amounts that could overflow are refused" {
  largest = "{header}1 | a | repair | 10000000000000000 | -10000000000000000\n"
  expect messages(largest).is_empty()
  expect messages(
    "{largest}2 | a | repair | {each("0.01 | 0", "0 | 0.01", "0 | -92233720368547758.07")}"
  ) == ["f: the hours or prices are too large to add up"]
}

test "a conflict names its panels with their spaces" {
  expect messages("{header}overlap left fender + b | 0.4\noverlap b + leftfender | 0.5")[0]
    .starts_with("f: the overlap b + left fender is declared with different hours\n")
}
