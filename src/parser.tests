import ./estimates { Amount }

const header = "estimate A\nsupplement 1\n"

fn messages(text: Str) -> List<Text> {
  _ = parse(text) catch malformed {
    return malformed.problems.map(problem => problem.describe("f"))
  }

  []
}

test "a whole estimate is read, with any line ending" {
  lines = [
    "\u{feff}# Front end",
    "estimate CLM-1",
    "supplement 2",
    "",
    "overlap hood + roof | 0.4",
    "1 | hood | paint | 2.8 | 173.60",
    "2 | roof | paint | 3 | 186",
    "3 | roof + hood | deduct | -0.4 | -24.80",
  ]

  estimate = parse(lines.join(each("\n", "\r\n")))
  expect (estimate.name, estimate.supplement) == ("CLM-1", 2)
  expect estimate.overlaps.map(
    (pair, overlap) => "{estimate.spellings.of_pair(pair)} {overlap.hours}"
  ) == ["hood + roof 0.40"]
  expect estimate.lines.map(line => line.source.line_number) == [6, 7, 8]
  expect estimate.total() == Amount { hours: 5.4, price: 334.80 }
}

expect parse(header).total() == Amount {}

expect messages("") == [
  "f: expected exactly one line of the form: estimate NAME",
  "f: expected exactly one line of the form: supplement NUMBER",
]

expect messages("{header}supplement 2") == [
  "f: expected exactly one line of the form: supplement NUMBER\n  f:2: supplement 1\n  f:3: supplement 2",
]

test "every bad line is reported" {
  expect messages("{header}1 | hood\n2 | hood | paint | 1 | 1\n3 | hood | paint | x | 1") == [
    "f: expected: NUMBER | PANEL | OPERATION | HOURS | PRICE\n  f:3: 1 | hood",
    "f: expected hours such as 2.5, with at most two decimal places\n  f:5: 3 | hood | paint | x | 1",
  ]
}

test "an overlap may be declared both ways around, if the hours agree" {
  expect parse("{header}overlap a + b | 0.4\noverlap b + a | 0.40").overlaps.size == 1
  expect messages("{header}overlap a + b | 0.4\noverlap b + a | 0.5") == [
    "f: the overlap a + b is declared with different hours\n  f:3: overlap a + b | 0.4\n  f:4: overlap b + a | 0.5",
  ]
}

test "amounts that could overflow are refused" {
  largest = "{header}1 | a | repair | 10000000000000000 | -10000000000000000\n"
  expect messages(largest).is_empty()
  expect messages(
    "{largest}2 | a | repair | {each("0.01 | 0", "0 | 0.01", "0 | -92233720368547758.07")}"
  ) == ["f: the hours or prices are too large to add up"]
}

test "a conflict names its panels with their spaces" {
  expect messages("{header}overlap left fender + b | 0.4\noverlap b + leftfender | 0.5")[0]
    .starts_with("f: the overlap b + left fender is declared with different hours\n")
}

const rated = "{header}rate body | 62\nrate paint | 58.50\n"

expect parse(header).rates is none

test "rates may come anywhere, and keep their lines" {
  expect parse("rate paint | 58.5\n{header}1 | hood | paint | 1 | 1\nrate body | 62").rates
    == Rates {
      body: Rate { per_hour: 62, source: Source { line_number: 5, text: "rate body | 62" } },
      paint: Rate { per_hour: 58.50, source: Source { line_number: 1, text: "rate paint | 58.5" } },
    }
}

test "a missing rate is named" {
  (given, missing) = each(("body", "paint"), ("paint", "body"))
  expect messages("{header}rate {given} | 62")
    == ["f: expected exactly one line of the form: rate {missing} | PRICE"]
}

test "a rate may not be given twice, even if it's the same" {
  expect messages("{rated}rate body | 62") == [
    "f: expected exactly one line of the form: rate body | PRICE\n  f:3: rate body | 62\n  f:5: rate body | 62",
  ]

  expect messages("{header}rate paint | 1\nrate paint | 2") == [
    "f: expected exactly one line of the form: rate body | PRICE",
    "f: expected exactly one line of the form: rate paint | PRICE\n  f:3: rate paint | 1\n  f:4: rate paint | 2",
  ]
}

test "with rates, the lines' hours may add up to 1,000,000, ignoring signs" {
  most = "overlap a + b | 2000000\n1 | a | paint | 999999 | 0\n2 | a + b | deduct | -1 | 0\n"
  more = each("3 | a | repair | 0.01 | 0", "3 | a + b | deduct | -0.01 | 0")
  expect messages("{rated}{most}").is_empty()
  expect messages("{header}{most}{more}").is_empty()
  expect messages("{rated}{most}{more}")
    == ["f: with rates, the lines' hours may add up to at most 1,000,000, ignoring signs"]
}
