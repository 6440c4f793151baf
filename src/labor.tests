import ./estimates { Operation }
import ./helpers { estimate_text }
import ./parser

// The line is given without its number.
fn labor_at(body: Str, paint: Str, line: Str) -> Money {
  text = estimate_text(0, ["rate body | {body}", "rate paint | {paint}", "1 | {line}"])
  estimate = parser.parse(text)
  of(estimate.lines[0].entry, estimate.rates else panic("the file has rates"))
}

test "paint, blend and deduct lines use the paint rate, and all others the body rate" {
  operation = each(Operation.all)
  is_paint = ["paint", "blend"].has(operation.name)
  expect labor_at("62", "58.50", "a | {operation.name} | 2 | 0") == if is_paint { 117 } else { 124 }
  expect labor_at("62", "58.50", "a + b | deduct | -2 | 0") == -117
}

test "labor is rounded to the nearest cent, with halves away from zero" {
  (rate, cents) = each(("58.49", 1462), ("58.50", 1463), ("58.51", 1463), ("58.54", 1464))
  expect labor_at("1", rate, "a | paint | 0.25 | 0").units == cents
  expect labor_at("1", rate, "a + b | deduct | -0.25 | 0").units == -cents
}

expect labor_at("1", "1", "a | repair | 0.01 | 0") == 0.01
expect labor_at("9999.99", "1", "a | repair | 1000000 | 0") == 9_999_990_000
