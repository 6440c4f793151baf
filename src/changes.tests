import ./helpers { estimate_text, numbered }
import ./panels { Spellings }
import ./parser

// Each line is given without its number, and gets a different one in each revision.
fn listed(before: [Str], after: [Str]) -> List<Text> {
  earlier = parser.parse(estimate_text(0, numbered(before)))
  later = parser.parse(estimate_text(1, numbered(after, first_number: 50)))
  between(earlier, later).map(change => {
    (kind, entry) = match change {
      :added(entry) => ("added", entry)
      :removed(entry) => ("removed", entry)
      :changed(_, entry) => ("changed", entry)
    }

    effect = change.effect()
    "{kind} {entry.subject.place(Spellings.new())} {entry.subject.action()} {effect.hours} {effect.price}"
  })
}

const hood = "hood | repair | 2 | 124"
const roof = "roof | paint | 3 | 186"
const clip = "clip | supply | 0 | 1.25"

expect listed([], []).is_empty()
expect listed([hood, clip, roof, clip], [clip, clip, roof, hood]).is_empty()
expect listed([hood], ["HOOD | Repair | 2.00 | 124.0"]).is_empty()
expect listed(["left fender | repair | 2 | 124"], ["LeftFender | repair | 2 | 124"]).is_empty()
expect listed(["16\" wheel | paint | 1 | 62"], ["16\u{201d} wheel | paint | 1 | 62"]).is_empty()
expect listed(["a + b | deduct | -1 | -62"], ["b + a | deduct | -1 | -62"]).is_empty()

expect listed([roof], [hood])
  == ["added hood repair 2.00 124.00", "removed roof paint -3.00 -186.00"]

expect listed([hood], ["hood | repair | 2 | 124.01"]) == ["changed hood repair 0.00 0.01"]
expect listed([hood], ["hood | repair | 1.5 | 124"]) == ["changed hood repair -0.50 0.00"]
expect listed([clip], [clip, clip]) == ["added clip supply 0.00 1.25"]
expect listed([], ["hood | inspect | 0 | 0"]) == ["added hood inspect 0.00 0.00"]

expect listed([hood], ["hood | replace | 1 | 500"])
  == ["removed hood repair -2.00 -124.00", "added hood replace 1.00 500.00"]

test "of two lines for the same work, only the one that changed is listed" {
  expect listed([hood, "hood | repair | 1 | 62"], ["hood | repair | 3 | 186", hood])
    == ["changed hood repair 2.00 124.00"]
}

test "lines that swap their prices are changes, though the totals are the same" {
  expect listed([hood, roof], ["hood | repair | 2 | 186", "roof | paint | 3 | 124"])
    == ["changed hood repair 0.00 62.00", "changed roof paint 0.00 -62.00"]
}

test "the largest amounts don't overflow" {
  expect listed(["a | supply | 0 | -10000000000000000"], ["a | supply | 0 | 10000000000000000"])
    == ["changed a supply 0.00 20000000000000000.00"]
}
