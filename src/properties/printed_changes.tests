// What has to be true of the changes that are printed for any two generated estimates. What's
// expected is worked out from the spec's words, with none of the program's helpers.
import ../helpers { Part, amounts, decimal, estimate_text, numbered, shuffled }
import ../report
import ../revisions { File }

// With few values, lines often repeat or name the same panels.
type Action = paint | repair
type Tenths = Int where 0 <= it <= 2
type Cents = Int where -200_000 <= it <= 200_000

data Work { part: Part, action: Action, tenths: Tenths, cents: Cents }

fn file(supplement: Int, work: [Work], first_number: Int = 1) -> File {
  lines: List<Text> = work.map(line => {
    "{line.part.spelling} | {line.action} | 0.{line.tenths} | {decimal(line.cents)}"
  })

  File { name: "f{supplement}", text: estimate_text(supplement, numbered(lines, first_number)) }
}

fn printed(before: File, after: File) -> Text { report.render(revisions.review([before, after])) }

fn total(work: [Work]) -> (Int, Int) {
  (work.sum(line => line.tenths * 10), work.sum(line => line.cents))
}

test "the printed changes add up to the printed totals" (
  kept: List<Work>,
  dropped: List<Work>,
  added: List<Work>,
) {
  (before, after) = (kept + dropped, added + kept)
  text = printed(file(0, before), file(1, after))
  difference = (total(after).0 - total(before).0, total(after).1 - total(before).1)
  rows = amounts(text, ["added", "removed", "changed"])
  expect (rows.sum(row => row.0), rows.sum(row => row.1)) == difference
  expect amounts(text, ["Total", "Net"]) == [total(before), difference, total(after)]
}

test "a panel's operation is never both added and removed" (before: List<Work>, after: List<Work>) {
  rows = printed(file(0, before), file(1, after)).lines().map(row => row.words().list().join(" "))
  for part in Part.all {
    for action in Action.all {
      subject = "{part.spelling} {action}"
      growth = after.count(line => line.part == part and line.action == action)
        - before.count(line => line.part == part and line.action == action)
      expect rows.count(row => row.starts_with("added {subject} ")) == max(growth, 0)
      expect rows.count(row => row.starts_with("removed {subject} ")) == max(-growth, 0)
    }
  }
}

test "reordering and renumbering don't alter the report" (
  before: List<Work>,
  after: List<Work>,
  seed: u32,
  first_number: u16,
) {
  moved = file(1, shuffled(before, seed), first_number)
  expect printed(file(0, before), moved).contains("\nNo lines changed.\n")
  expect printed(file(0, shuffled(before, seed)), file(1, shuffled(after, seed), first_number))
    == printed(file(0, before), file(1, after))
}
