// The same revision is written with its sides in full and with some of them shortened. The two have
// to be judged alike, and to have no changes between them.
import random
import ../helpers { estimate_text }
import ../report
import ../revisions { File }

table Side | forms: List<Text> {
  left     | ["left", "LT", "LH", "lt", "Lh"]
  right    | ["right", "RT", "RH", "rt", "Rh"]
}

// What follows the side in a panel's name.
type Noun = door | fender

data Place { side: Side, noun: Noun }

// The lines that a revision has for an overlap. Two places that are the same make it malformed.
data Joint { a: Place, b: Place, is_deducted: Bool }
type Joints = List<Joint> where it.size <= 3

fn Place.typed(self, is_shortened: Bool, edit rng: random.Rng) -> Text {
  "{@side.forms[if is_shortened { rng.below(5) } else { 0 }]} {@noun}"
}

data Draft { painted: Set<Place>, joints: Joints, has_rates: Bool }

fn Draft.file(self, supplement: Int, is_shortened: Bool, seed: u32) -> File {
  var rng = random.new(seed), lines = List<Text>()
  if @has_rates { lines.append(["rate body | 62", "rate paint | 62"]) }
  for place in @painted {
    lines.push("1 | {place.typed(is_shortened, edit rng)} | paint | 2 | 124")
  }

  for joint in @joints {
    var names = List<Text>()
    for place in [joint.a, joint.b, joint.a, joint.b] {
      names.push(place.typed(is_shortened, edit rng))
    }

    lines.push("overlap {names[0]} + {names[1]} | 0.4")
    if joint.is_deducted {
      lines.push("2 | {names[2]} + {names[3]} | deduct | -0.4 | -24.80")
    }
  }

  File { name: "f", text: estimate_text(supplement, lines) }
}

// The report, or else the messages without the lines that they quote.
type Outcome = accepted(Text) | refused(List<Text>)

fn outcome(files: [File]) -> Outcome {
  accepted = revisions.review(files) catch refusal {
    (:invalid(messages) | :rejected(messages)) = refusal
    return :refused(messages.map(message => message.cut('\n').0))
  }

  :accepted(report.render(accepted))
}

fn check_shortened(draft: Draft, seed: u32) {
  (full, short) = (draft.file(0, false, seed), draft.file(0, true, seed))
  expect outcome([short]) == outcome([full])
  if outcome([full]) is :accepted(_) {
    compared = outcome([full, draft.file(1, true, seed)])
    expect compared == outcome([full, draft.file(1, false, seed)])
    expect compared is :accepted(text) and text.contains("\nNo lines changed.\n")
  }
}

test "shortening sides changes no verdict, message or report" (draft: Draft, seed: u32) {
  check_shortened(draft, seed)
}

test "a deduction is due just when the panels on its own sides are painted" {
  places = Side.all.flat_map(side => Noun.all.map(noun => Place { side, noun }))
  (a, b) = (each(places), each(places))
  for n in 0..64 {
    painted = Set.of([0, 1, 2, 3].filter(at => (n >> at) % 2 == 1).map(at => places[at]))
    is_deducted = (n >> 4) % 2 == 1
    draft = Draft { painted, joints: [Joint { a, b, is_deducted }], has_rates: n >= 32 }
    check_shortened(draft, u32(n))
    expect (outcome([draft.file(0, true, u32(n))]) is :accepted(_))
      == (a != b and is_deducted == (painted.has(a) and painted.has(b)))
  }
}
