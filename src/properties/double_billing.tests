// One overlap is billed or misspelled in every small way, and the report and messages are read back
// as text. What's expected is worked out from the spec's words, with none of the program's helpers.
import ../helpers { estimate_text }
import ../report
import ../revisions { File }

// Returns the lines of the file that a rejection cites, or none if the revision is accepted.
fn cited(lines: [Text]) -> List<Text>? {
  text = estimate_text(1, lines)
  _ = revisions.review([File { name: "f", text }]) catch refusal {
    :rejected(messages) = refusal else panic("the file is well formed")
    return messages.join("\n").lines().filter_map(row => {
      (place, quoted) = (try row.strip_prefix("  f:")).cut(':')
      line = text.lines()[(try place.to_int()) - 1]
      if quoted != " {line}" { panic("{row} cites the wrong line") }
      Text(line)
    })
  }

  none
}

test "every small case of an overlap, named either way around" {
  names = ["hood + roof", "Roof+HOOD"]
  declarations: List<Text> = names.map(name => "overlap {name} | 0.4")
  for declared in [declarations[..0], declarations[..1], declarations[1..], declarations[..]] {
    for counts in 0..81 {
      (hoods, roofs, forward, backward) = (counts % 3, counts / 3 % 3, counts / 9 % 3, counts / 27)
      paints = List.filled_by(hoods, i => "1{i} | hood | paint | 2 | 124")
        + List.filled_by(roofs, i => "2{i} | roof | paint | 3 | 186")
      deductions = List.filled_by(forward, i => "3{i} | {names[0]} | deduct | -0.4 | -24.80")
        + List.filled_by(backward, i => "4{i} | {names[1]} | deduct | -0.4 | -24.80")
      bystanders: List<Text> = ["5 | door | paint | 1 | 62", "6 | hood | repair | 1 | 62"]
      verdict = cited(deductions + bystanders + paints + declared)

      if declared.size > 0 and hoods > 0 and roofs > 0 {
        expect (verdict is none) == (paints.size == 2 and deductions.size == 1)
      } else {
        expect (verdict is none) == deductions.is_empty()
      }

      if verdict is some(lines) {
        expect lines
          == if declared.is_empty() { deductions } else { deductions + paints + declared[..1] }
      }
    }
  }
}

// The name with a letter left out, doubled or made a Cyrillic o, in each place.
fn misspellings(name: Str) -> List<Text> {
  var all = List<Text>()
  for at in 0..name.size {
    for typed in ["", name[at..at + 1].repeat(2), "\u{43e}"] {
      all.push("{name[..at]}{typed}{name[at + 1..]}")
    }
  }

  all
}

test "no slip in a panel's name loses a deduction without my being told" {
  for at in 0..4 {
    right: List<Text> = ["hood", "roof", "hood", "roof"]
    for wrong in misspellings(right[at]) {
      var names = copy right
      names[at] = wrong
      text = estimate_text(1, [
        "overlap {names[0]} + {names[1]} | 0.4",
        "1 | {names[2]} | paint | 2 | 124",
        "2 | {names[3]} | paint | 3 | 186",
      ])

      pair = names[..2].sorted().join(" + ")
      expect report.render(revisions.review([File { name: "f", text }]))
        .ends_with("\n  {pair}, 0.40 hours: no paint line for {names[at % 2]}.\n")
    }
  }
}
