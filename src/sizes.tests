// What's printed has to stay in proportion to the files, whether they're accepted or not.
import ./report
import ./revisions { File }

// The size of the report or the messages, for a supplement that adds `lines` to an empty original.
fn printed_size(lines: [Text]) -> Int {
  original = File { name: "s0", text: "estimate A\nsupplement 0" }
  supplement = File { name: "s1", text: "estimate A\nsupplement 1\n{lines.join("\n")}" }
  accepted = revisions.review([original, supplement]) catch refusal {
    (:invalid(messages) | :rejected(messages)) = refusal
    return messages.sum(message => message.size)
  }

  report.render(accepted).size
}

test "one very long name doesn't widen every row of the report" {
  var lines = List.filled(200, Text("1 | clip | supply | 0 | 1"))
  lines.push("2 | {"x".repeat(10_000)} | repair | 1 | 62")
  expect printed_size(lines) < 50_000
}
