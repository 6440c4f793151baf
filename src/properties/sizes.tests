// One long line mustn't swell all that's printed, whether its file is accepted or not.
import ../helpers { estimate_text }
import ../report
import ../revisions { File }

// The size of the report or the messages, for a supplement that adds `lines` to an empty original.
fn printed_size(lines: [Text]) -> Int {
  original = File { name: "s0", text: estimate_text(0, []) }
  supplement = File { name: "s1", text: estimate_text(1, lines) }
  accepted = revisions.review([original, supplement]) catch refusal {
    (:invalid(messages) | :rejected(messages)) = refusal
    return messages.sum(message => message.size)
  }

  report.render(accepted).size
}

test "one very long name doesn't widen every row of the report" {
  var lines = List.filled(200, Text("1 | clip | supply | 0 | 1"))
  lines.push("2 | {"x".repeat(10_000)} | repair | 1 | 62")
  expect printed_size(lines) < 50_000
}

// Each ~ is a place where a line can be made longer.
const stretchable: List<Text> = [
  "overlap hood~ + roof~ | ~0.4",
  "1~ | hood~ | paint~ | ~2 | ~124",
  "~1 | hood | paint | 2 | 124~",
  "2 | roof~ | repair | ~1 | 62",
  "3 | hood~ + roof | deduct | -~0.4 | -24.80",
  "#~",
]

// Many lines that share a table or a message with the long one.
type Crowd = changes | conflicts | rejections

fn Crowd.lines(self, at: Int) -> List<Text> {
  match self {
    :changes => ["{at} | clip | supply | 0 | 1"]
    :conflicts => ["overlap hood + roof | 0.5"]
    :rejections => ["overlap hood + part {at} | 0.4", "{at} | part {at} | paint | 1 | 62"]
  }
}

test "however long a line is, it adds only so much to what's printed for each other line" {
  (line, crowd) = (each(stretchable), each(Crowd.all))
  others = List.filled_by(50, at => crowd.lines(at)).join([])
  for filler in ["x", " ", "0", "\u{a0}", "\u{200b}"] {
    for length in [100, 400, 5000] {
      long = line.replace("~", filler.repeat(length))
      expect printed_size([long] + others) <= 2 * long.size + 2000 * others.size
    }
  }
}
