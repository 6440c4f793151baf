// What's wrong with a file, in the user's words.
import printf
import ./estimates { Source }

// `sources` are the lines at fault. There are none if something is missing.
pub data Problem { message: Text, sources: List<Source> = [] }

// Returns the message, and below it each line at fault.
pub fn Problem.describe(self, file_name: Str) -> Text {
  var lines: List<Text> = ["{file_name}: {@message}"]
  for source in @sources.sorted_by(source => source.line_number) {
    lines.push("  {file_name}:{source.line_number}: {source.text.replace("\t", " ")}")
  }

  lines.map(line => printf.replace_control_chars(line)).join("\n")
}

test "a problem cites its lines in order, and is safe to show" {
  problem = Problem {
    message: "wrong",
    sources: [
      Source { line_number: 9, text: "b\u{1b}[2J" },
      Source { line_number: 2, text: "a\tb" },
    ],
  }

  expect problem.describe("f") == "f: wrong\n  f:2: a b\n  f:9: b\u{fffd}[2J"
}
