// estdiff FILE...
//
// Reads the files and prints the report or the problems. No other module uses a port.
import cli
import io
import printf
import ./report
import ./revisions

// Prints what changed between revisions of a collision repair estimate, and rejects a revision that
// bills shared paint labor twice.
data Options {
  files: Files,  // revisions of one estimate, in any order
}

type Files = List<cli.File> where it.size > 0

Options is cli.Cli { files as "FILE" }

fn read_file(file: cli.File) -> revisions.File {
  revisions.File {
    name: printf.replace_control_chars(file.text()),
    text: io.read_text(file.path()),
  }
}

fn refuse(exit_code: u8, messages: [Text]) -> u8 {
  io.print_error(messages.join("\n"))
  exit_code
}

fn main() -> u8 {
  options = cli.read<Options>("estdiff") catch e { return cli.report(e) }
  files = options.files.map(file => read_file(file)) catch e { return io.report(2, "estdiff: {e}") }
  accepted = revisions.review(files) catch refusal {
    return match refusal {
      :rejected(messages) => refuse(1, messages)
      :invalid(messages) => refuse(2, messages)
    }
  }

  io.write_stdout(report.render(accepted)) catch e {
    return io.report(3, "estdiff: the report is incomplete: {e}")
  }

  0
}
