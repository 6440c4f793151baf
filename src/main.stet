// estdiff FILE...
//
// Reads the files and prints the report or the problems. No other module uses a port.
import cli
import io
import printf
import ./report
import ./revisions

// Prints what changed between revisions of a collision repair estimate, and rejects a revision that
// bills shared paint labor twice.
data Options {
  files: Files,  // revisions of one estimate, in any order
}

type Files = List<cli.File> where it.size > 0

Options is cli.Cli { files as "FILE" }

fn read_file(file: cli.File) -> revisions.File {
  claim if succeeds {
    any io.read_text(path, _) returned text { path == file.path() and text == result.text }
  }

  claim if fails { io.read_text failed _ }

  revisions.File {
    name: printf.replace_control_chars(file.text()),
    text: io.read_text(file.path()),
  }
}

fn refuse(exit_code: u8, messages: [Text]) -> u8 {
  io.print_error(messages.join("\n"))
  exit_code
}

fn read_files(names: [cli.File]) -> List<revisions.File> {
  claim if succeeds {
    result.size == names.size and every at, name in names {
      any read_file(asked) returned file { asked == name and file == result[at] }
    }
  }

  claim if fails { read_file failed _ }

  names.map(name => read_file(name))
}

fn main() -> u8 {
  // The files that are reviewed are those that the command line names.
  claim before revisions.review(reviewed) {
    any cli.read<Options>(_, _, _, _, _) returned given {
      any read_files(names) returned read { names == given.files and read == reviewed }
    }
  }

  // Nothing else stops a run short of the review, or of the report that the review allows.
  claim cli.read<Options> failed _ or read_files failed _ or revisions.review called
  claim after revisions.review(_) returned _ { io.write_stdout called }

  // There's at most one report, and it's of the revisions that the review accepted.
  claim io.write_stdout.calls.size <= 1
  claim before io.write_stdout(text) {
    last revisions.review returned passed and text == report.render(passed).bytes
  }

  claim never uses Stdout except [io.write_stdout, cli.read, cli.report]

  // A refusal's messages are all passed to standard error.
  claim after revisions.review(_) failed (:rejected(messages) | :invalid(messages)) {
    any io.print_error(text) returned _ { text == messages.join("\n") }
  }

  // The exit code tells how the run ended.
  claim if read_files failed _ { result == 2 }
  claim if revisions.review failed :rejected(_) { result == 1 }
  claim if revisions.review failed :invalid(_) { result == 2 }
  claim if io.write_stdout failed _ { result == 3 }
  claim if io.write_stdout returned _ { result == 0 }
  claim if result == 0 { cli.read<Options> failed _ or io.write_stdout returned _ }

  options = cli.read<Options>("estdiff") catch e { return cli.report(e) }
  files = read_files(options.files) catch e { return io.report(2, "estdiff: {e}") }
  accepted = revisions.review(files) catch refusal {
    return match refusal {
      :rejected(messages) => refuse(1, messages)
      :invalid(messages) => refuse(2, messages)
    }
  }

  io.write_stdout(report.render(accepted)) catch e {
    return io.report(3, "estdiff: the report is incomplete: {e}")
  }

  0
}
