// Runs the real main on a simulated machine. This file tests the command line and the output, and
// end_to_end/ has a file for each of the other subjects.
import shlex
import server/scenarios { CommandResult, run_command, start_command, write_file }
import ./end_to_end/samples { original, supplement_1 }

with scenarios

// Runs `scene` on a machine that has these files, each of which is a name and its contents.
fn with_files(files: [(Str, [u8])], scene: fn()) {
  scenarios.run(main, autostart: false, () => {
    for (name, contents) in files { write_file(name, contents) }
    scene()
  })
}

// Runs the command on these files, in the order that they're given.
pub fn run_on(files: [(Str, [u8])]) -> CommandResult {
  arguments = shlex.join(files.map(((name, _)) => name))
  var outcome = CommandResult {}
  with_files(files, () => { outcome = run_command(arguments) })
  outcome
}

test "revisions are compared in order of their numbers" {
  expected = """
    Estimate CLM-20417

    From the original to supplement 1

    Change   Panel               Operation  Hours    Price
    removed  headlamp            align      -0.50   -31.00
    added    hood                paint      +2.80  +173.60
    added    hood                replace    +1.20  +689.15
    added    hood + left fender  deduct     -0.40   -24.80
    changed  left fender         repair     +1.50   +93.00  was 2.00 hours, 124.00; now 3.50 hours, 217.00

                           Hours     Price
    Total of the original   6.20    803.80
    Net change             +4.60   +899.95
    Total of supplement 1  10.80  1,703.75

    """

  s0 = ("s0", original)
  s1 = ("s1", supplement_1)
  expect run_on([s0, s1]) == CommandResult { stdout: expected }
  expect run_on([s1, s0]) == CommandResult { stdout: expected }
}

test "supplement 10 comes after supplement 9" {
  expect run_on([("s10", "estimate a\nsupplement 10"), ("s9", "estimate A\nsupplement 9")]).stdout
    .starts_with("Estimate A\n\nFrom supplement 9 to supplement 10\n")
}

test "files that can't be read, and wrong arguments" {
  with_files([("s0", original), ("binary", [u8(0xff)])], () => {
    expect run_command("s0 x")
      == CommandResult { exit_code: 2, stderr: "estdiff: \"x\": no such file or folder\n" }
    expect run_command("binary").exit_code == 2
    expect run_command("").exit_code == 2
    expect run_command("--help").stdout.contains("usage")
  })
}

test "a report that can't be written isn't a success" {
  with_files([("s0", original), ("s1", supplement_1)], () => {
    process = start_command("s0 s1")
    process.close_output()
    expect process.wait_for_exit(1m) == 3
  })
}

const readme: [u8] = embed "../README.md"
const examples = embed "../examples/"

test "each command in README.md prints what's shown below it" {
  text = readme.utf8() else panic("README.md is UTF-8")
  shown = text.split_text("\n    tmp/main ").list()[1..]
  expect shown.size == 3
  paths: List<Text> = examples.map(((name, _)) => "examples/{name}")
  with_files(List.filled_by(paths.size, at => (paths[at][..], examples[at].1)), () => {
    for example in shown {
      outcome = run_command(example.cut('\n').0)
      expect example.split_text("```\n").get(1) == outcome.stdout + outcome.stderr
    }
  })
}
