// How files that are malformed or rejected are reported. deductions.tests has the overlap rules.
import server/scenarios { CommandResult }
import ../helpers { estimate_text }
import ../main { run_on }
import ./samples { fender, hood, original, overlap, supplement_1, supplement_2 }

with scenarios

test "a line that's numbered #2 is refused, and not skipped" {
  s0 = """
    estimate CLM-31
    supplement 0
    1 | hood | paint | 2.8 | 173.60
    """

  s1 = """
    estimate CLM-31
    supplement 1
    1 | hood | paint | 2.8 | 173.60
    #2 | hazardous waste | sublet | 0 | 45.00
    """

  expected = """
    s1: the line could be a numbered line or a comment: remove the #, or put a space after it for a comment
      s1:4: #2 | hazardous waste | sublet | 0 | 45.00

    """

  expect run_on([("s0", s0), ("s1", s1)]) == CommandResult { exit_code: 2, stderr: expected }
}

test "a file with only one of the rates is malformed" {
  s0 = estimate_text(0, ["rate body | 62.00", "1 | hood | repair | 1.0 | 62.00"])
  expect run_on([("s0", s0)]) == CommandResult {
    exit_code: 2,
    stderr: "s0: expected exactly one line of the form: rate paint | PRICE\n",
  }
}

const rejection = """
  s2: rejected: shared paint labor on hood + left fender is billed twice: 0.40 hours must be deducted
    s2:5: overlap left fender + hood | 0.4
    s2:8: 2 | hood         | paint   | 2.8 | 173.60
    s2:9: 3 | left fender  | paint   | 2.2 | 136.40

  """

test "a revision that bills twice is rejected wherever it's given" {
  s0 = ("s0", original)
  s1 = ("s1", supplement_1)
  s2 = ("s2", supplement_2)
  for outcome in [run_on([s2]), run_on([s0, s1, s2]), run_on([s2, s0])] {
    expect outcome == CommandResult { exit_code: 1, stderr: rejection }
  }
}

test "a rejected run has no list" {
  s0 = estimate_text(0, [overlap, "overlap hood + roof | 0.2", hood, fender])
  expect run_on([("s0", s0)]) is CommandResult { exit_code: 1, stdout: "", stderr, .. }
    and stderr.contains("billed twice")
}

test "the problems of every file are shown" {
  bad = "estimate CLM-20417\nsupplement 3\nhello"
  expect run_on([("s2", supplement_2), ("s0", original), ("bad", bad)]) == CommandResult {
    exit_code: 2,
    stderr: "{rejection}bad: expected estimate, supplement, rate, overlap or a numbered line\n  bad:3: hello\n",
  }
}

test "no message is left out, however many there are" {
  expect run_on(List.filled(30, ("s2", supplement_2)))
    == CommandResult { exit_code: 1, stderr: rejection.repeat(30) }
}

test "a file's name can't start a line of its own in a message" {
  expect run_on([("s0", original), ("a\nb", original)]).stderr
    == "s0 and a\u{fffd}b are both supplement 0\n"
}

test "a third decimal place is malformed, and that outranks another file's rejection" {
  s0 = """
    estimate CLM-44
    supplement 0
    overlap hood + roof | 0.4
    1 | hood | paint | 2 | 124.00
    2 | roof | paint | 3 | 186.00
    """

  s1 = """
    estimate CLM-44
    supplement 1
    1 | bumper | replace | 1.5 | 1.500
    """

  expected = """
    s0: rejected: shared paint labor on hood + roof is billed twice: 0.40 hours must be deducted
      s0:3: overlap hood + roof | 0.4
      s0:4: 1 | hood | paint | 2 | 124.00
      s0:5: 2 | roof | paint | 3 | 186.00
    s1: expected a price such as 1240.50, with at most two decimal places
      s1:3: 1 | bumper | replace | 1.5 | 1.500

    """

  expect run_on([("s0", s0), ("s1", s1)]) == CommandResult { exit_code: 2, stderr: expected }
}
