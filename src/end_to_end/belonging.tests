// Which files belong together, going by their estimate's name, their numbers and their rates.
import server/scenarios { CommandResult }
import ../helpers { estimate_text }
import ../main { run_on }
import ./samples { original, supplement_1 }

with scenarios

test "files that don't belong together are refused" {
  expect run_on([("s0", original), ("other", "estimate CLM-9\nsupplement 1")]) == CommandResult {
    exit_code: 2,
    stderr: "s0 and other are different estimates: CLM-20417 and CLM-9\n",
  }

  expect run_on([("s1", supplement_1), ("s0", original), ("s1", supplement_1)])
    == CommandResult { exit_code: 2, stderr: "s1 and s1 are both supplement 1\n" }
}

test "files are compared however their name's dashes and spaces are styled" {
  s0 = """
    estimate CLM-7 Ford
    supplement 0
    1 | hood | paint | 2.8 | 173.60
    """

  s1 = """
    estimate clm\u{2013}7\u{a0}Ford
    supplement 1
    1 | hood | paint | 2.8 | 173.60
    # 2 | hazardous waste | sublet | 0 | 45.00
    """

  s2 = """
    estimate CLM-\u{200b}7  Ford
    supplement 2
    1 | hood | paint | 2.8 | 173.60
    #2 was declined
    """

  expected = """
    Estimate CLM-7 Ford

    From the original to supplement 1

    No lines changed.

                           Hours   Price
    Total of the original   2.80  173.60
    Net change              0.00    0.00
    Total of supplement 1   2.80  173.60

    From supplement 1 to supplement 2

    No lines changed.

                           Hours   Price
    Total of supplement 1   2.80  173.60
    Net change              0.00    0.00
    Total of supplement 2   2.80  173.60

    Overall, from the original to supplement 2: 0.00 hours, 0.00

    """

  expect run_on([("s0", s0), ("s1", s1), ("s2", s2)]) == CommandResult { stdout: expected }
}

test "names that only have the same digits are different estimates" {
  s0 = """
    estimate CLM 1-23
    supplement 0
    1 | hood | paint | 2.8 | 173.60
    """

  s1 = """
    estimate CLM 12-3
    supplement 1
    1 | hood | paint | 2.8 | 173.60
    """

  expected = """
    s0 and s1 are different estimates: CLM 1-23 and CLM 12-3

    """

  expect run_on([("s0", s0), ("s1", s1)]) == CommandResult { exit_code: 2, stderr: expected }
}

test "files don't belong together if only some have rates" {
  rated = """
    estimate A
    supplement 0
    rate body | 62
    rate paint | 62
    overlap hood + roof | 0.4
    1 | hood | paint | 2.0 | 124.00
    2 | roof | paint | 3.0 | 186.00
    3 | hood + roof | deduct | -0.4 | -24.80
    """

  unrated = """
    estimate A
    supplement 1
    overlap hood + roof | 0.4
    1 | hood | paint | 2.0 | 124.00
    2 | roof | paint | 3.0 | 186.00
    3 | hood + roof | deduct | -0.4 | -0.01
    """

  expect run_on([("a", rated), ("b", unrated)])
    == CommandResult { exit_code: 2, stderr: "a and b don't belong together: only a has rates\n" }

  expect run_on([("a", rated), ("b", "estimate A\nsupplement 0")]).stderr
    == "a and b are both supplement 0\na and b don't belong together: only a has rates\n"
}

test "wherever the files with rates come, it has to be all of them or none" {
  are_rated = [each(false, true), each(false, true), each(false, true)]
  rates = ["rate body | 62", "rate paint | 62"]
  texts = List.filled_by(3, at => estimate_text(at, if are_rated[at] { rates[..] } else { [] }))
  outcome = run_on([("s1", texts[1]), ("s2", texts[2]), ("s0", texts[0])])
  is_mixed = are_rated.has(true) and are_rated.has(false)
  expect outcome.exit_code == if is_mixed { 2 } else { 0 }
  for at, is_rated in are_rated {
    is_named = outcome.stderr.contains("only s{at} has rates")
    neighbors = are_rated[max(at - 1, 0)..min(at + 2, 3)]
    expect is_named == (is_rated and neighbors.has(false))
  }
}

test "two files that differ can't have the same number" {
  a = """
    estimate CLM-44
    supplement 1
    1 | hood | repair | 2 | 124.00
    """

  b = """
    estimate CLM-44
    supplement 1
    1 | hood | repair | 3 | 186.00
    """

  expected = """
    a and b are both supplement 1

    """

  expect run_on([("a", a), ("b", b)]) == CommandResult { exit_code: 2, stderr: expected }
}
