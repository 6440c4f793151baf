// Which deductions the overlap rules accept, and what a rejection says.
import server/scenarios { CommandResult }
import ../main { run_on }

with scenarios

test "without rates, a cent off is enough, and so is nothing if a panel is painted at no charge" {
  s0 = """
    estimate CLM-44
    supplement 0
    overlap hood + roof | 0.4
    overlap hood + grille | 0.2
    1 | hood | paint | 2 | 124.00
    2 | roof | paint | 3 | 186.00
    3 | grille | paint | 0.5 | 0
    4 | roof + hood | deduct | -0.4 | -0.01
    5 | grille + hood | deduct | -0.2 | 0
    """

  expected = """
    Estimate CLM-44

    Accepted the original: 4.90 hours, 309.99

    """

  expect run_on([("s0", s0)]) == CommandResult { stdout: expected }
}

test "a deduction is rejected if one of its panels is only blended" {
  s0 = """
    estimate CLM-44
    supplement 0
    overlap hood + roof | 0.4
    1 | hood | paint | 2 | 124.00
    2 | roof | blend | 1.5 | 93.00
    3 | hood + roof | deduct | -0.4 | -24.80
    """

  expected = """
    s0: rejected: the overlap hood + roof is deducted, but its panels aren't both painted
      s0:3: overlap hood + roof | 0.4
      s0:4: 1 | hood | paint | 2 | 124.00
      s0:6: 3 | hood + roof | deduct | -0.4 | -24.80

    """

  expect run_on([("s0", s0)]) == CommandResult { exit_code: 1, stderr: expected }
}

test "a second paint line is rejected where an overlap is due" {
  s0 = """
    estimate CLM-44
    supplement 0
    overlap hood + roof | 0.4
    1 | hood | paint | 2 | 124.00
    2 | roof | paint | 3 | 186.00
    3 | hood + roof | deduct | -0.4 | -24.80
    4 | hood | paint | 0.8 | 49.60
    """

  expected = """
    s0: rejected: shared paint labor on hood + roof is billed twice: a panel has more than one paint line
      s0:3: overlap hood + roof | 0.4
      s0:4: 1 | hood | paint | 2 | 124.00
      s0:5: 2 | roof | paint | 3 | 186.00
      s0:6: 3 | hood + roof | deduct | -0.4 | -24.80
      s0:7: 4 | hood | paint | 0.8 | 49.60

    """

  expect run_on([("s0", s0)]) == CommandResult { exit_code: 1, stderr: expected }
}

test "a deduction that's a cent short of its labor is rejected" {
  file = """
    estimate CLM-20417
    supplement 0
    rate body | 40
    rate paint | 58.50
    overlap hood + roof | 0.25
    1 | hood | paint | 2.0 | 117.00
    2 | roof | paint | 3.0 | 175.50
    3 | roof + hood | deduct | -0.25 | -14.62
    """

  expected = """
    a: rejected: shared paint labor on hood + roof is billed twice: the deduction must take at least 14.63 off the price
      a:4: rate paint | 58.50
      a:5: overlap hood + roof | 0.25
      a:6: 1 | hood | paint | 2.0 | 117.00
      a:7: 2 | roof | paint | 3.0 | 175.50
      a:8: 3 | roof + hood | deduct | -0.25 | -14.62

    """

  expect run_on([("a", file)]) == CommandResult { exit_code: 1, stderr: expected }
}
