// Which lines are listed as added, removed or changed.
import server/scenarios { CommandResult }
import ../main { run_on }

with scenarios

test "repeated lines each count, and those that differ are paired in order of their hours" {
  s9 = """
    estimate CLM-44
    supplement 9
    1 | hood | repair | 3 | 186.00
    2 | hood | repair | 2 | 124.00
    3 | hood | repair | 1 | 62.00
    4 | clip | supply | 0 | 1.25
    """

  s10 = """
    estimate CLM-44
    supplement 10
    1 | hood | repair | 4 | 248.00
    1 | clip | supply | 0 | 1.25
    1 | hood | repair | 2 | 124.00
    2 | clip | supply | 0 | 1.25
    3 | hood | repair | 1.5 | 93.00
    4 | tire | supply | 0 | -30.00

    """

  expected = """
    Estimate CLM-44

    From supplement 9 to supplement 10

    Change   Panel  Operation  Hours   Price
    added    clip   supply      0.00   +1.25
    changed  hood   repair     +0.50  +31.00  was 1.00 hours, 62.00; now 1.50 hours, 93.00
    changed  hood   repair     +1.00  +62.00  was 3.00 hours, 186.00; now 4.00 hours, 248.00
    added    tire   supply      0.00  -30.00

                            Hours   Price
    Total of supplement 9    6.00  373.25
    Net change              +1.50  +64.25
    Total of supplement 10   7.50  437.50

    """

  expect run_on([("s10", s10.replace("\n", "\r\n")), ("s9", s9)])
    == CommandResult { stdout: expected }
}
