// How a panel's name is compared and shown, apart from its side, which shortened_sides.tests
// covers.
import server/scenarios { CommandResult }
import ../helpers { estimate_text }
import ../main { run_on }

with scenarios

test "a fraction is shown apart from the digit before it" {
  s0 = """
    estimate CLM-31
    supplement 0
    1 | 2\u{bc}" exhaust clamp | replace | 0.2 | 8.00
    2 | 1\u{215c}" bolt | supply | 0 | 1.50
    """

  s1 = """
    estimate CLM-31
    supplement 1
    overlap hood + 1\u{bd}" stripe | 0.1
    1 | 2\u{bd}" exhaust clamp | replace | 0.2 | 9.00
    2 | 1 3/8" bolt | supply | 0 | 1.50
    3 | \u{bc} panel | repair | 1 | 62.00
    """

  expected = """
    Estimate CLM-31

    From the original to supplement 1

    Change   Panel                 Operation  Hours   Price
    added    1/4 panel             repair     +1.00  +62.00
    added    2 1/2" exhaust clamp  replace    +0.20   +9.00
    removed  2 1/4" exhaust clamp  replace    -0.20   -8.00

    The overlap 1 1/2" stripe + hood is now declared, at 0.10 hours.

                           Hours   Price
    Total of the original   0.20    9.50
    Net change             +1.00  +63.00
    Total of supplement 1   1.20   72.50

    Overlaps not deducted in supplement 1:
      1 1/2" stripe + hood, 0.10 hours: no paint line for 1 1/2" stripe or hood.

    """

  expect run_on([("s0", s0), ("s1", s1)]) == CommandResult { stdout: expected }
}

test "a message sets a fraction apart too, and quotes its line as it's written" {
  expected = """
    s0: rejected: the overlap 1 1/2" stripe + hood is deducted, but isn't declared
      s0:3: 1 | hood + 1\u{bd}" stripe | deduct | -0.1 | -6.20

    """

  s0 = estimate_text(0, ["1 | hood + 1\u{bd}\" stripe | deduct | -0.1 | -6.20"])
  expect run_on([("s0", s0)]) == CommandResult { exit_code: 1, stderr: expected }
}
