// The notes on overlaps that are dropped or declared again.
import server/scenarios { CommandResult }
import ../helpers { estimate_text }
import ../main { run_on }
import ./samples { deduction, fender, hood, overlap }

with scenarios

test "dropping an overlap gets no warning if one of its panels is only blended" {
  expected = """
    Estimate A

    From the original to supplement 1

    Change   Panel               Operation  Hours    Price
    removed  hood + left fender  deduct     +0.40   +24.80
    added    left fender         blend      +1.10   +68.20
    removed  left fender         paint      -2.20  -136.40

    The overlap hood + left fender is no longer declared.

                           Hours   Price
    Total of the original   4.60  285.20
    Net change             -0.70  -43.40
    Total of supplement 1   3.90  241.80

    """

  s0 = estimate_text(0, [overlap, hood, fender, deduction])
  s1 = estimate_text(1, [hood, "2 | left fender | blend | 1.1 | 68.20"])
  expect run_on([("s0", s0), ("s1", s1)]) == CommandResult { stdout: expected }
}

test "an overlap that's dropped and declared again smaller is noted with both figures" {
  s0 = """
    estimate CLM-31
    supplement 0
    overlap hood + left fender | 0.4
    1 | hood | paint | 2.8 | 173.60
    """

  s1 = """
    estimate CLM-31
    supplement 1
    1 | hood | paint | 2.8 | 173.60
    """

  s2 = """
    estimate CLM-31
    supplement 2
    overlap LT fender + hood | 0.01
    1 | hood | paint | 2.8 | 173.60
    2 | left fender | paint | 2.2 | 136.40
    3 | hood + left fender | deduct | -0.01 | -0.62
    """

  expected = """
    Estimate CLM-31

    From the original to supplement 1

    No lines changed.

    The overlap hood + left fender is no longer declared.

                           Hours   Price
    Total of the original   2.80  173.60
    Net change              0.00    0.00
    Total of supplement 1   2.80  173.60

    From supplement 1 to supplement 2

    Change  Panel               Operation  Hours    Price
    added   hood + left fender  deduct     -0.01    -0.62
    added   left fender         paint      +2.20  +136.40

    The overlap hood + left fender is now declared, at 0.01 hours, and was 0.40 in the original.

                           Hours    Price
    Total of supplement 1   2.80   173.60
    Net change             +2.19  +135.78
    Total of supplement 2   4.99   309.38

    Overall, from the original to supplement 2: +2.19 hours, +135.78

    """

  expect run_on([("s0", s0), ("s1", s1), ("s2", s2)]) == CommandResult { stdout: expected }
}

test "an overlap that's declared again is compared with its latest declaration" {
  s0 = """
    estimate CLM-31
    supplement 0
    rate body | 62.00
    rate paint | 62.00
    overlap hood + left fender | 0.5
    overlap roof + trunk | 0.2
    1 | hood | paint | 2.8 | 173.60
    """

  s1 = """
    estimate CLM-31
    supplement 1
    rate body | 62.00
    rate paint | 62.00
    overlap hood + left fender | 0.4
    overlap roof + trunk | 0.3
    1 | hood | paint | 2.8 | 173.60
    """

  s2 = """
    estimate CLM-31
    supplement 2
    rate body | 62.00
    rate paint | 62.00
    1 | hood | paint | 2.8 | 173.60
    """

  s4 = """
    estimate CLM-31
    supplement 4
    rate body | 62.00
    rate paint | 62.00
    overlap hood + left fender | 0.4
    overlap trunk + roof | 0.2
    1 | hood | paint | 2.8 | 173.60
    """

  expected = """
    Estimate CLM-31

    From the original to supplement 1

    No lines changed.

    The overlap hood + left fender is now 0.40 hours, and was 0.50.
    The overlap roof + trunk is now 0.30 hours, and was 0.20.

                           Hours   Price  Work  Rate  Parts
    Total of the original   2.80  173.60
    Net change              0.00    0.00  0.00  0.00   0.00
    Total of supplement 1   2.80  173.60

    From supplement 1 to supplement 2

    No lines changed.

    The overlap hood + left fender is no longer declared.
    The overlap roof + trunk is no longer declared.

                           Hours   Price  Work  Rate  Parts
    Total of supplement 1   2.80  173.60
    Net change              0.00    0.00  0.00  0.00   0.00
    Total of supplement 2   2.80  173.60

    From supplement 2 to supplement 4

    No lines changed.

    The overlap hood + left fender is now declared, at 0.40 hours.
    The overlap roof + trunk is now declared, at 0.20 hours, and was 0.30 in supplement 1.

                           Hours   Price  Work  Rate  Parts
    Total of supplement 2   2.80  173.60
    Net change              0.00    0.00  0.00  0.00   0.00
    Total of supplement 4   2.80  173.60

    Overall, from the original to supplement 4: 0.00 hours, 0.00

    In supplement 4  Hours   Rate   Price
    Body labor        0.00  62.00    0.00
    Paint labor       2.80  62.00  173.60
    Parts                            0.00

    Overlaps not deducted in supplement 4:
      hood + left fender, 0.40 hours: no paint line for left fender.
      roof + trunk, 0.20 hours: no paint line for roof or trunk.

    """

  expect run_on([("s0", s0), ("s1", s1), ("s2", s2), ("s4", s4)])
    == CommandResult { stdout: expected }
}
