// How a panel's name is compared and shown. shortened_sides.tests covers its side.
import server/scenarios { CommandResult }
import ../helpers { estimate_text }
import ../main { run_on }

with scenarios

test "a fraction is shown apart from the digit before it" {
  s0 = """
    estimate CLM-31
    supplement 0
    1 | 2\u{bc}" exhaust clamp | replace | 0.2 | 8.00
    2 | 1\u{215c}" bolt | supply | 0 | 1.50
    """

  s1 = """
    estimate CLM-31
    supplement 1
    overlap hood + 1\u{bd}" stripe | 0.1
    1 | 2\u{bd}" exhaust clamp | replace | 0.2 | 9.00
    2 | 1 3/8" bolt | supply | 0 | 1.50
    3 | \u{bc} panel | repair | 1 | 62.00
    """

  expected = """
    Estimate CLM-31

    From the original to supplement 1

    Change   Panel                 Operation  Hours   Price
    added    1/4 panel             repair     +1.00  +62.00
    added    2 1/2" exhaust clamp  replace    +0.20   +9.00
    removed  2 1/4" exhaust clamp  replace    -0.20   -8.00

    The overlap 1 1/2" stripe + hood is now declared, at 0.10 hours.

                           Hours   Price
    Total of the original   0.20    9.50
    Net change             +1.00  +63.00
    Total of supplement 1   1.20   72.50

    Overlaps not deducted in supplement 1:
      1 1/2" stripe + hood, 0.10 hours: no paint line for 1 1/2" stripe or hood.

    """

  expect run_on([("s0", s0), ("s1", s1)]) == CommandResult { stdout: expected }
}

test "a message sets a fraction apart too, and quotes its line as it's written" {
  expected = """
    s0: rejected: the overlap 1 1/2" stripe + hood is deducted, but isn't declared
      s0:3: 1 | hood + 1\u{bd}" stripe | deduct | -0.1 | -6.20

    """

  s0 = estimate_text(0, ["1 | hood + 1\u{bd}\" stripe | deduct | -0.1 | -6.20"])
  expect run_on([("s0", s0)]) == CommandResult { exit_code: 1, stderr: expected }
}

test "a styled letter, digit or quotation mark is the plain one" {
  s0 = """
    estimate CLM-44
    supplement 0
    1 | driver's door | paint | 2.4 | 148.80
    2 | left mirror | refit | 0.3 | 18.60
    3 | film 1 m2 | supply | 0 | 12.00
    4 | 16" wheel | repair | 1 | 62.00
    """

  s1 = """
    estimate CLM-44
    supplement 1
    1 | Driver\u{2019}s Door | paint | 2.4 | 148.80
    2 | \u{ff2c}eft mirror | refit | 0.3 | 18.60
    3 | film 1 m\u{b2} | supply | 0 | 15.00
    4 | 16\u{201d} wheel | repair | 1 | 62.00
    """

  expected = """
    Estimate CLM-44

    From the original to supplement 1

    Change   Panel      Operation  Hours  Price
    changed  film 1 m2  supply      0.00  +3.00  was 0.00 hours, 12.00; now 0.00 hours, 15.00

                           Hours   Price
    Total of the original   3.70  241.40
    Net change              0.00   +3.00
    Total of supplement 1   3.70  244.40

    """

  expect run_on([("s0", s0), ("s1", s1)]) == CommandResult { stdout: expected }
}

test "spacing doesn't tell panels apart, a full stop does, and the most words are shown" {
  s0 = """
    estimate CLM-44
    supplement 0
    1 | quarterpanel | repair | 2 | 124.00
    2 | Tail_Lamp | replace | 0.4 | 180.00
    3 | hood. | inspect | 0.2 | 12.40
    """

  s1 = """
    estimate CLM-44
    supplement 1
    1 | quarterpanel | repair | 3 | 186.00
    2 | Quarter-Panel | blend | 1 | 62.00
    3 | taillamp | refit | 0.4 | 24.80
    4 | hood | inspect | 0.2 | 12.40
    """

  expected = """
    Estimate CLM-44

    From the original to supplement 1

    Change   Panel          Operation  Hours    Price
    added    hood           inspect    +0.20   +12.40
    removed  hood.          inspect    -0.20   -12.40
    added    quarter panel  blend      +1.00   +62.00
    changed  quarter panel  repair     +1.00   +62.00  was 2.00 hours, 124.00; now 3.00 hours, 186.00
    added    taillamp       refit      +0.40   +24.80
    removed  tail lamp      replace    -0.40  -180.00

                           Hours   Price
    Total of the original   2.60  316.40
    Net change             +2.00  -31.20
    Total of supplement 1   4.60  285.20

    """

  expect run_on([("s0", s0), ("s1", s1)]) == CommandResult { stdout: expected }
}
