// The list of overlaps that weren't deducted, which ends the report.
import server/scenarios { CommandResult }
import ../helpers { estimate_text }
import ../main { run_on }
import ./samples { deduction, fender, hood, overlap }

with scenarios

test "an overlap whose declaration is misspelled is listed" {
  expected = """
    Estimate A

    Accepted the original: 5.00 hours, 310.00

    Overlaps not deducted in the original:
      hoood + left fender, 0.40 hours: no paint line for hoood.

    """

  s0 = estimate_text(0, ["overlap hoood + left fender | 0.4", hood, fender])
  expect run_on([("s0", s0)]) == CommandResult { stdout: expected }
}

test "an overlap whose paint line names the panel another way is listed" {
  expected = """
    Estimate A

    From the original to supplement 1

    Change  Panel     Operation  Hours    Price
    added   l fender  paint      +2.20  +136.40

                           Hours    Price
    Total of the original   4.80   297.60
    Net change             +2.20  +136.40
    Total of supplement 1   7.00   434.00

    Overlaps not deducted in supplement 1:
      hood + left fender, 0.40 hours: no paint line for left fender.

    """

  s0 = estimate_text(0, [overlap, hood, "4 | left fender | repair | 2 | 124.00"])
  s1 = estimate_text(1, [
    overlap,
    hood,
    "4 | left fender | repair | 2 | 124.00",
    "5 | L fender | paint | 2.2 | 136.40",
  ])
  expect run_on([("s0", s0), ("s1", s1)]) == CommandResult { stdout: expected }
}

test "an overlap is listed if one of its panels is only blended" {
  expected = """
    Estimate A

    Accepted supplement 3: 3.60 hours, 223.20

    Overlaps not deducted in supplement 3:
      hood + left fender, 0.40 hours: no paint line for hood.

    """

  s3 = estimate_text(3, [overlap, "1 | hood | blend | 1.4 | 86.80", fender])
  expect run_on([("s3", s3)]) == CommandResult { stdout: expected }
}

test "an overlap that's dropped before its second panel is painted is listed" {
  expected = """
    Estimate A

    From the original to supplement 1

    No lines changed.

    The overlap hood + left fender is no longer declared.

                           Hours   Price
    Total of the original   2.80  173.60
    Net change              0.00    0.00
    Total of supplement 1   2.80  173.60

    From supplement 1 to supplement 2

    Change  Panel        Operation  Hours    Price
    added   left fender  paint      +2.20  +136.40

                           Hours    Price
    Total of supplement 1   2.80   173.60
    Net change             +2.20  +136.40
    Total of supplement 2   5.00   310.00

    Overall, from the original to supplement 2: +2.20 hours, +136.40

    Overlaps not deducted in supplement 2:
      hood + left fender, 0.40 hours: BOTH PANELS ARE PAINTED, but it was last declared in the original.

    """

  s0 = estimate_text(0, [overlap, hood])
  s1 = estimate_text(1, [hood])
  s2 = estimate_text(2, [hood, fender])
  expect run_on([("s2", s2), ("s0", s0), ("s1", s1)]) == CommandResult { stdout: expected }
}

test "an overlap that's dropped, and then declared again and deducted, isn't listed" {
  expected = """
    Estimate A

    From the original to supplement 1

    Change  Panel        Operation  Hours    Price
    added   left fender  paint      +2.20  +136.40

    The overlap hood + left fender is no longer declared, THOUGH BOTH PANELS ARE PAINTED.

                           Hours    Price
    Total of the original   2.80   173.60
    Net change             +2.20  +136.40
    Total of supplement 1   5.00   310.00

    From supplement 1 to supplement 2

    Change  Panel               Operation  Hours   Price
    added   hood + left fender  deduct     -0.40  -24.80

    The overlap hood + left fender is now declared, at 0.40 hours.

                           Hours   Price
    Total of supplement 1   5.00  310.00
    Net change             -0.40  -24.80
    Total of supplement 2   4.60  285.20

    Overall, from the original to supplement 2: +1.80 hours, +111.60

    """

  s0 = estimate_text(0, [overlap, hood])
  s1 = estimate_text(1, [hood, fender])
  s2 = estimate_text(2, [overlap, hood, fender, deduction])
  expect run_on([("s0", s0), ("s1", s1), ("s2", s2)]) == CommandResult { stdout: expected }
}

test "the list has each pair once, in order, with its latest declaration" {
  expected = """
    Estimate A

    From the original to supplement 1

    No lines changed.

    The overlap hood + leftfender is now 0.30 hours, and was 0.40.

                           Hours   Price
    Total of the original   2.80  173.60
    Net change              0.00    0.00
    Total of supplement 1   2.80  173.60

    From supplement 1 to supplement 4

    Change  Panel                Operation  Hours    Price
    added   hood + right fender  deduct     -0.40   -24.80
    added   left fender          paint      +2.20  +136.40
    added   right fender         paint      +2.20  +136.40

    The overlap hood + leftfender is no longer declared, THOUGH BOTH PANELS ARE PAINTED.
    The overlap hood + right fender is now declared, at 0.40 hours.
    The overlap hood + roof is now declared, at 0.20 hours.
    The overlap roof + trunk is now declared, at 0.30 hours.

                           Hours    Price
    Total of supplement 1   2.80   173.60
    Net change             +4.00  +248.00
    Total of supplement 4   6.80   421.60

    Overall, from the original to supplement 4: +4.00 hours, +248.00

    Overlaps not deducted in supplement 4:
      hood + left fender, 0.30 hours: BOTH PANELS ARE PAINTED, but it was last declared in supplement 1.
      hood + roof, 0.20 hours: no paint line for roof.
      roof + trunk, 0.30 hours: no paint line for roof or trunk.

    """

  s0 = estimate_text(0, [overlap, hood])
  s1 = estimate_text(1, ["overlap LeftFender + Hood | 0.3", hood])
  s4 = estimate_text(4, [
    "overlap trunk + roof | 0.3",
    "overlap roof + hood | 0.2",
    "overlap Hood + Roof | 0.20",
    "overlap right fender + hood | 0.4",
    hood,
    fender,
    "3 | right fender | paint | 2.2 | 136.40",
    "4 | hood + right fender | deduct | -0.4 | -24.80",
  ])
  expect run_on([("s0", s0), ("s1", s1), ("s4", s4)]) == CommandResult { stdout: expected }
}
