// LT, LH, RT and RH, which are sides as the whole first word of a panel's name, and nowhere else.
import server/scenarios { CommandResult }
import ../helpers { estimate_text }
import ../main { run_on }
import ./samples { hood, overlap }

with scenarios

test "painting LT fender makes the left fender's deduction due" {
  expected = """
    s1: rejected: shared paint labor on hood + left fender is billed twice: 0.40 hours must be deducted
      s1:3: overlap hood + left fender | 0.4
      s1:4: 1 | hood | paint | 2.8 | 173.60
      s1:6: 5 | LT fender | paint | 2.2 | 136.40

    """

  repair = "4 | left fender | repair | 2 | 124.00"
  s0 = estimate_text(0, [overlap, hood, repair])
  s1 = estimate_text(1, [overlap, hood, repair, "5 | LT fender | paint | 2.2 | 136.40"])
  expect run_on([("s0", s0), ("s1", s1)]) == CommandResult { exit_code: 1, stderr: expected }
}

test "respacing a side doesn't get out of a deduction" {
  declared = each("left fender", "LT fender", "LH_fender")
  painted = each("leftfender", "LH fen der", "LT-Fender")
  s0 = estimate_text(0, [
    "overlap hood + {declared} | 0.4",
    hood,
    "2 | {painted} | paint | 2 | 124",
  ])
  expect run_on([("s0", s0)]) is CommandResult { exit_code: 1, stdout: "", stderr, .. }
    and stderr.contains("billed twice")
}

test "an overlap can't be deducted again by shortening its side" {
  file = """
    estimate CLM-9
    supplement 0
    overlap hood + left fender | 0.4
    1 | hood | paint | 2.8 | 173.60
    2 | left fender | paint | 2.2 | 136.40
    3 | hood + left fender | deduct | -0.4 | -24.80
    4 | hood + LT fender | deduct | -0.4 | -24.80
    """

  expected = """
    a: rejected: the overlap hood + left fender is deducted more than once
      a:3: overlap hood + left fender | 0.4
      a:4: 1 | hood | paint | 2.8 | 173.60
      a:5: 2 | left fender | paint | 2.2 | 136.40
      a:6: 3 | hood + left fender | deduct | -0.4 | -24.80
      a:7: 4 | hood + LT fender | deduct | -0.4 | -24.80

    """

  expect run_on([("a", file)]) == CommandResult { exit_code: 1, stderr: expected }
}

test "a panel can't overlap itself by shortening its side" {
  file = """
    estimate CLM-9
    supplement 0
    overlap LT door + left door | 0.4
    1 | left door | paint | 2.4 | 148.80
    """

  expected = """
    a: expected two different panels, as in: hood + left fender
      a:3: overlap LT door + left door | 0.4

    """

  expect run_on([("a", file)]) == CommandResult { exit_code: 2, stderr: expected }
}

test "shortening a side is no change to a line, a deduction or an overlap" {
  earlier = """
    estimate CLM-9
    supplement 0
    overlap hood + left fender | 0.4
    1 | hood | paint | 2.8 | 173.60
    2 | left fender | paint | 2.2 | 136.40
    3 | hood + left fender | deduct | -0.4 | -24.80
    4 | RH door | repair | 2 | 124.00
    """

  later = """
    estimate CLM-9
    supplement 1
    overlap LT Fender + hood | 0.4
    1 | hood | paint | 2.8 | 173.60
    2 | lh fender | paint | 2.2 | 136.40
    3 | hood + Lt Fender | deduct | -0.4 | -24.80
    4 | RT Door | repair | 2 | 124.00
    """

  expected = """
    Estimate CLM-9

    From the original to supplement 1

    No lines changed.

                           Hours   Price
    Total of the original   6.60  409.20
    Net change              0.00    0.00
    Total of supplement 1   6.60  409.20

    """

  expect run_on([("a", earlier), ("b", later)]) == CommandResult { stdout: expected }
}

test "changes are shown and ordered with their sides spelled out" {
  earlier = """
    estimate CLM-9
    supplement 0
    1 | right door | repair | 2 | 124.00
    2 | LH mirror | refit | 0.3 | 18.60
    """

  later = """
    estimate CLM-9
    supplement 1
    1 | roof | repair | 1 | 62.00
    2 | RT Door | repair | 3.5 | 217.00
    3 | lower grille | replace | 0.5 | 131.00
    4 | RH headlamp | align | 0.5 | 31.00
    5 | LT mirror | replace | 0.6 | 237.20
    """

  expected = """
    Estimate CLM-9

    From the original to supplement 1

    Change   Panel           Operation  Hours    Price
    removed  left mirror     refit      -0.30   -18.60
    added    left mirror     replace    +0.60  +237.20
    added    lower grille    replace    +0.50  +131.00
    changed  right door      repair     +1.50   +93.00  was 2.00 hours, 124.00; now 3.50 hours, 217.00
    added    right headlamp  align      +0.50   +31.00
    added    roof            repair     +1.00   +62.00

                           Hours    Price
    Total of the original   2.30   142.60
    Net change             +3.80  +535.60
    Total of supplement 1   6.10   678.20

    """

  expect run_on([("a", earlier), ("b", later)]) == CommandResult { stdout: expected }
}

test "a rejection spells out the sides, and quotes the lines as they're written" {
  file = """
    estimate CLM-9
    supplement 0
    overlap RT door + right fender | 0.4
    1 | right door | paint | 2.4 | 148.80
    2 | RH Fender | paint | 2.2 | 136.40
    """

  expected = """
    a: rejected: shared paint labor on right door + right fender is billed twice: 0.40 hours must be deducted
      a:3: overlap RT door + right fender | 0.4
      a:4: 1 | right door | paint | 2.4 | 148.80
      a:5: 2 | RH Fender | paint | 2.2 | 136.40

    """

  expect run_on([("a", file)]) == CommandResult { exit_code: 1, stderr: expected }
}

test "with rates, a shortened side is deducted, and is spelled out in the list" {
  file = """
    estimate CLM-9
    supplement 0
    rate body | 62.00
    rate paint | 58.50
    overlap hood + RT fender | 0.4
    overlap LH fender + hood | 0.4
    1 | hood | paint | 2.8 | 163.80
    2 | right fender | paint | 2.2 | 128.70
    3 | RH fender + hood | deduct | -0.4 | -23.40
    4 | LT fender | repair | 1 | 62.00
    """

  expected = """
    Estimate CLM-9

    Accepted the original: 5.60 hours, 331.10

    In the original  Hours   Rate   Price
    Body labor        1.00  62.00   62.00
    Paint labor       4.60  58.50  269.10
    Parts                            0.00

    Overlaps not deducted in the original:
      hood + left fender, 0.40 hours: no paint line for left fender.

    """

  expect run_on([("a", file)]) == CommandResult { stdout: expected }
}

test "a shortened side that isn't a whole word is another panel, and is listed" {
  (declared, painted, unpainted) = each(
    ("left fender", "LTfender", "left fender"),
    ("LT fender", "L H fender", "left fender"),
    ("LHfender", "LTfender", "lhfender"),
    ("LHfender", "LT-Fender", "lhfender"),
  )

  s0 = estimate_text(0, [
    "overlap hood + {declared} | 0.4",
    hood,
    "2 | {painted} | paint | 2 | 124",
  ])
  expect run_on([("s0", s0)]) is CommandResult { exit_code: 0, stdout, stderr: "", .. }
    and stdout.ends_with("  hood + {unpainted}, 0.40 hours: no paint line for {unpainted}.\n")
}

test "no other abbreviation is read, and a left panel isn't a right one" {
  earlier = """
    estimate CLM-9
    supplement 0
    1 | left fender | repair | 2 | 124.00
    2 | LT door | repair | 1 | 62.00
    """

  later = """
    estimate CLM-9
    supplement 1
    1 | L fender | repair | 2 | 124.00
    2 | RT door | repair | 1 | 62.00
    3 | fender LT | refit | 0.5 | 31.00
    4 | RTV sealant | supply | 0 | 8.25
    5 | bolt | supply | 0 | 1.50
    """

  expected = """
    Estimate CLM-9

    From the original to supplement 1

    Change   Panel        Operation  Hours    Price
    added    bolt         supply      0.00    +1.50
    added    fender lt    refit      +0.50   +31.00
    removed  left door    repair     -1.00   -62.00
    removed  left fender  repair     -2.00  -124.00
    added    l fender     repair     +2.00  +124.00
    added    right door   repair     +1.00   +62.00
    added    rtv sealant  supply      0.00    +8.25

                           Hours   Price
    Total of the original   3.00  186.00
    Net change             +0.50  +40.75
    Total of supplement 1   3.50  226.75

    """

  expect run_on([("a", earlier), ("b", later)]) == CommandResult { stdout: expected }
}

test "R trim isn't the right rim, and LTfender isn't the left fender" {
  s0 = """
    estimate CLM-31
    supplement 0
    overlap right door + R trim | 0.2
    overlap hood + left fender | 0.4
    overlap RTV sealant + roof | 0.1
    1 | RT door | paint | 2 | 124.00
    2 | right rim | paint | 1 | 62.00
    3 | hood | paint | 2.8 | 173.60
    4 | LTfender | paint | 2.2 | 136.40
    """

  expected = """
    Estimate CLM-31

    Accepted the original: 8.00 hours, 496.00

    Overlaps not deducted in the original:
      hood + left fender, 0.40 hours: no paint line for left fender.
      right door + r trim, 0.20 hours: no paint line for r trim.
      roof + rtv sealant, 0.10 hours: no paint line for roof or rtv sealant.

    """

  expect run_on([("s0", s0)]) == CommandResult { stdout: expected }
}

test "parts whose names only start like a shortened side are told apart" {
  s0 = """
    estimate CLM-31
    supplement 0
    1 | L hub | replace | 1 | 200.00
    2 | LHD mirror | replace | 1 | 200.00
    3 | LTD mirror | replace | 1 | 300.00
    4 | R track | replace | 1 | 150.00
    5 | LT-door | repair | 2 | 124.00
    """

  s1 = """
    estimate CLM-31
    supplement 1
    1 | L tub | replace | 1 | 200.00
    2 | LHD mirror | replace | 1 | 200.00
    3 | LTD mirror | replace | 1 | 350.00
    4 | right rack | replace | 1 | 150.00
    5 | leftdoor | repair | 2 | 124.00
    """

  expected = """
    Estimate CLM-31

    From the original to supplement 1

    Change   Panel       Operation  Hours    Price
    removed  l hub       replace    -1.00  -200.00
    changed  ltd mirror  replace     0.00   +50.00  was 1.00 hours, 300.00; now 1.00 hours, 350.00
    added    l tub       replace    +1.00  +200.00
    added    right rack  replace    +1.00  +150.00
    removed  r track     replace    -1.00  -150.00

                           Hours     Price
    Total of the original   6.00    974.00
    Net change              0.00    +50.00
    Total of supplement 1   6.00  1,024.00

    """

  expect run_on([("s0", s0), ("s1", s1)]) == CommandResult { stdout: expected }
}
