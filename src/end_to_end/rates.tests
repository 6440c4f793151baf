// What rates add to the report: Work, Rate and Parts, the notes on rates, and the breakdown.
import server/scenarios { CommandResult }
import ../main { run_on }
import ./samples { rated_original, rated_supplement_1 }

with scenarios

test "with rates, the changes are split and the last revision is broken down" {
  expected = """
    Estimate CLM-20417

    From the original to supplement 1

    Change   Panel               Operation  Hours    Price     Work    Rate    Parts
    changed  front bumper        replace     0.00   +44.50     0.00   +4.50   +40.00  was 1.50 hours, 512.40; now 1.50 hours, 556.90
    removed  headlamp            align      -0.50   -31.00   -31.00    0.00     0.00
    added    hood                paint      +2.80  +253.40  +163.80    0.00   +89.60
    added    hood                replace    +1.20  +692.75   +74.40   +3.60  +614.75
    added    hood + left fender  deduct     -0.40   -23.40   -23.40    0.00     0.00
    changed  left fender         repair     +1.50  +103.50   +93.00  +10.50     0.00  was 2.00 hours, 124.00; now 3.50 hours, 227.50

    The body rate is now 65.00, and was 62.00.

                           Hours      Price     Work    Rate    Parts
    Total of the original   6.20     796.10
    Net change             +4.60  +1,039.75  +276.80  +18.60  +744.35
    Total of supplement 1  10.80   1,835.85

    In supplement 1  Hours   Rate     Price
    Body labor        6.20  65.00    403.00
    Paint labor       4.60  58.50    269.10
    Parts                          1,163.75

    """

  expect run_on([("s1", rated_supplement_1), ("s0", rated_original)])
    == CommandResult { stdout: expected }
}

test "a single revision is broken down, with its labor rounded line by line" {
  file = """
    estimate A
    supplement 2
    overlap hood + roof | 0.25
    overlap roof + trunk | 0.4
    overlap hood + mirror | 0.4
    overlap hood + grille | 0.2
    overlap door + roof | 0.3
    1 | hood | paint | 2.0 | 117.00
    2 | roof | paint | 3.0 | 175.50
    3 | trunk | paint | 1.25 | 113.13
    4 | mirror | paint | 0.5 | 10.00
    5 | grille | paint | 0.75 | 0
    6 | door | blend | 1.25 | 73.13
    7 | roof + hood | deduct | -0.25 | -14.63
    8 | roof + trunk | deduct | -0.4 | -36.20
    9 | hood + mirror | deduct | -0.4 | -10.00
    10 | grille + hood | deduct | -0.2 | 0
    RATE Paint|58.5
    rate body | 62
    """

  expected = """
    Estimate A

    Accepted supplement 2: 7.50 hours, 427.93

    In supplement 2  Hours   Rate   Price
    Body labor        0.00  62.00    0.00
    Paint labor       7.50  58.50  438.76
    Parts                          -10.83

    Overlaps not deducted in supplement 2:
      door + roof, 0.30 hours: no paint line for door.

    """

  expect run_on([("a", file)]) == CommandResult { stdout: expected }
}

test "new rates alone change no line, but do change the breakdown" {
  earlier = """
    estimate A
    supplement 0
    rate body | 62
    rate paint | 58.50
    1 | hood | repair | 2.0 | 124.00
    2 | hood | paint | 2.0 | 117.00
    """

  later = """
    estimate A
    supplement 1
    rate body | 60
    rate paint | 61
    overlap hood + roof | 0.2
    7 | hood | paint | 2.0 | 117.00
    8 | hood | repair | 2.0 | 124.00
    """

  expected = """
    Estimate A

    From the original to supplement 1

    No lines changed.

    The body rate is now 60.00, and was 62.00.
    The paint rate is now 61.00, and was 58.50.
    The overlap hood + roof is now declared, at 0.20 hours.

                           Hours   Price  Work  Rate  Parts
    Total of the original   4.00  241.00
    Net change              0.00    0.00  0.00  0.00   0.00
    Total of supplement 1   4.00  241.00

    In supplement 1  Hours   Rate   Price
    Body labor        2.00  60.00  120.00
    Paint labor       2.00  61.00  122.00
    Parts                           -1.00

    Overlaps not deducted in supplement 1:
      hood + roof, 0.20 hours: no paint line for roof.

    """

  expect run_on([("a", earlier), ("b", later)]) == CommandResult { stdout: expected }
}

test "the breakdown follows the overall difference" {
  first = """
    estimate A
    supplement 0
    rate body | 62
    rate paint | 58.50
    overlap hood + roof | 0.25
    1 | hood | paint | 2.0 | 117.00
    2 | roof | paint | 3.0 | 175.50
    3 | hood + roof | deduct | -0.25 | -14.63
    4 | glass | sublet | 0 | 1200.00
    """

  second = """
    estimate A
    supplement 1
    rate body | 62
    rate paint | 62.10
    overlap hood + roof | 0.25
    1 | hood | paint | 2.0 | 124.20
    2 | roof | paint | 3.0 | 186.30
    3 | hood + roof | deduct | -0.25 | -15.53
    4 | glass | sublet | 0 | 1200.00
    """

  third = """
    estimate A
    supplement 2
    rate body | 62
    rate paint | 62.10
    1 | hood | paint | 2.0 | 124.20
    2 | roof | blend | 1.5 | 93.15
    4 | glass | sublet | 0 | 1150.00
    """

  expected = """
    Estimate A

    From the original to supplement 1

    Change   Panel        Operation  Hours   Price  Work    Rate  Parts
    changed  hood         paint       0.00   +7.20  0.00   +7.20   0.00  was 2.00 hours, 117.00; now 2.00 hours, 124.20
    changed  hood + roof  deduct      0.00   -0.90  0.00   -0.90   0.00  was -0.25 hours, -14.63; now -0.25 hours, -15.53
    changed  roof         paint       0.00  +10.80  0.00  +10.80   0.00  was 3.00 hours, 175.50; now 3.00 hours, 186.30

    The paint rate is now 62.10, and was 58.50.

                           Hours     Price  Work    Rate  Parts
    Total of the original   4.75  1,477.87
    Net change              0.00    +17.10  0.00  +17.10   0.00
    Total of supplement 1   4.75  1,494.97

    From supplement 1 to supplement 2

    Change   Panel        Operation  Hours    Price     Work  Rate   Parts
    changed  glass        sublet      0.00   -50.00     0.00  0.00  -50.00  was 0.00 hours, 1,200.00; now 0.00 hours, 1,150.00
    removed  hood + roof  deduct     +0.25   +15.53   +15.53  0.00    0.00
    added    roof         blend      +1.50   +93.15   +93.15  0.00    0.00
    removed  roof         paint      -3.00  -186.30  -186.30  0.00    0.00

    The overlap hood + roof is no longer declared.

                           Hours     Price    Work  Rate   Parts
    Total of supplement 1   4.75  1,494.97
    Net change             -1.25   -127.62  -77.62  0.00  -50.00
    Total of supplement 2   3.50  1,367.35

    Overall, from the original to supplement 2: -1.25 hours, -110.52

    In supplement 2  Hours   Rate     Price
    Body labor        0.00  62.00      0.00
    Paint labor       3.50  62.10    217.35
    Parts                          1,150.00

    """

  expect run_on([("a", first), ("b", second), ("c", third)]) == CommandResult { stdout: expected }
}

test "the most hours at the highest and lowest rates" {
  earlier = """
    estimate A
    supplement 0
    rate body | 1.00
    rate paint | 9999.99
    1 | hood | repair | 1000000 | 1000000.00
    """

  later = """
    estimate A
    supplement 1
    rate body | 9999.99
    rate paint | 1
    1 | hood | paint | 1000000 | 0
    """

  expected = """
    Estimate A

    From the original to supplement 1

    Change   Panel  Operation          Hours          Price               Work               Rate          Parts
    added    hood   paint      +1,000,000.00           0.00  +9,999,990,000.00  -9,998,990,000.00  -1,000,000.00
    removed  hood   repair     -1,000,000.00  -1,000,000.00      -1,000,000.00               0.00           0.00

    The body rate is now 9,999.99, and was 1.00.
    The paint rate is now 1.00, and was 9,999.99.

                                  Hours          Price               Work               Rate          Parts
    Total of the original  1,000,000.00   1,000,000.00
    Net change                     0.00  -1,000,000.00  +9,998,990,000.00  -9,998,990,000.00  -1,000,000.00
    Total of supplement 1  1,000,000.00           0.00

    In supplement 1         Hours      Rate          Price
    Body labor               0.00  9,999.99           0.00
    Paint labor      1,000,000.00      1.00   1,000,000.00
    Parts                                    -1,000,000.00

    """

  expect run_on([("a", earlier), ("b", later)]) == CommandResult { stdout: expected }
}
