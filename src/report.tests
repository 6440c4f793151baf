import ./parser

fn revision(supplement: Int, lines: [Str]) -> Accepted {
  overlaps.accept(parser.parse("estimate A\nsupplement {supplement}\n{lines.join("\n")}"))
}

const hood = "1 | hood | repair | 2 | 124"
const grille = "2 | grille | replace | 0.5 | 1240.50"

expect render([revision(3, [hood, grille])])
  == "Estimate A\n\nAccepted supplement 3: 2.50 hours, 1,364.50\n"

test "each change is shown with its effect on the totals" {
  later = revision(1, ["1 | hood | repair | 3 | 186", "2 | hood | paint | 2.8 | 173.60"])
  expect render([revision(0, [hood, grille]), later]) == """
    Estimate A

    From the original to supplement 1

    Change   Panel   Operation  Hours      Price
    removed  grille  replace    -0.50  -1,240.50
    added    hood    paint      +2.80    +173.60
    changed  hood    repair     +1.00     +62.00  was 2.00 hours, 124.00; now 3.00 hours, 186.00

                           Hours      Price
    Total of the original   2.50   1,364.50
    Net change             +3.30  -1,004.90
    Total of supplement 1   5.80     359.60

    """
}

test "three revisions make two comparisons and an overall change" {
  expect render([revision(1, []), revision(2, [hood]), revision(4, [hood])]) == """
    Estimate A

    From supplement 1 to supplement 2

    Change  Panel  Operation  Hours    Price
    added   hood   repair     +2.00  +124.00

                           Hours    Price
    Total of supplement 1   0.00     0.00
    Net change             +2.00  +124.00
    Total of supplement 2   2.00   124.00

    From supplement 2 to supplement 4

    No lines changed.

                           Hours   Price
    Total of supplement 2   2.00  124.00
    Net change              0.00    0.00
    Total of supplement 4   2.00  124.00

    Overall, from supplement 1 to supplement 4: +2.00 hours, +124.00

    """
}
