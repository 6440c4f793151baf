import ./helpers { estimate_text }
import ./parser

fn revision(supplement: Int, lines: [Str]) -> Accepted {
  overlaps.accept(parser.parse(estimate_text(supplement, lines)))
}

const hood = "1 | hood | repair | 2 | 124"
const grille = "2 | grille | replace | 0.5 | 1240.50"

expect render([revision(3, [hood, grille])])
  == "Estimate A\n\nAccepted supplement 3: 2.50 hours, 1,364.50\n"

test "each change is shown with its effect on the totals" {
  later = revision(1, ["1 | hood | repair | 3 | 186", "2 | hood | paint | 2.8 | 173.60"])
  expect render([revision(0, [hood, grille]), later]) == """
    Estimate A

    From the original to supplement 1

    Change   Panel   Operation  Hours      Price
    removed  grille  replace    -0.50  -1,240.50
    added    hood    paint      +2.80    +173.60
    changed  hood    repair     +1.00     +62.00  was 2.00 hours, 124.00; now 3.00 hours, 186.00

                           Hours      Price
    Total of the original   2.50   1,364.50
    Net change             +3.30  -1,004.90
    Total of supplement 1   5.80     359.60

    """
}

test "three revisions make two comparisons and an overall change" {
  expect render([revision(1, []), revision(2, [hood]), revision(4, [hood])]) == """
    Estimate A

    From supplement 1 to supplement 2

    Change  Panel  Operation  Hours    Price
    added   hood   repair     +2.00  +124.00

                           Hours    Price
    Total of supplement 1   0.00     0.00
    Net change             +2.00  +124.00
    Total of supplement 2   2.00   124.00

    From supplement 2 to supplement 4

    No lines changed.

                           Hours   Price
    Total of supplement 2   2.00  124.00
    Net change              0.00    0.00
    Total of supplement 4   2.00  124.00

    Overall, from supplement 1 to supplement 4: +2.00 hours, +124.00

    """
}

test "changes to the declared overlaps are noted" {
  before = revision(1, [
    "overlap c + d | 0.4",
    "overlap a + b | 0.4",
    "overlap e + f | 0.4",
    "1 | a | paint | 1 | 62",
  ])

  after = revision(2, [
    "overlap f + e | 0.4",
    "overlap d + c | 0.2",
    "overlap b + c | 1",
    "1 | a | paint | 1 | 62",
  ])

  expect render([before, after]).contains("""
    No lines changed.

    The overlap a + b is no longer declared.
    The overlap b + c is now declared, at 1.00 hours.
    The overlap c + d is now 0.20 hours, and was 0.40.


    """)
}

test "dropping an overlap along with its deduction gets a warning" {
  paint = ["1 | a | paint | 1 | 62", "2 | b | paint | 1 | 62"]
  before = revision(1, paint + ["overlap a + b | 0.4", "3 | a + b | deduct | -0.4 | -24.80"])
  expect render([before, revision(2, paint)])
    .contains("The overlap a + b is no longer declared, THOUGH BOTH PANELS ARE PAINTED.\n")
}

test "a panel is spelled as in the revision that has the line or the overlap" {
  before = revision(1, [
    "overlap a pillar + roof | 0.4",
    "1 | a pillar | repair | 1 | 62",
    "2 | leftfender | repair | 1 | 62",
  ])

  after = revision(2, [
    "overlap hood + leftfender | 0.4",
    "1 | abs module | replace | 1 | 62",
    "2 | Left Fender | repair | 1 | 63",
  ])

  expect render([before, after]).contains("""
    added    abs module   replace    +1.00  +62.00
    removed  a pillar     repair     -1.00  -62.00
    changed  left fender  repair      0.00   +1.00  was 1.00 hours, 62.00; now 1.00 hours, 63.00

    The overlap a pillar + roof is no longer declared.
    The overlap hood + left fender is now declared, at 0.40 hours.
    """)
}

test "the list is spelled as in the last revision, and ordered and written as the notes are" {
  before = revision(1, ["overlap left fender + a pillar | 1200"])
  after = revision(2, [
    "overlap Rear-Door + abs module | 0.5",
    "1 | APillar | paint | 1 | 62",
    "2 | leftfender | paint | 1 | 62",
  ])

  expect render([before, after]).ends_with("""

    Overlaps not deducted in supplement 2:
      abs module + rear door, 0.50 hours: no paint line for abs module or rear door.
      apillar + leftfender, 1,200.00 hours: BOTH PANELS ARE PAINTED, but it was last declared in supplement 1.

    """)
}

test "the largest swings between revisions are printed to the cent" {
  owed = ["1 | a | supply | 10000000000000000 | 9999999999999999.99", "2 | b | supply | 0 | 0.01"]
  credited = ["1 | c | supply | 0 | -10000000000000000"]
  text =
    render([revision(0, credited), revision(1, owed), revision(2, credited), revision(3, owed)])
  expect text.lines().filter(row => row.starts_with("Net")).map(row => row.words().list()[3])
    == ["+20,000,000,000,000,000.00", "-20,000,000,000,000,000.00", "+20,000,000,000,000,000.00"]
  expect text.ends_with(": +10,000,000,000,000,000.00 hours, +20,000,000,000,000,000.00\n")
}

fn rated(supplement: Int, body: Str, paint: Str, lines: [Str]) -> Accepted {
  rates = ["rate paint | {paint}", "rate body | {body}"]
  revision(supplement, [rates[0][..], rates[1][..]] + lines)
}

test "with rates, each change is split into work, rate and parts" {
  before = rated(0, "62", "50", [hood, grille, "3 | clip | supply | 0 | 1"])
  after = rated(1, "65", "50", [
    "1 | hood | repair | 3 | 200",
    "2 | hood | paint | 2 | 130",
    "3 | clip | supply | 0 | 1",
  ])

  expect render([before, after]).contains("""
    Change   Panel   Operation  Hours      Price     Work   Rate      Parts
    removed  grille  replace    -0.50  -1,240.50   -31.00   0.00  -1,209.50
    added    hood    paint      +2.00    +130.00  +100.00   0.00     +30.00
    changed  hood    repair     +1.00     +76.00   +62.00  +9.00      +5.00  was 2.00 hours, 124.00; now 3.00 hours, 200.00

    The body rate is now 65.00, and was 62.00.

                           Hours      Price     Work   Rate      Parts
    Total of the original   2.50   1,365.50
    Net change             +2.50  -1,034.50  +131.00  +9.00  -1,174.50
    Total of supplement 1   5.00     331.00

    """)
}

test "each side's labor is rounded before the two are compared" {
  before = rated(0, "1", "58.50", ["1 | hood | paint | 0.25 | 14.63"])
  after = rated(1, "1", "58.51", ["1 | hood | paint | 0.5 | 29.26"])
  expect render([before, after]).contains("+0.25  +14.63  +14.62  +0.01   0.00  was")
}

test "rates that change are noted ahead of the overlaps, and don't make a line a change" {
  after = rated(1, "60", "1200", [hood, "overlap a + b | 0.2"])
  expect render([rated(0, "62", "58.5", [hood]), after]).contains("""
    No lines changed.

    The body rate is now 60.00, and was 62.00.
    The paint rate is now 1,200.00, and was 58.50.
    The overlap a + b is now declared, at 0.20 hours.

    """)
}

test "a rate that's only written another way isn't noted" {
  expect not render([rated(0, "62", "58.5", []), rated(1, "62.00", "58.50", [])]).contains("is now")
}

test "the breakdown has all three rows, even for an original with no lines" {
  expect render([rated(0, "62", "58.5", [])]).ends_with("""
    Accepted the original: 0.00 hours, 0.00

    In the original  Hours   Rate  Price
    Body labor        0.00  62.00   0.00
    Paint labor       0.00  58.50   0.00
    Parts                           0.00

    """)
}

test "with rates, the largest swings in labor and parts are printed to the cent" {
  credited = rated(0, "9999.99", "1", ["1 | a | repair | 1000000 | -10000000000000000"])
  owed = rated(1, "1", "9999.99", ["1 | a | repair | 1000000 | 10000000000000000"])
  rows = render([credited, owed]).lines().map(row => row.words().list().join(" "))
  expect rows.has(
    "Net change 0.00 +20,000,000,000,000,000.00 0.00 -9,998,990,000.00 +20,000,009,998,990,000.00"
  )

  expect render([credited]).ends_with(" -10,000,009,999,990,000.00\n")
}

// The rest of these tests are about the order of the changes, the notes and the closing list.

test "a panel's work comes ahead of its deductions, and those ahead of a longer name" {
  later = revision(1, [
    "overlap roof + hood | 0.4",
    "1 | hood #2 | supply | 0 | 1",
    "2 | roof + hood | deduct | -0.4 | -1",
    "3 | roof | paint | 1 | 1",
    "4 | hood | supply | 0 | 1",
    "5 | hood | paint | 1 | 1",
  ])

  expect render([revision(0, []), later]).contains("""
    added   hood         paint      +1.00  +1.00
    added   hood         supply      0.00  +1.00
    added   hood + roof  deduct     -0.40  -1.00
    added   hood #2      supply      0.00  +1.00
    added   roof         paint      +1.00  +1.00
    """)
}

test "a name that only starts like a side keeps its place among the changes" {
  names = ["rtv sealant", "roof", "rheostat", "RT door", "L trim", "lower grille", "LT door", "rib"]
  lines: List<Text> = names.map(name => "1 | {name} | supply | 0 | 1")
  later = revision(1, lines)
  expected = """
    added   left door     supply      0.00  +1.00
    added   lower grille  supply      0.00  +1.00
    added   l trim        supply      0.00  +1.00
    added   rheostat      supply      0.00  +1.00
    added   rib           supply      0.00  +1.00
    added   right door    supply      0.00  +1.00
    added   roof          supply      0.00  +1.00
    added   rtv sealant   supply      0.00  +1.00
    """

  expect render([revision(0, []), later]).contains(expected)
  expect render([later, revision(2, [])])
    .contains(expected.replace("added ", "removed").replace("+", "-"))
}

test "a name that only starts like a side keeps its place in a pair, the notes and the list" {
  pairs = ["RTV seam + trunk", "RTV seam + roof", "roof + RT door"]
  lines: List<Text> = pairs.map(pair => "overlap {pair} | 0.4")
  later = revision(1, lines)
  text = render([revision(0, []), later])
  expect text.contains("""
    The overlap right door + roof is now declared, at 0.40 hours.
    The overlap roof + rtv seam is now declared, at 0.40 hours.
    The overlap rtv seam + trunk is now declared, at 0.40 hours.
    """)

  expect text.ends_with("""
      right door + roof, 0.40 hours: no paint line for right door or roof.
      roof + rtv seam, 0.40 hours: no paint line for roof or rtv seam.
      rtv seam + trunk, 0.40 hours: no paint line for rtv seam or trunk.

    """)

  expect render([later, revision(2, [])]).contains("""
    The overlap right door + roof is no longer declared.
    The overlap roof + rtv seam is no longer declared.
    The overlap rtv seam + trunk is no longer declared.
    """)
}

// Some of these only start like a side, and would move if they were read as one. Others would move
// if their spaces counted, or if their sides weren't spelled out.
table Awkward | typed: Str    | shown: Str {
  left_door   | "LH door"     | "left door"
  lens        | "lens"        | "lens"
  lhd_mirror  | "LHD mirror"  | "lhd mirror"
  lower_trim  | "lower trim"  | "lower trim"
  l_trim      | "L trim"      | "l trim"
  rheostat    | "rheostat"    | "rheostat"
  rib         | "rib"         | "rib"
  right_door  | "RT door"     | "right door"
  roof        | "roof"        | "roof"
  r_trim      | "R trim"      | "r trim"
  rtv_sealant | "RTV sealant" | "rtv sealant"
}

// The pair that each of the rows that start with `lead` is about.
fn pairs_in(text: Str, lead: Str, end: Str) -> List<Text> {
  text.lines().filter_map(row => Text((try row.strip_prefix(lead)).cut_text(end).0))
}

// The table above is in alphabetical order, ignoring spaces, so a name's position is its place.
fn check_order(pairs: [(Awkward, Awkward)]) {
  var overlap_lines = List<Text>(), places = Set<(Int, Int)>()
  for (a, b) in pairs {
    if a == b or places.has((min(Int(a), Int(b)), max(Int(a), Int(b)))) { continue }
    places.add((min(Int(a), Int(b)), max(Int(a), Int(b))))
    overlap_lines.push("overlap {a.typed} + {b.typed} | 0.4")
  }

  expected: List<Text> =
    places.keys().sorted().map(((a, b)) => "{Awkward.all[a].shown} + {Awkward.all[b].shown}")
  paint: List<Text> = Awkward.all.map(name => "1 | {name.typed} | paint | 1 | 1")
  (bare, declared) = (revision(0, []), revision(1, overlap_lines))
  for text in [render([bare, declared]), render([declared, revision(2, paint)])] {
    expect pairs_in(text, "The overlap ", " is ") == expected
    expect pairs_in(text.cut_text("not deducted").1 else "", "  ", ",") == expected
  }

  expect render([declared]).lines().filter_map(row => Text(try row.cut_text("paint line for ").1))
    == expected.map(pair => "{pair.replace("+", "or")}.")

  // New, dropped and altered overlaps are noted in one order, and not kind by kind.
  (a, b) = (overlap_lines.size / 3, overlap_lines.size * 2 / 3)
  shrunk: List<Text> = overlap_lines[a..].map(line => line.replace("0.4", "0.3"))
  later = revision(2, shrunk)
  expect pairs_in(render([revision(1, overlap_lines[..b]), later]), "The overlap ", " is ")
    == expected
}

test "the notes and the list are in order of the names shown" (pairs: List<(Awkward, Awkward)>) {
  check_order(pairs)
}

test "the notes and the list are in order when every name overlaps every other" {
  pairs = Awkward.all.flat_map(a => Awkward.all.map(b => (a, b)))
  check_order(pairs.reversed())
}
