import ./helpers { characters }

fn panel(typed: Str) -> Panel? { Name.read(typed)?.panel }

test "a panel has one spelling" {
  typed = each(
    "left fender",
    "  LEFT \t Fender ",
    "left-fender",
    "left_fender",
    "left\u{2010}fender",
    "left\u{2011}fender",
    "left \u{2013} fender",
    "left\u{2015}fender",
    "left\u{a0}fender",
    "left fen\u{200b}der",
    "\u{ff4c}eft fender",
  )

  expect Name.read(typed) == Name { panel: Panel("leftfender"), spelling: "left fender" }
}

expect panel(each("leftfender", "LeftFender", "left\u{200b}fender", "le ft fen-der"))
  == Panel("leftfender")

expect panel(each("clip 1-2", "clip 1 2", "clip 12")) == Panel("clip12")
expect Name.read("film 1 m\u{b2}") == Name { panel: Panel("film1m2"), spelling: "film 1 m2" }
expect Name.read("A/C condenser #2")?.spelling == "a/c condenser #2"
expect Name.read("Arri\u{e8}re") == Name.read("arrie\u{300}re")
expect panel("Arri\u{e8}re") == panel("arrie \u{300}re")
expect panel("left fender") != panel(each("right fender", "fender left", "left fender 2"))
expect Name.read(each("", " - ", "\u{200b}", "hood + roof", "hood \u{ff0b} roof")) is none

// Behind another word, a side isn't spelled out.
fn starts_with_short_side(typed: Str) -> Bool {
  name = Name.read("x {typed}") else return false
  name.spelling.words().list() is [_, "lt" | "lh" | "rt" | "rh", ..]
}

test "a space anywhere leaves a name the same panel, unless it makes or breaks a shortened side" (
  start: Text,
  end: Text,
) {
  for before in [start, "L", "LT", "LT{start}", "R H{start}"] {
    for gap in [" ", "\t ", "-", "_", "\u{a0}", "\u{200b}"] {
      (spaced, closed) = ("{before}{gap}{end}", "{before}{end}")
      expect (panel(spaced) == panel(closed))
        == (starts_with_short_side(spaced) == starts_with_short_side(closed))
    }
  }
}

test "a panel is shown with the most words that any line gives it, in any order" {
  spelled = ["leftreardoor", "left reardoor", "leftrear door", "left rear door"]
  (a, b) = (each(0..4), each(0..4))
  var spellings = Spellings.new()
  for typed in [spelled[a], spelled[b]] {
    spellings.note(Name.read(typed) else panic("that's a name"))
  }

  best = if (min(a, b), max(a, b)) == (1, 2) { "left reardoor" } else { spelled[max(a, b)] }
  expect spellings.of(Panel("leftreardoor")) == best
}

const sides = [("LT", "left"), ("lh", "left"), ("Rt", "right"), ("rH", "right")]

test "as a first word, LT and LH are left, and RT and RH are right" {
  (short, side) = each(sides)
  gap = each(" ", " \t", "-", "_", "\u{a0}")
  expect Name.read(" {short}{gap}Fender")
    == Name { panel: Panel("{side}fender"), spelling: "{side} fender" }
  expect Name.read(short) == Name { panel: Panel(side), spelling: side }
}

expect Name.read("LT RT door")?.spelling == "left rt door"

test "nothing else is short for a side" {
  typed =
    each("l fender", "fender lt", "lf fender", "lft fender", "lt. fender", "rtv sealant", "lo")
  expect Name.read(typed)?.spelling == typed
  expect panel(typed) != panel(each("left fender", "fender left", "right sealant"))
}

test "a shortened side has to be a whole word, whatever follows it" (end: Text) {
  for (short, side) in sides {
    for rest in [end, "\u{307}{end}", "\u{323}\u{307}{end}"] {
      expect Name.read("{short} {rest}") == Name.read("{side} {rest}")
      expect panel("{side}{rest}") == panel("{short} {rest}")
      whole = panel("{short} x{rest}") else continue
      expect panel("{short}x{rest}") != whole
      expect panel("{short[..1]} {short[1..]} x{rest}") != whole
    }
  }
}

test "a left panel is never a right one" (a: Text, b: Text) {
  for left in ["left", "LT", "LH"] {
    for right in ["right", "RT", "RH"] {
      one = panel("{left} {a}") else continue
      expect one != panel("{right} {a}") and one != panel("{right} {b}")
    }
  }
}

fn shown(typed: [Str]) -> Text {
  names = typed.map(one => Name.read(one) else panic("that's a name"))
  var spellings = Spellings.new()
  for name in names { spellings.note(name) }
  spellings.of(names[0].panel)
}

test "a name that only starts like a side is shown as it's written" {
  typed = each("RTV sealant", "RTV", "rheostat", "L trim", "LTfender", "lh\u{307}", "lt\u{327}a")
  expect shown([typed]) == unicode.name_key(typed)
}

expect shown(["left6''"]) == "left6\""

// Whether `typed`, in the middle of a name, makes the same panel as `plain` does.
fn reads_as(typed: Str, plain: Str) -> Bool { panel("a{typed}b") == Panel("a{plain}b") }

test "no space, dash or invisible character tells two panels apart" {
  gaps = characters(["White_Space", "Dash", "Pc", "Default_Ignorable_Code_Point", "Cf"])

  // No property covers these: a hyphen bullet, a small minus, and three symbols that draw nothing.
  others = "\u{2043}\u{2d7}\u{2800}\u{fffc}\u{1d159}".char_list()
  expect (gaps + others).filter(c => not reads_as("{c}", "")) == []
}

test "every quotation mark is read as a straight one" {
  marks = characters(["Quotation_Mark"])
  expect marks.filter(c => not reads_as("{c}", "'") and not reads_as("{c}", "\"")) == []

  // Primes, accents and letters also stand for apostrophes, feet and inches.
  singles = "\u{2018}\u{2019}\u{2032}`\u{b4}\u{2b9}\u{2bc}".char_list()
  expect singles.filter(c => not reads_as("{c}", "'")) == []
  doubles = ["\u{201c}", "\u{201d}", "\u{2033}", "\u{2ba}", "''", "\u{2019}\u{2019}"]
  expect doubles.filter(typed => not reads_as(typed, "\"")) == []
}

test "a fraction is the same in one character or in three" {
  fractions = "\u{bc}\u{bd}\u{be}\u{2153}\u{2154}\u{215b}\u{215c}\u{215d}\u{215e}".char_list()
  for at, plain in ["1/4", "1/2", "3/4", "1/3", "2/3", "1/8", "3/8", "5/8", "7/8"] {
    expect reads_as("{fractions[at]}", plain)
    expect reads_as(plain.replace("/", "\u{2215}"), plain)
  }
}

// The opposite harm: two panels are taken for one, and a change between them is hidden.
test "letters, digits and the other signs on a keyboard all tell panels apart" {
  for c in "!\"#$%&'()*,./:;<=>?@[\\]^\{}~0123456789abcdefghijklmnopqrstuvwxyz".chars {
    expect reads_as("{c}", "{c}")
  }

  expect characters(["Lu", "Ll", "Nd"]).filter(c => reads_as("{c}", "")) == []
}

// A name's words as README.md gives them, for the pieces that the test below uses.
fn plain_words(typed: Str) -> List<Text> {
  spaced = typed.lower_ascii().replace("\u{200b}", "").replace("-", " ").replace("_", " ")
  var words = spaced.words().map(word => Text(word))
  if words is ["lt" | "lh", ..] { words[0] = "left" }
  if words is ["rt" | "rh", ..] { words[0] = "right" }
  words
}

test "two names are one panel just when their words, run together, are the same" {
  pieces = ["L", "r", "T", "h", "d", ".", "left", "right", " ", "-", "_", "\u{200b}"]
  var names: List<Text> = [""]
  for _ in 0..4 {
    names = names.flat_map(start => pieces.map(piece => "{start}{piece}"))
    for typed in names {
      words = plain_words(typed)
      expected = Name { panel: Panel(words.join("")), spelling: words.join(" ") }
      expect Name.read(typed) == if words.is_empty() { none } else { some(expected) }
    }
  }
}

// Each fraction that Unicode has a character for, and some that are built of raised and lowered
// digits, with the way that it's shown.
fn fractions() -> List<(Text, Text)> {
  single: List<(Text, Text)> = characters(["No"]).filter_map(c => {
    (above, some(below)) = unicode.nfkc("{c}").cut_text("\u{2044}") else return none
    if below.is_empty() { none } else { (Text("{c}"), Text("{above}/{below}")) }
  })

  single + [
    ("\u{215f}8", "1/8"),
    ("\u{215f}\u{2081}\u{2086}", "1/16"),
    ("\u{2075}\u{2044}\u{2081}\u{2086}", "5/16"),
    ("\u{b9}\u{b3}/\u{2083}\u{2082}", "13/32"),
  ]
}

// The harm: two numbers in a name run together, and are shown as a size that nobody wrote.
test "no fraction runs into the number beside it" (number: u16) {
  expect fractions().size > 20
  for (typed, plain) in fractions() {
    for gap in ["", "\u{200b}", " ", "-"] {
      expect shown(["{number}{gap}{typed}\" bolt"]) == "{number} {plain}\" bolt"
      expect shown(["m\u{ff12}{gap}{typed}"]) == "m2 {plain}"
      expect shown(["\u{bd}{gap}{typed}"]) == "1/2 {plain}"
      if typed.char_count() == 1 { expect shown(["{typed}{gap}{number}"]) == "{plain} {number}" }
    }

    // Nothing else is set apart.
    expect shown(["x{typed}x{number}/2"]) == "x{plain}x{number}/2"
  }
}
