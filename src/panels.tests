fn panel(typed: Str) -> Panel? { Name.read(typed)?.panel }

test "a panel has one spelling" {
  typed = each(
    "left fender",
    "  LEFT \t Fender ",
    "left-fender",
    "left_fender",
    "left\u{2010}fender",
    "left\u{2011}fender",
    "left \u{2013} fender",
    "left\u{2015}fender",
    "left\u{a0}fender",
    "left fen\u{200b}der",
    "\u{ff4c}eft fender",
  )

  expect Name.read(typed) == Name { panel: Panel("leftfender"), spelling: "left fender" }
}

expect panel(each("leftfender", "LeftFender", "left\u{200b}fender", "le ft fen-der"))
  == Panel("leftfender")

expect Name.read("A/C condenser #2")?.spelling == "a/c condenser #2"
expect Name.read("Arri\u{e8}re") == Name.read("arrie\u{300}re")
expect panel("Arri\u{e8}re") == panel("arrie \u{300}re")
expect panel("left fender") != panel(each("right fender", "fender left", "left fender 2"))
expect Name.read(each("", " - ", "\u{200b}", "hood + roof", "hood \u{ff0b} roof")) is none

test "a space anywhere in a name leaves it the same panel" (start: Text, end: Text) {
  for gap in [" ", "\t ", "-", "_", "\u{a0}", "\u{200b}"] {
    expect panel("{start}{gap}{end}") == panel("{start}{end}")
  }
}

test "a panel is shown with the most words that any line gives it, in any order" {
  spelled = ["leftreardoor", "left reardoor", "leftrear door", "left rear door"]
  (a, b) = (each(0..4), each(0..4))
  var spellings = Spellings.new()
  for typed in [spelled[a], spelled[b]] {
    spellings.note(Name.read(typed) else panic("that's a name"))
  }

  best = if (min(a, b), max(a, b)) == (1, 2) { "left reardoor" } else { spelled[max(a, b)] }
  expect spellings.of(Panel("leftreardoor")) == best
}
