test "a panel has one spelling" {
  typed = each(
    "left fender",
    "  LEFT \t Fender ",
    "left-fender",
    "left_fender",
    "left \u{2013} fender",
    "left\u{a0}fender",
    "left fen\u{200b}der",
    "\u{ff4c}eft fender",
  )

  expect Panel.read(typed) == Panel("left fender")
}

expect Panel.read("A/C condenser #2") == Panel("a/c condenser #2")
expect Panel.read("Arri\u{e8}re") == Panel.read("arrie\u{300}re")
expect Panel.read(each("", " - ", "\u{200b}", "hood + roof")) is none

test "a pair is the same either way around" {
  pair = Pair.read(each("hood + roof", "Roof+Hood")) else panic("that's a pair")
  expect "{pair}" == "hood + roof"
}

expect Pair.read(each("hood", "hood +", "+ hood", "hood + HOOD", "hood + roof + door")) is none
