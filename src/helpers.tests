// For the tests that write estimates and read reports as text. None of this uses the program's
// code.
import random
import unicode

// The text of a revision of estimate A. Its name and number come first, so `lines` start at line 3.
pub fn estimate_text(supplement: Int, lines: [Str]) -> Text {
  "estimate A\nsupplement {supplement}\n{lines.join("\n")}\n"
}

// Puts a number in front of each line of work.
pub fn numbered(lines: [Str], first_number: Int = 1) -> List<Text> {
  List.filled_by(lines.size, at => "{first_number + at} | {lines[at]}")
}

// With few panels, lines often repeat or name the same ones. They're in alphabetical order.
pub table Part | spelling: Str {
  door         | "door"
  hood         | "hood"
  left_fender  | "left fender"
}

pub table Neighbors | first: Part | second: Part {
  door_hood         | :door       | :hood
  door_fender       | :door       | :left_fender
  hood_fender       | :hood       | :left_fender
}

// One of the ways to write a panel's name.
pub fn Part.typed(self, edit rng: random.Rng) -> Text {
  match rng.below(6) {
    0 => @spelling
    1 => @spelling.upper_ascii().replace(" ", "-")
    2 => @spelling.replace(" ", "")
    3 => @spelling.replace("left ", "LT ")
    4 => @spelling.replace("left ", "lh-")
    else => " {@spelling.replace(" ", " \t")}"
  }
}

pub fn Neighbors.typed(self, is_turned: Bool, edit rng: random.Rng) -> Text {
  a = @first.typed(edit rng)
  b = @second.typed(edit rng)
  if is_turned { "{b} + {a}" } else { "{a} + {b}" }
}

pub fn decimal(hundredths: Int) -> Text {
  "{if hundredths < 0 { "-" } else { "" }}{hundredths.abs() / 100}.{(hundredths.abs() % 100).zero_pad(2)}"
}

// The cents that so many hundredths of an hour come to, at a rate in cents.
pub fn labor_cents(hours: Int, rate: Int) -> Int {
  exact = hours.abs() * rate
  hours.sign() * (exact / 100 + if exact % 100 >= 50 { 1 } else { 0 })
}

fn hundredths(printed: Str) -> Int {
  printed.replace(",", "").replace(".", "").to_int() else panic("{printed} isn't a number")
}

// The numbers, in hundredths, on each row that starts with one of `labels`.
pub fn numbers(text: Str, labels: [Str]) -> List<List<Int>> {
  text.lines().filter(row => labels.any(label => row.starts_with(label))).map(row => {
    row.cut_text("was").0.words().filter(word => word.has('.')).map(word => hundredths(word))
  })
}

// The hours and price on each of those rows.
pub fn amounts(text: Str, labels: [Str]) -> List<(Int, Int)> {
  numbers(text, labels).map(row => (row[0], row[1]))
}

pub fn shuffled<T: Copy>(items: [T], seed: u32) -> List<T> {
  var rng = random.new(seed), result = copy items
  rng.shuffle(edit result)
  result
}

// The characters that have any of these properties, by Unicode's own tables.
pub fn characters(properties: [Str]) -> List<Char> {
  var found = List<Char>()
  for property in properties {
    for range in (unicode.property_ranges(property) else panic("that's a property")).chunks(2) {
      for code in range[0]..=range[1] {
        found.push(Char.of(u32(code)) else panic("that's a character"))
      }
    }
  }

  found
}
