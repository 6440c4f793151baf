// Panels, and pairs of them. A panel is the same however its name is written, so that the overlap
// rule can't be dodged by writing it another way.
import unicode
import ./typography

// A panel's name with its spaces left out and its side in full. It's for comparing and ordering,
// and `Spellings` has the one to show.
pub type Panel = distinct Text

// A panel as one line names it. The spelling is in lower case, with one space between its words.
pub data Name { panel: Panel, spelling: Text }

// Ignores case, spacing, invisible characters and the style of punctuation, and reads a dash or an
// underscore as a space. A first word of LT, LH, RT or RH is spelled out. Returns none if nothing
// is left, or if the name has the + that joins a pair.
pub fn Name.read(typed: Str) -> Name? {
  // The harm: two names that would be shown with different letters are taken for one panel.
  claim if result is some(name) { Text(name.panel) == unspaced(name.spelling) }

  // NFKC would turn an acute accent that stands for an apostrophe into a mark on its neighbor.
  var visible = ""
  for c in unicode.nfkc(with_fractions_apart(typed.replace("\u{b4}", "'"))).chars {
    if plain_form(c) is some(plain) { visible.push_char(plain) }
  }

  written = unicode.name_key(unicode.words(visible).join(" "))
  if written.is_empty() or written.has('+') { return none }

  spelling = with_side_in_full(written)
  Name { panel: Panel(unspaced(spelling)), spelling }
}

// NFKC writes a fraction in plain digits, which would run into a number beside it: 2¼ would be
// 21/4.
fn with_fractions_apart(take typed: Text) -> Text {
  if not typed.chars.any(c => is_fraction(c) or is_raised_digit(c)) { return typed }

  var spaced = "", previous = ' '
  for (at, c) in unicode.char_indices(typed) {
    needs_gap = if unicode.is_digit(previous) {
      starts_with_fraction(typed[at..])
    } else {
      // The character ⅟ is only the top of a fraction, and the digits after it are the bottom.
      is_fraction(previous)
        and (starts_with_fraction(typed[at..]) or (unicode.is_digit(c) and previous != '\u{215f}'))
    }

    if needs_gap { spaced.push(' ') }
    spaced.push_char(c)
    if plain_form(c) is not none { previous = c }
  }

  spaced
}

// A fraction that has no character of its own starts with raised digits and a slash.
fn starts_with_fraction(text: Str) -> Bool {
  (raised, rest) = unicode.split_prefix_where(text, is_raised_digit)
  next = rest.chars.first() else return false
  if raised.is_empty() { is_fraction(next) } else { plain_form(next) == '/' }
}

fn is_fraction(c: Char) -> Bool {
  c is '\u{bc}'..='\u{be}' | '\u{2150}'..='\u{215f}' | '\u{2189}'
}

fn is_raised_digit(c: Char) -> Bool {
  c is '\u{b2}' | '\u{b3}' | '\u{b9}' | '\u{2070}' | '\u{2074}'..='\u{2079}'
}

spec fn has_first_word(name: Str, word: Str) -> Bool {
  name.starts_with(word) and (name.size == word.size or name[word.size] == ' ')
}

// Only a whole first word is a side. "ltd mirror" and "l tub" just start with the same letters.
fn with_side_in_full(take name: Text) -> Text {
  spec short = old name
  claim if has_first_word(short, "lt") or has_first_word(short, "lh") {
    result.bytes == "left".bytes + short.bytes[2..]
  } else if has_first_word(short, "rt") or has_first_word(short, "rh") {
    result.bytes == "right".bytes + short.bytes[2..]
  } else {
    result == short
  }

  match name.cut(' ').0 {
    "lt" | "lh" => "left" + name[2..]
    "rt" | "rh" => "right" + name[2..]
    else => name
  }
}

// The harm: a left panel is taken for a right one.
pub proof fn sides_stay_apart(a: Text, b: Text) {
  claim if a.starts_with("l") and b.starts_with("r") {
    with_side_in_full(a) != with_side_in_full(b)
  }
}

fn unspaced(spelling: Str) -> Text {
  // Closing a gap can put an accent next to its letter, and then the two have to be joined.
  closed = spelling.replace(" ", "").replace("''", "\"")
  if closed.is_ascii() { closed } else { unicode.name_key(closed) }
}

// What a reader takes a character for, or none if it can't be seen.
fn plain_form(c: Char) -> Char? {
  match c {
    // Single quotation marks, the prime, and what else is typed for an apostrophe.
    '\u{2018}'..='\u{201b}' | '\u{2039}' | '\u{203a}' => '\''
    '\u{2032}' | '`' | '\u{2b9}' | '\u{2bc}' => '\''

    // Double quotation marks, and the double prime.
    '\u{201c}'..='\u{201f}' | '\u{ab}' | '\u{bb}' | '\u{2e42}' | '\u{2ba}' => '"'
    '\u{300c}'..='\u{300f}' | '\u{301d}'..='\u{301f}' => '"'

    // The slashes of fractions.
    '\u{2044}' | '\u{2215}' => '/'
    else => match typography.kind(c) {
      :space | :dash | :underscore => ' '
      :invisible => none
      :other => c
    }
  }
}

// Two different panels, in no particular order.
pub type Pair { pub readonly first: Panel, pub readonly second: Panel }
  claim @first < @second

Pair is Ordered

// Returns none if the two panels are the same.
pub fn Pair.of(a: Panel, b: Panel) -> Pair? {
  claim (result is none) == (a == b)
  claim if result is some(pair) {
    (pair.first == a and pair.second == b) or (pair.first == b and pair.second == a)
  }

  if a == b { return none }
  if a < b { Pair { first: a, second: b } } else { Pair { first: b, second: a } }
}

pub proof fn either_way_around(a: Panel, b: Panel) { claim Pair.of(a, b) == Pair.of(b, a) }

// How an estimate's panels are shown.
pub type Spellings { by_panel: Map<Panel, Text> }

pub fn Spellings.new() -> Spellings { Spellings { by_panel: Map() } }

// Keeps the spelling that has the most words, and of those the first in alphabetical order, so that
// the order of the lines makes no difference.
pub fn Spellings.note(edit self, name: Name) {
  if not name.spelling.has(' ') { return }
  if @by_panel.get(name.panel) is some(kept) and not is_better(name.spelling, kept) { return }
  @by_panel[name.panel] = name.spelling
}

fn is_better(a: Str, b: Str) -> Bool { a != b and (-a.count(" "), a) < (-b.count(" "), b) }

pub fn Spellings.of(self, panel: Panel) -> Text {
  if @by_panel.get(panel) is some(spelling) { spelling } else { Text(panel) }
}

pub fn Spellings.of_pair(self, pair: Pair) -> Text { "{@of(pair.first)} + {@of(pair.second)}" }
