// Panels, and pairs of them. A panel is the same however its name is written, so that the overlap
// rule can't be dodged by writing it another way.
import unicode
import ./typography

// A panel's name with its spaces left out and its side in full. It's for comparing and ordering,
// and `Spellings` has the one to show.
pub type Panel = distinct Text

// A panel as one line names it. The spelling is in lower case, with one space between its words.
pub data Name { panel: Panel, spelling: Text }

// Ignores case, spacing and invisible characters, and reads a dash or an underscore as a space.
// Quotation marks, fractions, and styled letters and digits are read as the plain ones, so m² is
// m2. A first word of LT, LH, RT or RH is spelled out. Returns none if nothing is left, or if the
// name has the + that joins a pair.
pub fn Name.read(typed: Str) -> Name? {
  // The harm: two names that would be shown with different letters are taken for one panel.
  claim if result is some(name) { name.panel == panel_of(name.spelling) }

  written = unicode.name_key(unicode.words(typography.plain_text(typed)).join(" "))
  if written.is_empty() or written.has('+') { return none }

  spelling = with_side_in_full(written)
  Name { panel: panel_of(spelling), spelling }
}

spec fn has_first_word(name: Str, word: Str) -> Bool {
  name.starts_with(word) and (name.size == word.size or name[word.size] == ' ')
}

// Only a whole first word is a side. "ltd mirror" and "l tub" just start with the same letters.
fn with_side_in_full(take name: Text) -> Text {
  spec short = old name
  claim if has_first_word(short, "lt") or has_first_word(short, "lh") {
    result.bytes == "left".bytes + short.bytes[2..]
  } else if has_first_word(short, "rt") or has_first_word(short, "rh") {
    result.bytes == "right".bytes + short.bytes[2..]
  } else {
    result == short
  }

  match name.cut(' ').0 {
    "lt" | "lh" => "left" + name[2..]
    "rt" | "rh" => "right" + name[2..]
    else => name
  }
}

// The harm: a left panel is taken for a right one.
pub proof fn sides_stay_apart(a: Text, b: Text) {
  claim if a.starts_with("l") and b.starts_with("r") {
    with_side_in_full(a) != with_side_in_full(b)
  }
}

// Closing a gap can put two apostrophes together, or an accent next to its letter, so both are
// joined afterward.
fn panel_of(spelling: Str) -> Panel {
  closed = typography.with_double_quotes(spelling.replace(" ", ""))
  Panel(if closed.is_ascii() { closed } else { unicode.name_key(closed) })
}

// Two different panels. Whichever way around they're named, `first` is the one that sorts first.
// Reports and messages show them in that order, and sort pairs by `first` and then `second`.
pub type Pair { pub readonly first: Panel, pub readonly second: Panel }
  claim @first < @second

Pair is Ordered

// Returns none if the two panels are the same.
pub fn Pair.of(a: Panel, b: Panel) -> Pair? {
  claim (result is none) == (a == b)
  claim if result is some(pair) {
    (pair.first == a and pair.second == b) or (pair.first == b and pair.second == a)
  }

  if a == b { return none }
  if a < b { Pair { first: a, second: b } } else { Pair { first: b, second: a } }
}

pub proof fn either_way_around(a: Panel, b: Panel) { claim Pair.of(a, b) == Pair.of(b, a) }

// How an estimate's panels are shown.
pub type Spellings { by_panel: Map<Panel, Text> }

pub fn Spellings.new() -> Spellings { Spellings { by_panel: Map() } }

// Keeps the spelling that has the most words, and of those the first in alphabetical order, so that
// the order of the lines makes no difference.
pub fn Spellings.note(edit self, name: Name) {
  // A spelling of one word needn't be kept. It never beats one with more words, and without it `of`
  // shows the panel's own text, which has the same letters.
  if not name.spelling.has(' ') { return }
  if @by_panel.get(name.panel) is some(kept) and not is_better(name.spelling, kept) { return }
  @by_panel[name.panel] = name.spelling
}

// `a != b` doesn't change the answer. It saves counting the spaces in the usual case, where a panel
// is spelled the same way on each of its lines.
fn is_better(a: Str, b: Str) -> Bool { a != b and (-a.count(" "), a) < (-b.count(" "), b) }

pub fn Spellings.of(self, panel: Panel) -> Text {
  if @by_panel.get(panel) is some(spelling) { spelling } else { Text(panel) }
}

pub fn Spellings.of_pair(self, pair: Pair) -> Text { "{@of(pair.first)} + {@of(pair.second)}" }
