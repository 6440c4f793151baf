// Panels, and pairs of them. A panel is the same however its name is written, so that the overlap
// rule can't be dodged by writing it another way.
import unicode

// A panel's name with its spaces left out. It's for comparing, and `Spellings` has the one to show.
pub type Panel = distinct Text

// A panel as one line names it. The spelling is in lower case, with one space between its words.
pub data Name { panel: Panel, spelling: Text }

// Ignores case, spacing and invisible characters, and reads a hyphen or an underscore as a space.
// Returns none if nothing is left, or if the name has the + that joins a pair.
pub fn Name.read(typed: Str) -> Name? {
  var visible = ""
  for c in unicode.nfkc(typed).chars {
    if c is '-' | '_' | '\u{2010}'..='\u{2015}' {
      visible.push(' ')
    } else if not unicode.is_default_ignorable(c) {
      visible.push_char(c)
    }
  }

  spelling = unicode.name_key(unicode.words(visible).join(" "))
  if spelling.is_empty() or spelling.has('+') { return none }

  // Closing a gap can put an accent next to its letter, and then the two have to be joined.
  unspaced = spelling.replace(" ", "")
  key = if unspaced.is_ascii() { unspaced } else { unicode.name_key(unspaced) }
  Name { panel: Panel(key), spelling }
}

// Two different panels, in no particular order.
pub type Pair { pub readonly first: Panel, pub readonly second: Panel }
  claim @first < @second

Pair is Ordered

// Returns none if the two panels are the same.
pub fn Pair.of(a: Panel, b: Panel) -> Pair? {
  claim (result is none) == (a == b)
  claim if result is some(pair) {
    (pair.first == a and pair.second == b) or (pair.first == b and pair.second == a)
  }

  if a == b { return none }
  if a < b { Pair { first: a, second: b } } else { Pair { first: b, second: a } }
}

pub proof fn either_way_around(a: Panel, b: Panel) { claim Pair.of(a, b) == Pair.of(b, a) }

// How an estimate's panels are shown.
pub type Spellings { by_panel: Map<Panel, Text> }

pub fn Spellings.new() -> Spellings { Spellings { by_panel: Map() } }

// Keeps the spelling that has the most words, and of those the first in alphabetical order, so that
// the order of the lines makes no difference.
pub fn Spellings.note(edit self, name: Name) {
  if not name.spelling.has(' ') { return }
  if @by_panel.get(name.panel) is some(kept) and not is_better(name.spelling, kept) { return }
  @by_panel[name.panel] = name.spelling
}

fn is_better(a: Str, b: Str) -> Bool { a != b and (-a.count(" "), a) < (-b.count(" "), b) }

pub fn Spellings.of(self, panel: Panel) -> Text {
  if @by_panel.get(panel) is some(spelling) { spelling } else { Text(panel) }
}

pub fn Spellings.of_pair(self, pair: Pair) -> Text { "{@of(pair.first)} + {@of(pair.second)}" }
