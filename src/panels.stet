// The names of panels, and of pairs of them. Each has one spelling, so that the overlap rule can't
// be dodged by writing a name another way.
import unicode

pub type Panel = distinct Text

// Ignores case, spacing and invisible characters, and reads a hyphen or an underscore as a space.
// Returns none if nothing is left, or if the name has the + that joins a pair.
pub fn Panel.read(typed: Str) -> Panel? {
  var visible = ""
  for c in unicode.nfkc(typed).chars {
    if c is '-' | '_' | '\u{2010}'..='\u{2015}' {
      visible.push(' ')
    } else if not unicode.is_default_ignorable(c) {
      visible.push_char(c)
    }
  }

  name = unicode.name_key(unicode.words(visible).join(" "))
  if name.is_empty() or name.has('+') { none } else { Panel(name) }
}

// Two different panels, in no particular order.
pub type Pair { pub readonly first: Panel, pub readonly second: Panel }
  claim @first < @second

Pair is Ordered

// Returns none if the two panels are the same.
pub fn Pair.of(a: Panel, b: Panel) -> Pair? {
  claim (result is none) == (a == b)
  claim if result is some(pair) {
    (pair.first == a and pair.second == b) or (pair.first == b and pair.second == a)
  }

  if a == b { return none }
  if a < b { Pair { first: a, second: b } } else { Pair { first: b, second: a } }
}

pub proof fn either_way_around(a: Panel, b: Panel) { claim Pair.of(a, b) == Pair.of(b, a) }

// Reads two names that are joined by +, as in "hood + left fender".
pub fn Pair.read(typed: Str) -> Pair? {
  (a, b) = typed.cut('+')
  Pair.of(try Panel.read(a), try Panel.read(try b))
}

pub Pair is Shown {
  fn text(self) -> Text { "{@first} + {@second}" }
}
