// The characters that a word processor or a paste can put in a name in place of a plain one.
import unicode

pub type Kind = space | dash | underscore | invisible | other

pub fn kind(c: Char) -> Kind {
  match c {
    // The dashes that Unicode doesn't class as dash punctuation.
    '\u{2d7}' | '\u{2043}' | '\u{2053}' | '\u{207b}' | '\u{208b}' | '\u{2212}' => :dash

    // Symbols that draw nothing.
    '\u{2800}' | '\u{fffc}' | '\u{1d159}' => :space
    _ if c.is_space() => :space
    else => match unicode.category(c) {
      :dash_punctuation => :dash
      :connector_punctuation => :underscore
      :format => :invisible
      else => if unicode.is_default_ignorable(c) { :invisible } else { :other }
    }
  }
}

// The text with each styled character made plain, a space for each dash or underscore, and nothing
// for an invisible character. NFKC does that for letters, digits and fractions.
pub fn plain_text(typed: Str) -> Text {
  // NFKC would turn an acute accent that stands for an apostrophe into a mark on its neighbor.
  var visible = ""
  for c in unicode.nfkc(with_fractions_apart(typed.replace("\u{b4}", "'"))).chars {
    if plain_form(c) is some(plain) { visible.push_char(plain) }
  }

  visible
}

// Turns two apostrophes in a row into the double quotation mark that they stand for, as in 16''.
pub fn with_double_quotes(text: Str) -> Text { text.replace("''", "\"") }

// What a reader takes a character for, or none if it can't be seen.
fn plain_form(c: Char) -> Char? {
  match c {
    // Single quotation marks, the prime, and what else is typed for an apostrophe.
    '\u{2018}'..='\u{201b}' | '\u{2039}' | '\u{203a}' => '\''
    '\u{2032}' | '`' | '\u{2b9}' | '\u{2bc}' => '\''

    // Double quotation marks, and the double prime.
    '\u{201c}'..='\u{201f}' | '\u{ab}' | '\u{bb}' | '\u{2e42}' | '\u{2ba}' => '"'
    '\u{300c}'..='\u{300f}' | '\u{301d}'..='\u{301f}' => '"'

    // The slashes of fractions.
    '\u{2044}' | '\u{2215}' => '/'
    else => match kind(c) {
      :space | :dash | :underscore => ' '
      :invisible => none
      :other => c
    }
  }
}

// NFKC writes a fraction in plain digits, which would run into a number beside it: 2¼ would be
// 21/4.
fn with_fractions_apart(take typed: Text) -> Text {
  if not typed.chars.any(c => is_fraction(c) or is_raised_digit(c)) { return typed }

  var spaced = "", previous = ' '
  for (at, c) in unicode.char_indices(typed) {
    needs_gap = if unicode.is_digit(previous) {
      starts_with_fraction(typed[at..])
    } else {
      // The character ⅟ is only the top of a fraction, and the digits after it are the bottom.
      is_fraction(previous)
        and (starts_with_fraction(typed[at..]) or (unicode.is_digit(c) and previous != '\u{215f}'))
    }

    if needs_gap { spaced.push(' ') }
    spaced.push_char(c)
    if plain_form(c) is not none { previous = c }
  }

  spaced
}

// A fraction that has no character of its own starts with raised digits and a slash.
fn starts_with_fraction(text: Str) -> Bool {
  (raised, rest) = unicode.split_prefix_where(text, is_raised_digit)
  next = rest.chars.first() else return false
  if raised.is_empty() { is_fraction(next) } else { plain_form(next) == '/' }
}

fn is_fraction(c: Char) -> Bool {
  c is '\u{bc}'..='\u{be}' | '\u{2150}'..='\u{215f}' | '\u{2189}'
}

fn is_raised_digit(c: Char) -> Bool {
  c is '\u{b2}' | '\u{b3}' | '\u{b9}' | '\u{2070}' | '\u{2074}'..='\u{2079}'
}
