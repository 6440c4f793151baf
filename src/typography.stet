// The characters that a word processor or a paste can put in a name in place of a plain one.
import unicode

pub type Kind = space | dash | underscore | invisible | other

pub fn kind(c: Char) -> Kind {
  match c {
    // The dashes that Unicode doesn't class as dash punctuation.
    '\u{2d7}' | '\u{2043}' | '\u{2053}' | '\u{207b}' | '\u{208b}' | '\u{2212}' => :dash

    // Symbols that draw nothing.
    '\u{2800}' | '\u{fffc}' | '\u{1d159}' => :space
    _ if c.is_space() => :space
    else => match unicode.category(c) {
      :dash_punctuation => :dash
      :connector_punctuation => :underscore
      :format => :invisible
      else => if unicode.is_default_ignorable(c) { :invisible } else { :other }
    }
  }
}
