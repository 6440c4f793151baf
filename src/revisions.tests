// Which files are taken for revisions of one estimate, going by the names that they give it.
import ./helpers { characters }

fn are_one_estimate(a: Str, b: Str) -> Bool {
  first = File { name: "f0", text: "estimate {a}\nsupplement 0" }
  second = File { name: "f1", text: "estimate {b}\nsupplement 1" }
  _ = review([second, first]) catch refusal {
    expect refusal is :invalid([message]) and message.contains("are different estimates")
    return false
  }

  true
}

// The others make a file malformed wherever they are.
fn allowed(properties: [Str]) -> List<Char> {
  characters(properties).filter(c => c == '\t' or not c.is_unsafe_to_print())
}

test "every kind of space is a space, every dash is a hyphen, and what's invisible is nothing" {
  (found, plain) = each(
    (allowed(["White_Space"]) + "\u{2800}\u{fffc}\u{1d159}".char_list(), " "),
    (allowed(["Dash"]) + "\u{2043}\u{2d7}".char_list(), "-"),
    (allowed(["Default_Ignorable_Code_Point", "Cf"]), ""),
  )

  for other in [" ", "-", "", "_"] {
    expect found.filter(c => are_one_estimate("CLM{c}7", "clm{other}7") != (other == plain)) == []
  }
}

table Piece      | typed: Str | meant: Str {
  capital        | "\u{c9}"   | "\u{e9}"
  small          | "e\u{301}" | "\u{e9}"
  bare           | "e"        | "e"
  digit          | "2"        | "2"
  raised         | "\u{b2}"   | "\u{b2}"
  space          | " "        | " "
  no_break_space | "\u{a0}"   | " "
  hyphen         | "-"        | "-"
  en_dash        | "\u{2013}" | "-"
  underscore     | "_"        | "_"
  invisible      | "\u{200b}" | ""
}

fn typed_name(pieces: [Piece]) -> Text { pieces.map(piece => piece.typed).join("") + "x" }

fn meant_name(pieces: [Piece]) -> Text {
  (pieces.map(piece => piece.meant).join("") + "x").words().list().join(" ")
}

test "two names are one estimate just when they mean the same" (a: List<Piece>, b: List<Piece>) {
  (start, end) = (a.first_items(20), b.first_items(20))
  for one in Piece.all {
    for other in Piece.all {
      (first, second) = (start + [one] + end, start + [other] + end)
      expect are_one_estimate(typed_name(first), typed_name(second))
        == (meant_name(first) == meant_name(second))
    }

    whole = start + [one] + end
    expect are_one_estimate(typed_name(whole), meant_name(whole))
    expect are_one_estimate(typed_name(whole), typed_name(start + end))
      == (meant_name(whole) == meant_name(start + end))
  }
}
