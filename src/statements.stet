// Reads one line of an estimate's file. README.md describes the syntax.
import unicode
import ./estimates { Amount, Entry, HourlyPrice, Hours, Money, Operation, Trade }
import ./panels { Name, Pair }

pub type Statement =
  | blank
  | name(Text)
  | supplement(Int)
  | rate(Trade, HourlyPrice)
  | overlap(Pair, Hours, panel_names: List<Name>)
  | entry(Entry, panel_names: List<Name>)

// A line can be quoted in many messages, and its panel sets the width of every row of a table.
const max_line_chars = 500

pub table Mistake    | message: Str {
  control_character  | "the line has a control character"
  hash_before_number | "the line could be a numbered line or a comment: remove the #, or put a space after it for a comment"
  too_long           | "the line has more than 500 characters"
  unknown_statement  | "expected estimate, supplement, rate, overlap or a numbered line"
  missing_name       | "expected the estimate's name, as in: estimate CLM-20417"
  bad_supplement     | "expected the supplement's number, or 0 for the original"
  bad_rate           | "expected: rate body | PRICE, or rate paint | PRICE"
  bad_hourly_price   | "expected a rate from 1.00 to 9999.99, with at most two decimal places"
  bad_overlap        | "expected: overlap PANEL + PANEL | HOURS"
  bad_entry          | "expected: NUMBER | PANEL | OPERATION | HOURS | PRICE"
  bad_panel          | "expected one panel's name, with no + in it"
  bad_pair           | "expected two different panels, as in: hood + left fender"
  bad_hours          | "expected hours such as 2.5, with at most two decimal places"
  bad_price          | "expected a price such as 1240.50, with at most two decimal places"
  empty_overlap      | "an overlap's hours must be more than zero"
  negative_hours     | "only a deduction may have negative hours"
  positive_deduction | "a deduction's hours and price are written with a minus sign"
  unknown_operation  | "the operation must be repair, replace, paint, blend, refit, align, inspect, sublet, supply or deduct"
}

// The text is exactly this many hundredths, and has at most two characters after its point.
spec fn spells(text: Str, hundredths: Int) -> Bool {
  Money.read(text)?.units == hundredths and (text.cut('.').1 else "").size <= 2
}

// The entry has the amounts that are written in the line's last two columns.
spec fn has_amounts_of(entry: Entry, text: Str) -> Bool {
  columns(text) is [_, _, _, hours, price]
    and spells(hours, entry.amount.hours.units)
    and spells(price, entry.amount.price.units)
}

// The pair is of the two panels that are named on either side of the text's +.
spec fn names_pair(text: Str, pair: Pair) -> Bool {
  text.cut('+') is (before, some(after))
    and Name.read(before) is some(a)
    and Name.read(after) is some(b)
    and ((pair.first == a.panel and pair.second == b.panel)
      or (pair.first == b.panel and pair.second == a.panel))
}

// The entry is for the panels and the operation in the line's second and third columns.
spec fn has_subject_of(entry: Entry, text: Str) -> Bool {
  columns(text) is [_, place, action, _, _] and match entry.subject {
    :work(panel, operation) =>
      Name.read(place)?.panel == panel and action.lower_ascii() == operation.name
    :deduction(pair) => names_pair(place, pair) and action.equals_no_case_ascii("deduct")
  }
}

// It starts with #, and can't be a line of work whose number is written as in #2.
spec fn is_comment(text: Str) -> Bool {
  text.size > 0
    and text[0] == '#'
    and (text.size == 1 or not '0' <= text[1] <= '9' or not text.has('|'))
}

pub fn read(line: Str) -> Statement {
  spec content = unicode.trim(line)

  // Only an empty line or a comment is skipped, and a numbered line is always billed.
  claim if succeeds {
    (result is :blank) == (content.size == 0 or is_comment(content))
  }

  claim if succeeds {
    (result is :entry(_, _)) == (content.size > 0 and '0' <= content[0] <= '9')
  }

  // Only a control character can get an empty line or a comment refused.
  claim if content.size == 0 or is_comment(content) { succeeds or fails :control_character }

  claim if succeeds and result is :entry(entry, _) {
    has_amounts_of(entry, content) and has_subject_of(entry, content)
  }

  // A declaration is never taken for anything else, and has the panels and hours that are written.
  claim if succeeds and result is not (:blank | :entry(_, _)) {
    (result is :overlap(_, _, _)) == (cut_keyword(content).0.lower_ascii() == "overlap")
  }

  claim if succeeds and result is :overlap(pair, hours, _) {
    columns(cut_keyword(content).1) is [place, written]
      and names_pair(place, pair)
      and spells(written, hours.units)
  }

  // Nor is a rate, which has the kind of labor and the price that are written.
  claim if succeeds and result is not (:blank | :entry(_, _)) {
    (result is :rate(_, _)) == (cut_keyword(content).0.lower_ascii() == "rate")
  }

  claim if succeeds and result is :rate(trade, per_hour) {
    columns(cut_keyword(content).1) is [kind, written]
      and kind.lower_ascii() == trade.name
      and spells(written, per_hour.units)
      and 100 <= per_hour.units <= 999_999
  }

  // The harm: a deduction, or an overlap that calls for one, adds to the bill.
  claim if succeeds and result is :entry(entry, _) and entry.subject is :deduction(_) {
    entry.amount.hours <= 0 and entry.amount.price <= 0
  }

  claim if succeeds and result is :overlap(_, hours, _) { hours > 0 }

  // This covers comments too, where a stray line break could make an editor show a line that this
  // program never sees.
  if line.chars.any(c => c != '\t' and c.is_unsafe_to_print()) { fail Mistake.control_character }

  text = unicode.trim(line)
  if text.bytes is ['#', '0'..='9', ..] and text.has('|') { fail Mistake.hash_before_number }
  if text.is_empty() or text.starts_with("#") { return :blank }
  if line.char_count() > max_line_chars { fail Mistake.too_long }
  if text[0].is_digit() { return read_entry(text) }

  (keyword, rest) = cut_keyword(text)
  match keyword.lower_ascii() {
    "estimate" => if rest.is_empty() { fail Mistake.missing_name } else { :name(rest) }
    "supplement" => :supplement(read_supplement(rest) else fail Mistake.bad_supplement)
    "rate" => read_rate(rest)
    "overlap" => read_overlap(rest)
    else => fail Mistake.unknown_statement
  }
}

// Returns the first word, and what follows it.
fn cut_keyword(text: Str) -> (Str, Str) {
  (keyword, after) = unicode.split_prefix_where(text, c => not c.is_space())
  (keyword, unicode.trim(after))
}

fn read_supplement(text: Str) -> Int? { Int.of(try text.parse_digits(10)) }

fn read_rate(text: Str) -> Statement {
  [trade_text, price_text] = columns(text) else fail Mistake.bad_rate
  trade = Trade.from_name(trade_text.lower_ascii()) else fail Mistake.bad_rate
  price = read_decimal<Money>(price_text) else fail Mistake.bad_hourly_price
  :rate(trade, HourlyPrice.of(price) else fail Mistake.bad_hourly_price)
}

fn read_overlap(text: Str) -> Statement {
  [pair_text, hours_text] = columns(text) else fail Mistake.bad_overlap
  (pair, names) = read_pair(pair_text) else fail Mistake.bad_pair
  hours = read_decimal<Hours>(hours_text) else fail Mistake.bad_hours
  if hours <= 0 { fail Mistake.empty_overlap }
  :overlap(pair, hours, names)
}

fn read_entry(text: Str) -> Statement {
  [number, place, action, hours_text, price_text] = columns(text) else fail Mistake.bad_entry
  if not number.bytes.all(byte => byte.is_digit()) { fail Mistake.bad_entry }
  hours = read_decimal<Hours>(hours_text) else fail Mistake.bad_hours
  price = read_decimal<Money>(price_text) else fail Mistake.bad_price
  amount = Amount { hours, price }

  if action.equals_no_case_ascii("deduct") {
    (pair, names) = read_pair(place) else fail Mistake.bad_pair
    if hours > 0 or price > 0 { fail Mistake.positive_deduction }
    return :entry(Entry { subject: :deduction(pair), amount }, names)
  }

  operation = Operation.from_name(action.lower_ascii()) else fail Mistake.unknown_operation
  name = Name.read(place) else fail Mistake.bad_panel
  if hours < 0 { fail Mistake.negative_hours }
  :entry(Entry { subject: :work(name.panel, operation), amount }, [name])
}

// Reads two names that are joined by +, as in "hood + left fender".
fn read_pair(text: Str) -> (Pair, List<Name>)? {
  (before, after) = text.cut('+')
  a = try Name.read(before)
  b = try Name.read(try after)
  (try Pair.of(a.panel, b.panel), [a, b])
}

fn columns(text: Str) -> List<Str> { text.split('|').map(column => unicode.trim(column)) }

// `D.read` is too lenient by itself. It takes an exponent, which would let 1e3 pass for a small
// price, and extra zeros, which would turn 1.500, written for fifteen hundred, into 1.50.
fn read_decimal<D: Decimal>(text: Str) -> D? {
  claim if result is some(value) {
    D.read(text) == value and (text.cut('.').1 else "").size <= D.places
  }

  (_, fraction) = text.cut('.')
  if fraction is some(digits) and digits.size > D.places { return none }
  if text.has('e') or text.has('E') { none } else { D.read(text) }
}
