import ./panels { Panel }

fn pair(text: Str) -> Pair { (read_pair(text) else panic("that's a pair")).0 }

fn names(words: [Str]) -> List<Name> {
  words.map(word => Name { panel: Panel(word), spelling: word })
}

test "a pair is the same either way around" {
  both = pair(each("hood + roof", "Roof+Hood"))
  expect (both.first, both.second) == (Panel("hood"), Panel("roof"))
}

expect read_pair(
  each("hood", "hood +", "+ hood", "hood + HOOD", "hood + ho od", "hood + roof + door")
) is none

expect read(each("", " \t", "# 1 | hood | paint | 1 | 1", "  #")) == :blank
expect read(each("# 2 | hood", "#2 was declined", "#2", "#|", "##2 | hood", "#a2 | hood")) == :blank

expect read(
  each("#2 | hood | paint | 1 | 1", " \t#0|", "#12 was declined | ask", "#9{" ".repeat(500)}|")
) fails :hash_before_number

expect read("Estimate  RO #88 ") == :name("RO #88")
expect read("supplement\t12") == :supplement(12)

expect read("overlap Roof + hood | 0.4")
  == :overlap(pair("hood + roof"), 0.4, names(["roof", "hood"]))

expect read(" 7 | Hood | PAINT | 2.8 | 173.60")
  == :entry(
    Entry { subject: :work(Panel("hood"), :paint), amount: Amount { hours: 2.8, price: 173.60 } },
    names(["hood"]),
  )

expect read("8|roof+hood|deduct|-.4|-24.8")
  == :entry(
    Entry {
      subject: :deduction(pair("hood + roof")),
      amount: Amount { hours: -0.4, price: -24.80 },
    },
    names(["roof", "hood"]),
  )

test "case and no-break spaces don't alter a deduction" {
  expect read("8\u{a0}|\u{a0}a + b |\u{a0}DEDUCT | -1\u{a0}|\u{a0}-1")
    == read("8 | a + b | deduct | -1 | -1")
}

test "a line may be a credit" {
  expect read("9 | tire | supply | 0 | -30") is :entry(entry, _) and entry.amount.price == -30
}

test "every operation is read, and is named in the message for an unknown one" {
  operation = each(Operation.all)
  expect read("1 | hood | {operation.name} | 1 | 1") is :entry(entry, _)
    and entry.subject == :work(Panel("hood"), operation)
  expect Mistake.unknown_operation.message.replace(",", "").words().has(operation.name)
}

expect read(
  each("# a\r1 | hood | paint | 1 | 1", "# \u{2028}", "estimate \u{1b}[2J")
) fails :control_character

expect read(
  each("hood | paint | 1 | 1", "total 5", "-1 | hood | paint | 1 | 1")
) fails :unknown_statement

test "a line may have 500 characters, and a comment or a blank line any number" {
  longest = "1 | {each("x", "\u{e8}").repeat(480)} | paint | 1 | 1"
  expect longest.char_count() == 500 and read(longest) is :entry(_, _)
  expect read("{longest}0") fails :too_long
  expect read("# {longest}") == :blank and read(" ".repeat(501)) == :blank
}

test "a rate is read in any letter case, and is written like a price" {
  expect read(each("rate body | 62.00", "RATE Body|62", " Rate\tBODY\u{a0}| +62. "))
    == :rate(:body, 62)
  expect read("rate paint | 58.5") == :rate(:paint, 58.50)
}

test "a rate is from 1.00 to 9999.99" {
  expect read("rate body | 1") == :rate(:body, 1)
  expect read("rate body | 9999.99") == :rate(:body, 9999.99)
  expect read(
    "rate body | {each("0.99", "10000", "0", "-62", "", "62.000", "1e2", "1,000", "$62")}"
  ) fails :bad_hourly_price
}

expect read(
  each("rate", "rate body 62", "rate | 62", "rate frame | 62", "rate body | 62 | 1")
) fails :bad_rate

expect read("estimate ") fails :missing_name

expect read(
  "supplement {each("", "-1", "1.5", "one", "9223372036854775808")}"
) fails :bad_supplement

expect read(each("overlap hood + roof 0.4", "overlap hood + roof | 0.4 | 1")) fails :bad_overlap
expect read(each("overlap hood + Hood | 0.4", "1 | hood | deduct | -1 | -1")) fails :bad_pair
expect read("overlap hood + roof | {each("0", "-0.4")}") fails :empty_overlap

expect read(
  each("1 | hood | paint | 1", "1 | hood | paint | 1 | 1 |", "1a | hood | paint | 1 | 1")
) fails :bad_entry

expect read("1 | {each("", "hood + roof")} | paint | 1 | 1") fails :bad_panel
expect read("1 | hood | {each("", "pain", "refinish")} | 1 | 1") fails :unknown_operation
expect read("1 | hood | paint | {each("", "1.005", "1e1", "2h")} | 1") fails :bad_hours

expect read(
  "1 | hood | paint | 1 | {each("", "-", ".", "9.999", "1E3", "1,240", "$5", "5 # a")}"
) fails :bad_price

test "a third decimal place is refused, even if it's zero" {
  number = each("1.500", "1.000", ".250", "1.5000", "1.505")
  expect read("1 | hood | paint | 1 | {number}") fails :bad_price
  expect read("1 | hood | paint | {number} | 1") fails :bad_hours
  expect read("1 | hood + roof | deduct | -1 | -{number}") fails :bad_price
  expect read("1 | hood + roof | deduct | -{number} | -1") fails :bad_hours
  expect read("overlap hood + roof | {number}") fails :bad_hours
}

// The cents that a price stands for, or none if README.md's syntax doesn't allow it.
fn plain_cents(typed: Str) -> Int? {
  unsigned = if typed.starts_with("-") or typed.starts_with("+") { typed[1..] } else { typed }
  (whole, after_point) = unsigned.cut('.')
  fraction = after_point else ""
  digits = "{whole}{fraction}"
  if digits.is_empty() or fraction.size > 2 or not digits.bytes.all(byte => byte.is_digit()) {
    return none
  }

  cents = try "{whole}{fraction.pad_end(2, '0')}".to_int()
  if typed.starts_with("-") { -cents } else { cents }
}

test "every short price is read exactly, or refused" {
  var prices: List<Text> = [""]
  for _ in 0..5 {
    prices = prices.flat_map(start => ["0", "5", ".", "-", "+", "e", ","].map(c => "{start}{c}"))
    for typed in prices {
      expect read_decimal<Money>(typed)?.units == plain_cents(typed)
    }
  }
}

expect read("1 | hood | paint | 1 | 99999999999999999999") fails :bad_price
expect read("1 | hood | paint | {each("-0.4", "-0.01")} | 1") fails :negative_hours
expect read("1 | hood + roof | deduct | {each("0.4 | -1", "-0.4 | 1")}") fails :positive_deduction
