// The report that the adjuster reads.
import unicode
import ./causes { Causes, Compared }
import ./changes { Change }
import ./declarations { Note }
import ./estimates { Amount, Estimate, Rate, Trade }
import ./labor
import ./overlaps { Accepted }
import ./panels { Spellings }
import ./undeducted

// The report is its sections, with a blank line between each and the next.
pub fn render(revisions: [Accepted]) -> Text {
  require not revisions.is_empty()

  // This ties the text to the claims on `sections_of`.
  claim result == sections_of(revisions).join("\n")

  sections_of(revisions).join("\n")
}

fn sections_of(revisions: [Accepted]) -> List<Text> {
  require not revisions.is_empty()

  // After the heading comes each comparison, once and in order.
  claim result.size >= revisions.size and every at in 1..revisions.size {
    result[at] == comparison(
      revisions[at - 1].estimate,
      revisions[at].estimate,
      declarations.notes(revisions)[at],
    )
  }

  // The rest are those of the closing sections that have anything to say.
  claim result[revisions.size..]
    == [
      summary(revisions),
      breakdown_table(revisions[revisions.size - 1].estimate),
      undeducted_list(revisions),
    ].filter_map(section => section)

  notes = declarations.notes(revisions)
  var sections: List<Text> = ["Estimate {revisions[0].estimate.name}\n"]
  for at in 1..revisions.size {
    invariant sections.size == at

    sections.push(comparison(revisions[at - 1].estimate, revisions[at].estimate, notes[at]))
  }

  paid = revisions[revisions.size - 1].estimate
  if summary(revisions) is some(section) { sections.push(section) }
  if breakdown_table(paid) is some(section) { sections.push(section) }
  if undeducted_list(revisions) is some(section) { sections.push(section) }
  sections
}

fn comparison(before: Estimate, after: Estimate, notes: [Note]) -> Text {
  listed = changes.between(before, after)
  rates = compared_rates(before, after)
  body = if listed.is_empty() {
    "No lines changed.\n"
  } else {
    change_table(listed, before.spellings, after.spellings, rates)
  }

  sentences = rate_notes(rates) + overlap_notes(notes, before, after)
  paragraphs: List<Text> = [
    "From {title(before.supplement)} to {title(after.supplement)}\n",
    body,
    sentences.map(sentence => "{sentence}\n").join(""),
    totals_table(before, after, listed, rates),
  ]

  paragraphs.filter(paragraph => not paragraph.is_empty()).join("\n")
}

fn compared_rates(before: Estimate, after: Estimate) -> Compared? {
  match (before.rates, after.rates) {
    (some(earlier), some(later)) => Compared { earlier, later }
    (none, none) => none
    else => panic("files are refused if only some have rates")
  }
}

fn change_table(listed: [Change], earlier: Spellings, later: Spellings, rates: Compared?) -> Text {
  headings = amount_headings(rates)
  var rows: List<List<Text>> = [["Change", "Panel", "Operation"] + headings]
  for change in listed { rows.push(change_row(change, earlier, later, rates)) }
  unicode.format_table(rows, [:left, :left, :left] + headings.map(_ => unicode.Align.right))
}

fn change_row(
  change: Change,
  earlier: Spellings,
  later: Spellings,
  rates: Compared?,
) -> List<Text> {
  (kind, place, action) = match change {
    :added(entry) => ("added", entry.subject.place(later), entry.subject.action())
    :removed(entry) => ("removed", entry.subject.place(earlier), entry.subject.action())
    :changed(_, entry) => ("changed", entry.subject.place(later), entry.subject.action())
  }

  var row: List<Text> = [kind, place, action]
  row.append(signed_cells(change.effect()))
  if rates is some(known) { row.append(cause_cells(causes.of(change, known))) }
  if change is :changed(before, after) {
    row.push("was {in_words(before.amount)}; now {in_words(after.amount)}")
  }

  row
}

fn rate_notes(rates: Compared?) -> List<Text> {
  known = rates else return []
  Trade.all.filter_map(trade => {
    (was, now) = (known.earlier.of(trade).per_hour, known.later.of(trade).per_hour)
    if was == now {
      none
    } else {
      "The {trade} rate is now {plain(now)}, and was {plain(was)}."
    }
  })
}

fn overlap_notes(notes: [Note], before: Estimate, after: Estimate) -> List<Text> {
  notes.map(note => {
    news: Text = match note.news {
      :declared(now) => "is now declared, at {plain(now)} hours"
      :redeclared(now, was) => "is now declared, at {plain(now)} hours, and was {plain(was.hours)} in {title(was.supplement)}"
      :altered(now, was) => "is now {plain(now)} hours, and was {plain(was)}"
      :dropped(are_both_painted) if are_both_painted =>
        "is no longer declared, THOUGH BOTH PANELS ARE PAINTED"
      :dropped(_) => "is no longer declared"
    }

    declaring = if note.news is :dropped(_) { before } else { after }
    "The overlap {declaring.spellings.of_pair(note.pair)} {news}."
  })
}

fn totals_table(before: Estimate, after: Estimate, listed: [Change], rates: Compared?) -> Text {
  headings = amount_headings(rates)
  var net = signed_cells(changes.net_effect(listed))
  if rates is some(known) { net.append(cause_cells(causes.net(listed, known))) }
  unicode.format_table(
    [
      [""] + headings,
      ["Total of {title(before.supplement)}"] + plain_cells(before.total()),
      ["Net change"] + net,
      ["Total of {title(after.supplement)}"] + plain_cells(after.total()),
    ],
    [:left] + headings.map(_ => unicode.Align.right),
  )
}

// A single revision's total, or the overall difference. Two revisions need neither, since their
// comparison has both.
fn summary(revisions: [Accepted]) -> Text? {
  require not revisions.is_empty()

  claim (result is none) == (revisions.size == 2)

  first = revisions[0].estimate
  last = revisions[revisions.size - 1].estimate
  match revisions.size {
    1 => "Accepted {title(first.supplement)}: {in_words(first.total())}\n"
    2 => none
    else => {
      span = "from {title(first.supplement)} to {title(last.supplement)}"
      net = last.total().minus(first.total())
      "Overall, {span}: {signed(net.hours)} hours, {signed(net.price)}\n"
    }
  }
}

// Returns none if the revision has no rates.
fn breakdown_table(estimate: Estimate) -> Text? {
  rates = try estimate.rates
  sums = labor.breakdown(estimate.lines, rates)
  unicode.format_table(
    [
      ["In {title(estimate.supplement)}", "Hours", "Rate", "Price"],
      labor_row("Body labor", sums.body, rates.body),
      labor_row("Paint labor", sums.paint, rates.paint),
      ["Parts", "", "", plain(sums.parts)],
    ],
    [:left, :right, :right, :right],
  )
}

fn labor_row(label: Str, sum: Amount, rate: Rate) -> List<Text> {
  [label, plain(sum.hours), plain(rate.per_hour), plain(sum.price)]
}

// Returns none if there's nothing to list.
fn undeducted_list(revisions: [Accepted]) -> Text? {
  require not revisions.is_empty()

  rows = undeducted.rows(revisions)
  if rows.is_empty() { return none }

  paid = revisions[revisions.size - 1].estimate
  var text = "Overlaps not deducted in {title(paid.supplement)}:\n"
  for row in rows {
    reason = match row.reason {
      :not_due(unpainted) =>
        "no paint line for {unpainted.map(panel => paid.spellings.of(panel)).join(" or ")}"
      :dropped =>
        "BOTH PANELS ARE PAINTED, but it was last declared in {title(row.latest.supplement)}"
    }

    text.add("  {paid.spellings.of_pair(row.pair)}, {plain(row.latest.hours)} hours: {reason}.\n")
  }

  text
}

fn amount_headings(rates: Compared?) -> List<Text> {
  if rates is none { ["Hours", "Price"] } else { ["Hours", "Price", "Work", "Rate", "Parts"] }
}

fn cause_cells(due_to: Causes) -> List<Text> {
  [signed(due_to.work), signed(due_to.rate), signed(due_to.parts)]
}

fn title(supplement: Int) -> Text {
  if supplement == 0 { "the original" } else { "supplement {supplement}" }
}

fn in_words(amount: Amount) -> Text { "{plain(amount.hours)} hours, {plain(amount.price)}" }
fn plain_cells(amount: Amount) -> List<Text> { [plain(amount.hours), plain(amount.price)] }
fn signed_cells(amount: Amount) -> List<Text> { [signed(amount.hours), signed(amount.price)] }
fn plain<D: Decimal>(value: D) -> Text { value.text().with_commas() }

fn signed<D: Decimal>(value: D) -> Text {
  if value.units > 0 { "+{plain(value)}" } else { plain(value) }
}
