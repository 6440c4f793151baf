// The report that the adjuster reads.
import unicode
import ./changes { Change }
import ./estimates { Amount, Estimate }
import ./overlaps { Accepted }
import ./panels { Pair, Spellings }
import ./undeducted

// Compares each revision with the one before it, and then lists the overlaps that weren't deducted.
pub fn render(revisions: [Accepted]) -> Text {
  require not revisions.is_empty()

  // This ties the text to the claims on `sections_of`.
  claim result == sections_of(revisions).join("\n") + undeducted_list(revisions)

  sections_of(revisions).join("\n") + undeducted_list(revisions)
}

fn sections_of(revisions: [Accepted]) -> List<Text> {
  require not revisions.is_empty()

  // After the heading comes each comparison, once and in order, and then at most a summary.
  claim result.size == revisions.size + if revisions.size == 2 { 0 } else { 1 }
  claim every at in 1..revisions.size {
    result[at] == comparison(revisions[at - 1].estimate, revisions[at].estimate)
  }

  first = revisions[0].estimate
  last = revisions[revisions.size - 1].estimate
  var sections: List<Text> = ["Estimate {first.name}\n"]
  for at in 1..revisions.size {
    invariant sections.size == at

    sections.push(comparison(revisions[at - 1].estimate, revisions[at].estimate))
  }

  if revisions.size == 1 {
    sections.push("Accepted {title(first)}: {in_words(first.total())}\n")
  } else if revisions.size > 2 {
    net = last.total().minus(first.total())
    sections.push(
      "Overall, from {title(first)} to {title(last)}: {signed(net.hours)} hours, {signed(net.price)}\n"
    )
  }

  sections
}

fn comparison(before: Estimate, after: Estimate) -> Text {
  listed = changes.between(before, after)
  body = if listed.is_empty() {
    "No lines changed.\n"
  } else {
    change_table(listed, before.spellings, after.spellings)
  }

  totals = unicode.format_table(
    [
      ["", "Hours", "Price"],
      ["Total of {title(before)}"] + plain_cells(before.total()),
      ["Net change"] + signed_cells(changes.net_effect(listed)),
      ["Total of {title(after)}"] + plain_cells(after.total()),
    ],
    [:left, :right, :right],
  )

  notes = overlap_notes(before, after).map(note => "{note}\n").join("")
  ["From {title(before)} to {title(after)}\n", body, notes, totals]
    .filter(paragraph => not paragraph.is_empty())
    .join("\n")
}

// A declaration costs nothing by itself, but dropping or shrinking one is a way to bill more.
fn overlap_notes(before: Estimate, after: Estimate) -> List<Text> {
  painted = overlaps.painted_panels(after)
  var notes = List<(Pair, Text)>()
  for pair, overlap in after.overlaps {
    earlier = before.overlaps.get(pair)?.hours
    if earlier == overlap.hours { continue }
    hours = plain(overlap.hours)
    news = match earlier {
      none => "is now declared, at {hours} hours"
      some(was) => "is now {hours} hours, and was {plain(was)}"
    }

    notes.push((pair, "{after.spellings.of_pair(pair)} {news}"))
  }

  for pair, _ in before.overlaps {
    if after.overlaps.has(pair) { continue }
    is_painted = painted.has(pair.first) and painted.has(pair.second)
    warning = if is_painted { ", THOUGH BOTH PANELS ARE PAINTED" } else { "" }
    notes.push((pair, "{before.spellings.of_pair(pair)} is no longer declared{warning}"))
  }

  notes.sorted().map(((_, note)) => "The overlap {note}.")
}

// Starts with its own blank line, so that it adds nothing if there are no rows.
fn undeducted_list(revisions: [Accepted]) -> Text {
  require not revisions.is_empty()

  rows = undeducted.rows(revisions)
  if rows.is_empty() { return "" }

  paid = revisions[revisions.size - 1].estimate
  var text = "\nOverlaps not deducted in {title(paid)}:\n"
  for row in rows {
    reason = match row.reason {
      :not_due(unpainted) =>
        "no paint line for {unpainted.map(panel => paid.spellings.of(panel)).join(" or ")}"
      :dropped(at) =>
        "BOTH PANELS ARE PAINTED, but it was last declared in {title(revisions[at].estimate)}"
    }

    text.add("  {paid.spellings.of_pair(row.pair)}, {plain(row.hours)} hours: {reason}.\n")
  }

  text
}

fn change_table(listed: [Change], earlier: Spellings, later: Spellings) -> Text {
  var rows: List<List<Text>> = [["Change", "Panel", "Operation", "Hours", "Price"]]
  for change in listed { rows.push(change_row(change, earlier, later)) }
  unicode.format_table(rows, [:left, :left, :left, :right, :right])
}

fn change_row(change: Change, earlier: Spellings, later: Spellings) -> List<Text> {
  (kind, place, action) = match change {
    :added(entry) => ("added", entry.subject.place(later), entry.subject.action())
    :removed(entry) => ("removed", entry.subject.place(earlier), entry.subject.action())
    :changed(_, entry) => ("changed", entry.subject.place(later), entry.subject.action())
  }

  var row: List<Text> = [kind, place, action]
  row.append(signed_cells(change.effect()))
  if change is :changed(before, after) {
    row.push("was {in_words(before.amount)}; now {in_words(after.amount)}")
  }

  row
}

fn title(estimate: Estimate) -> Text {
  if estimate.supplement == 0 { "the original" } else { "supplement {estimate.supplement}" }
}

fn in_words(amount: Amount) -> Text { "{plain(amount.hours)} hours, {plain(amount.price)}" }
fn plain_cells(amount: Amount) -> List<Text> { [plain(amount.hours), plain(amount.price)] }
fn signed_cells(amount: Amount) -> List<Text> { [signed(amount.hours), signed(amount.price)] }
fn plain<D: Decimal>(value: D) -> Text { value.text().with_commas() }

fn signed<D: Decimal>(value: D) -> Text {
  if value.units > 0 { "+{plain(value)}" } else { plain(value) }
}
