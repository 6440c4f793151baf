# Notes

## Open questions about the spec

- Is a styled letter or digit, such as a full-width `Ｌ` or the `²` of `m²`, the same as the plain
  one? Rule 15 names only the style of accents and punctuation. They've always been read as the
  plain ones, and still are, or restyling a letter would get shared paint work paid twice. The cost
  is that `m²` and `m2` are one panel.

## Rules that must always hold

1. I never pay twice for shared paint work: when both panels of a declared overlap are painted, its
   hours are deducted exactly once, or the revision is rejected.
2. It makes no difference which way around a pair of panels is named, how a name is spaced, or
   whether a word processor has restyled its punctuation. The one exception is that `LT`, `LH`, `RT`
   and `RH` are sides only as a whole first word.
3. A revision that follows the overlap rules is never rejected for them, and a rejection shows me
   the lines at fault.
4. Lines that were only reordered or renumbered never show as changes, and every other difference
   between the lines does.
5. The listed changes add up to the difference in totals, to the cent.
6. A line that can't be understood is reported, and never skipped or rounded.
7. Each line of work in a file is counted once, and each file that I give is in the report once, in
   order of supplement number.
8. In an accepted run, each overlap that the last revision declares is either deducted exactly once
   or on the list of overlaps not deducted, and never both.
9. If the last revision paints both panels of an overlap that any revision I gave declares, it's
   deducted, or the run is refused, or the list warns me.
10. With rates, Work, Rate and Parts add up to the price, to the cent, on every change and on Net
    change. The breakdown adds up to its revision's total.
11. In an accepted revision with rates, each deduction takes off at least its labor, or the cheaper
    paint line's price if that's less.
12. Files without rates get the report and the exit code that they got before there were rates,
    except by a later rule that applies with or without rates. Those are the rules on shortened
    sides, lines such as `#2 | hood`, overlaps that are declared again, how a fraction is shown and
    how an estimate's name is compared.
13. Changing a name's first word from `left` to `LT` or `LH`, or from `right` to `RT` or `RH`, never
    changes whether a revision is accepted, and never shows as a change.
14. A left panel is never taken for a right one.
15. Two names are one panel only if they differ in nothing but case, spacing, invisible characters,
    the style of accents and punctuation, or a side shortened as a whole first word.
16. Whenever an overlap's hours differ from its latest earlier declaration among the files that I
    gave, a note gives both figures.

## Other rules

- Each revision is accepted or rejected by its own declarations, so a supplement may drop an
  overlap. Unless the last revision paints both of its panels, the note that it's no longer declared
  is enough, and it isn't on the list of overlaps not deducted.
- Only `paint` makes a deduction due. Blending isn't painting, in a rule or in a warning.
- Without rates, a deduction's price only has to take something off. So 0.4 hours for a single cent
  is accepted. With or without them, it needn't take anything off if a panel is painted at no charge
  or as a credit.
- With rates, a deduction that takes off too little, or nothing, gets a message with the least
  amount, which cites the paint rate too. If its overlap has another fault, only that is reported.
- An overlap may be larger than its panels' paint work, even if that makes the total negative.
- A second paint line is rejected where an overlap is due, even for a clear coat or a discount.
  Elsewhere a panel may have several.
- A deduction that isn't due is rejected, whether its overlap isn't declared or a panel isn't
  painted.
- Spacing doesn't tell two names apart even between digits. So going from `clip 1-2` to `clip 12` at
  the same hours and price isn't a change.
- A rejection cites every line at fault, however long that makes it. Each overlap's message has
  every paint line of its panels.
- A line of more than 500 characters is malformed, unless it's a comment or blank. They're counted
  as written, so `LT` is two.
- The files must all name the same estimate, and have different supplement numbers. The numbers may
  have gaps. Either all of them have rates or none does.
- In an estimate's name, a symbol that draws nothing, such as a blank Braille cell, is a space. An
  underscore isn't a dash, and the style of a quotation mark or a fraction counts.
- A rate that's given twice makes the file malformed, even if it's the same both times. A missing
  rate is named, once the other one's line is understood.
- A pair may be declared again, either way around, with the same hours. Different hours make the
  file malformed, and so does an overlap of zero hours or of a panel with itself.
- A third decimal place makes a line malformed even if it's zero, since `1.500` may mean 1,500.
- A line such as `#2 | hood` is malformed even if it's indented. As in a line's number, the digits
  are 0 to 9.
- Line numbers mean nothing, and may repeat. Messages cite a line's position in its file.
- A line may be repeated, and each copy is billed. A line of work may have a negative price, as a
  credit, but not negative hours.
- A line is "changed" if its panel and operation stay the same. Going from repair to replace is a
  removal and an addition. If several lines for the same work differ, they're paired in order of
  hours and then price.
- Changes are listed by panel, as it's shown but ignoring its spaces, and then by operation.
- Invisible characters in a panel's name are ignored, and two apostrophes are a double quotation
  mark. Other punctuation counts, so `hood.` isn't `hood`.
- A panel is shown in lower case, with straight quotation marks. If a file spaces its name in
  several ways, the one with the most words is shown. A removed line is spelled as in the earlier
  revision, and others as in the later.
- A fraction is also shown apart from a number that follows it, so `¼20` is `1/4 20`. One that's
  built of raised digits counts too, so `1⁵⁄₁₆` is `1 5/16`.
- An invisible character doesn't end a word, so `LT` and `fender` with only a zero-width space
  between them are `ltfender`.
- Overlaps that are newly declared, altered or dropped are noted below the changes. They have no
  effect on totals. The note on a dropped one warns if that revision paints both panels.
- Each changed rate gets a note, body first, just ahead of the notes on overlaps.
- With three or more revisions, the comparisons are followed by the overall difference from first to
  last. That's in hours and price alone, even with rates, and comes before the breakdown.
- The list of overlaps not deducted has each pair once. Its rows, and the panels in a pair, are
  ordered by the names shown, ignoring spaces, as the notes on overlaps are. Panels are spelled as
  in the last revision.
- The problems of all the files are shown together, and the exit code is 2 if any is malformed. A
  file that can't be read stops the run first. Whether the files belong together, which
  includes whether only some have rates, is only checked once none is malformed or rejected.
- A control character other than a tab makes a file malformed, even in a comment. So does a mark
  that changes the direction of text.
- An estimate's prices, without their signs, may add up to at most 10^16, and so may its hours. That
  keeps every total and difference within 64 bits. With rates, the limit on its hours is 1,000,000.
  Deductions count toward these limits, and the declarations of overlaps don't.
