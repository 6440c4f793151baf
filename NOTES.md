# Notes

## Rules that must always hold

1. I never pay twice for shared paint work: when both panels of a declared overlap are painted, its
   hours are deducted exactly once, whichever way around the pair is named, or the revision is
   rejected. With rates, the deduction takes off at least its labor, or the cheaper paint line's
   price if that's less.
2. A revision that follows the overlap rules is never rejected for them, and a rejection shows me
   every line at fault, however long that makes it.
3. Two names are one panel if, and only if, they differ in nothing but case, spacing, invisible
   characters, the style of their characters, or a side that's shortened as a whole first word.
   Style covers accents, punctuation and fractions, and a styled letter or digit is the plain one,
   so `m²` and `m2` are one panel. Shortening `left` to `LT` or `LH`, or `right` to `RT` or `RH`,
   never changes whether a revision is accepted and never shows as a change, and a left panel is
   never taken for a right one.
4. Lines that were only reordered or renumbered, or whose pair was only turned around, never show as
   changes, and every other difference between the lines does.
5. The listed changes add up to the difference in totals, to the cent. With rates, Work, Rate and
   Parts add up to the price on every change and on Net change, and the breakdown adds up to its
   revision's total.
6. A line that can't be understood is reported, and never skipped or rounded.
7. Each line of work in a file is counted once, and each file that I give is in the report once, in
   order of supplement number.
8. In an accepted run, each overlap that the last revision declares is either deducted exactly once
   or on the list of overlaps not deducted, and never both. If that revision paints both panels of
   an overlap that only an earlier one declares, the list warns me.
9. Whenever an overlap's hours differ from its latest earlier declaration among the files that I
   gave, a note gives both figures.

## Other rules

**Reading a file**

- A control character other than a tab makes a file malformed, even in a comment. So does a mark
  that changes the direction of text.
- A line such as `#2 | hood` is malformed even if it's indented. As in a line's number, the digits
  are 0 to 9.
- A third decimal place makes a line malformed even if it's zero, since `1.500` may mean 1,500.
- Line numbers mean nothing, and may repeat. Messages cite a line's position in its file.
- A line may be repeated, and each copy is billed. A line of work may have a negative price, as a
  credit, but not negative hours.
- A pair may be declared again, either way around, with the same hours. Different hours make the
  file malformed, and so does an overlap of zero hours or of a panel with itself.
- A missing rate is named, once the other one's line is understood.
- An estimate's prices, without their signs, may add up to at most 10^16, and so may its hours. That
  keeps every total and difference within 64 bits. Deductions count toward these limits and the one
  on hours with rates, and the declarations of overlaps don't.

**Names**

- In a panel's name, spacing doesn't count even between digits, so `clip 1-2` is `clip 12`. Two
  apostrophes are a double quotation mark. Other punctuation counts, so `hood.` isn't `hood`.
- An invisible character doesn't end a word, so `LT` and `fender` with only a zero-width space
  between them are `ltfender`.
- A panel is shown in lower case, with straight quotation marks. If a file spaces its name in
  several ways, the one with the most words is shown. A removed line is spelled as in the earlier
  revision, other lines as in the later, and the list of overlaps not deducted as in the last.
- A fraction is also shown apart from a number that follows it, so `¼20` is `1/4 20`. One that's
  built of raised digits counts too, so `1⁵⁄₁₆` is `1 5/16`.
- In an estimate's name, a symbol that draws nothing, such as a blank Braille cell, is a space. An
  underscore isn't a dash, and the style of a quotation mark or a fraction counts.

**Overlaps**

- An overlap may be larger than its panels' paint work, even if that makes the total negative.
- A second paint line is rejected where an overlap is due, even for a clear coat or a discount.
  Elsewhere a panel may have several.
- Without rates, a single cent is enough for a deduction to take off. It needn't take anything off
  if a panel is painted as a credit.
- Each overlap's message cites every paint line of its panels. With rates, one about a deduction
  that takes off too little, or nothing, cites the paint rate too. If the overlap has another fault,
  only that is reported.

**The report and the messages**

- A line is "changed" if its panel and operation stay the same. Going from repair to replace is a
  removal and an addition. If several lines for the same work differ, they're paired in order of
  hours and then price.
- Changes are listed by panel and then by operation, and the notes on overlaps and the list of those
  not deducted by pair. Panels are ordered by the names shown, ignoring spaces, within a pair too.
- The notes come below the changes: first those on rates, body ahead of paint, and then those on
  overlaps, which have no effect on totals. The note on a dropped overlap warns if that revision
  paints both panels.
- With three or more revisions, the comparisons are followed by the overall difference from first to
  last. That's in hours and price alone, even with rates, and comes before the breakdown.
- The problems of all the files are shown together, and the exit code is 2 if any is malformed. A
  file that can't be read stops the run first. Whether the files belong together, which includes
  whether only some have rates, is only checked once none is malformed or rejected.
