# estdiff

Prints what changed between revisions (supplements) of a collision repair estimate, and rejects a
revision that bills the paint labor of overlapping panels twice. If the revisions give their
[labor rates](#labor-rates), it also tells more work from a raised rate or a dearer part.

    stet build
    tmp/main examples/original.txt examples/supplement-1.txt

```
Estimate CLM-20417

From the original to supplement 1

Change   Panel               Operation  Hours    Price
removed  headlamp            align      -0.50   -31.00
added    hood                paint      +2.80  +173.60
added    hood                replace    +1.20  +689.15
added    hood + left fender  deduct     -0.40   -24.80
changed  left fender         repair     +1.50   +93.00  was 2.00 hours, 124.00; now 3.50 hours, 217.00

                       Hours     Price
Total of the original   6.20    803.80
Net change             +4.60   +899.95
Total of supplement 1  10.80  1,703.75
```

Give the files in any order. Each is compared with the one before it by supplement number, and a
single file is checked and totaled. The report ends with any overlaps that weren't deducted. If a
revision is rejected, there's no report, and standard error cites the lines:

    tmp/main examples/supplement-1.txt examples/supplement-2.txt

```
examples/supplement-2.txt: rejected: shared paint labor on hood + left fender is billed twice: 0.40 hours must be deducted
  examples/supplement-2.txt:5: overlap left fender + hood | 0.4
  examples/supplement-2.txt:8: 2 | hood         | paint   | 2.8 | 173.60
  examples/supplement-2.txt:9: 3 | left fender  | paint   | 2.2 | 136.40
```

| Exit code | Meaning |
|-|-|
| 0 | Every revision is accepted, with or without changes |
| 1 | A revision breaks the overlap rules |
| 2 | The arguments are wrong, or a file is unreadable, malformed or doesn't belong with the others |
| 3 | The report couldn't be written |

## Writing an estimate

```
# A comment takes a whole line.
estimate CLM-20417
supplement 1

overlap hood + left fender | 0.4

1 | hood               | paint  |  2.8 | 173.60
2 | left fender        | paint  |  2.2 | 136.40
3 | left fender + hood | deduct | -0.4 | -24.80
```

The file is UTF-8, and its lines may come in any order. A line has at most 500 characters as it's
written, unless it's a comment or blank. A line is malformed if it starts with `#` and a digit and
has a `|` anywhere, since `#2 | hood | …` could be line 2 or a comment. `# 2 | hood` and
`#2 was declined` are comments.

- `estimate NAME` and `supplement NUMBER` each appear once. The original is supplement 0. The files
  must have different numbers, which may have gaps.
- The files have to give the same name, ignoring case and invisible characters. Any run of white
  space is one space, and any dash is a hyphen, but `CLM-7`, `CLM 7` and `CLM7` all differ. The
  report's heading has the name as the lowest-numbered revision writes it.
- `rate body | PRICE` and `rate paint | PRICE` give the hourly rates, from 1.00 to 9999.99. A file
  has both, once each, or neither, and if one of the files has them, all must. With rates, a file's
  lines may add up to at most 1,000,000 hours, ignoring signs.
- `overlap PANEL + PANEL | HOURS` declares the hours to deduct when both panels are painted.
- `NUMBER | PANEL | OPERATION | HOURS | PRICE` is a line of work. The operations are `repair`,
  `replace`, `paint`, `blend`, `refit` (remove and install), `align`, `inspect`, `sublet` and
  `supply`. The price is for the whole line, labor and parts together.
- `NUMBER | PANEL + PANEL | deduct | -HOURS | -PRICE` is an overlap's deduction.
- Hours and prices have at most two decimal places, and no commas or currency sign.
- Case and spacing don't matter in a panel's name, so `Left-Fender` and `leftfender` are both
  `left fender`. Nor does the style of a dash, a quotation mark or a fraction, so `driver’s ¼ panel`
  is `driver's 1/4 panel`. A fraction right after a digit is shown apart from it, so `2¼"` is shown
  as `2 1/4"`.
- A styled letter or digit is read as the plain one, so `m²` and `m2` are one panel, shown as `m2`.
  Two parts can't be told apart by such a style alone.
- As the first word of a name, `LT` and `LH` mean `left`, and `RT` and `RH` mean `right`. Reports
  and messages spell the word out, so `RT Door` is shown and ordered as `right door`, but cited
  lines are quoted as written. It has to be the whole word, which a space, a dash or an underscore
  ends, and this is the one place where spacing matters. So `LT-fender` is `leftfender`, but
  `LTfender`, `LTD mirror` and `L trim` have no side.

**The overlap rules.** When both panels of a declared overlap are painted, each has one paint line,
and there's exactly one deduction. It has the declared hours, and takes something off the price,
unless a panel is painted at no charge. No other deduction is allowed. Only a `paint` line counts
as painting, so blending doesn't. Each revision is judged by its own declarations, so a supplement
may drop an overlap or shrink it.

An overlap that's newly declared, altered or dropped gets a note. If it's dropped and later declared
with other hours, the note also has the hours from the latest of the given files to declare it:

```
The overlap hood + left fender is now declared, at 0.01 hours, and was 0.40 in the original.
```

## Labor rates

**Rates are taken as the file gives them, so check them against those that you agreed to.** A paint
rate that's too low lets a small deduction pass, and makes labor look like parts.

Paint, blend and deduct lines use the paint rate, and all others the body rate. A line's labor is
its hours times its rate, rounded to the nearest cent, with halves away from zero. The rest of its
price is parts, which includes materials and may be negative.

With rates, a deduction must take off at least its labor, or the price of the cheaper of the two
paint lines if that's less. Otherwise the revision is rejected, and the message gives the least
amount.

In this example, the bumper went up by 44.50, of which 4.50 is the raised body rate and 40.00 is the
part:

    tmp/main examples/rated-original.txt examples/rated-supplement-1.txt

```
Estimate CLM-20417

From the original to supplement 1

Change   Panel               Operation  Hours    Price     Work    Rate    Parts
changed  front bumper        replace     0.00   +44.50     0.00   +4.50   +40.00  was 1.50 hours, 512.40; now 1.50 hours, 556.90
removed  headlamp            align      -0.50   -31.00   -31.00    0.00     0.00
added    hood                paint      +2.80  +253.40  +163.80    0.00   +89.60
added    hood                replace    +1.20  +692.75   +74.40   +3.60  +614.75
added    hood + left fender  deduct     -0.40   -23.40   -23.40    0.00     0.00
changed  left fender         repair     +1.50  +103.50   +93.00  +10.50     0.00  was 2.00 hours, 124.00; now 3.50 hours, 227.50

The body rate is now 65.00, and was 62.00.

                       Hours      Price     Work    Rate    Parts
Total of the original   6.20     796.10
Net change             +4.60  +1,039.75  +276.80  +18.60  +744.35
Total of supplement 1  10.80   1,835.85

In supplement 1  Hours   Rate     Price
Body labor        6.20  65.00    403.00
Paint labor       4.60  58.50    269.10
Parts                          1,163.75
```

Each change's price is split into three more columns, where a missing line counts as zero:

- **Work** is the later line's labor less the earlier line's, both at the earlier revision's rate.
- **Rate** is the later line's labor at the later rate, less its labor at the earlier rate.
- **Parts** is the later line's parts less the earlier line's, each at its own revision's rate.

Net change has their sums, and each rate that changed gets a note. A line with the same hours and
price isn't a change, whatever the rates do, so it adds nothing to these columns.

The last table breaks down the highest-numbered revision, and it's there even if that's the only
one. Its hours and prices are sums over the lines, net of deductions, so labor is rounded line by
line.

## Overlaps that weren't deducted

**A misspelled name can't be detected.** The program knows `LT`, `LH`, `RT` and `RH` as the whole
first word of a name, and no other abbreviations. To it, `hoood`, `LTfender`, `L fender` and
`fender LT` are just other panels, so no deduction is due and the revision is accepted. The place to
look for one is the list that ends the report:

```
Overlaps not deducted in supplement 2:
  hood + left fender, 0.40 hours: BOTH PANELS ARE PAINTED, but it was last declared in the original.
  hoood + right fender, 0.20 hours: no paint line for hoood.
  roof + trunk, 0.30 hours: no paint line for roof or trunk.
```

The list is about the highest-numbered revision given, even if that's the only one. It has:

- each overlap that this revision declares and that isn't due, with the panels that have no paint
  line.
- each overlap that only earlier revisions declare, if this one paints both panels, with the hours
  of the latest to declare it. It's listed even if a note above has warned of it. Only the files
  that are given count, so give them all.

It doesn't affect the exit code, and it's left out if there's nothing to list. A misspelling won't
show there once its overlap is dropped, so also read the notes on overlaps that are no longer
declared.

## What's proved, and what's tested

The proofs cover every input, for runs that don't run out of memory or stop on an overflow. Two gaps
apply to all the rules below:

- **Which names are the same panel is only tested.** That includes ignoring case, spacing and the
  style of punctuation, and reading `LT`, `LH`, `RT` and `RH`.
- **What's printed is only tested.** The proofs are about the verdicts, changes, amounts and cited
  lines that the program works out. They don't cover turning those into tables and messages, or the
  order of the changes.

**Reading a file**

- Only blank lines and comments are skipped, and a line that starts with `#` and a digit and has a
  `|` is refused. If any line can't be understood, the file is malformed, and every such line is
  cited.
- Each numbered line reaches the estimate once, with its position and its text. Its hours and price
  are exactly the numbers in its last two columns, which have at most two decimal places. A
  deduction never adds to either.
- A numbered line is for the panels and the operation in its second and third columns.
- A line whose first word is `overlap` declares the two panels and the hours that it gives, and no
  other line declares any.
- A line whose first word is `rate` gives the body or paint rate that's written, from 1.00 to
  9999.99, and no other line gives any.
- The estimate has just the overlaps, the rates, the name and the supplement number that its lines
  give.
- If all its lines are understood, a file is malformed for just these reasons:
  - it doesn't have exactly one name and one supplement number.
  - it gives one overlap different hours.
  - its amounts are too large to add up.
  - it gives a rate twice, or without the other.
  - it has rates and more than 1,000,000 hours.

The rest of reading a line is only tested: which lines are understood, how one is split into columns
and words, and what an `estimate` or `supplement` line says. So is naming a missing rate.

Shortening a side should change no verdict and show as no change, and different parts should never
be taken for one. Of those rules, just the last steps of reading a name are proved. A whole first
word of `lt` or `lh` becomes `left`, `rt` or `rh` becomes `right`, any other name is left alone, and
left and right stay apart. The panel is then worked out from that name alone, as it's shown. Tidying
the name beforehand, and taking out its spaces afterward, are only tested.

**The overlap rules**

- A revision is accepted if it follows the overlap rules, and only then. So if it declares an
  overlap and paints both panels, it deducts that overlap exactly once. Only its own declarations
  count, so a supplement that drops or shrinks an overlap can still be accepted.
- In an accepted revision with rates, each deduction takes off at least its labor, or the cheaper
  paint line's price if that's less. The amount that's worked out for a message is the least that
  would do.
- Two panels make the same pair whichever way around they're given.
- Each overlap at fault gets one message. It cites just a declaration of the overlap, the two
  panels' paint lines and the deductions. If the deduction's price is the only fault, it also cites
  the paint rate, in a file that has one.
- A deduction whose overlap isn't declared gets one message, which cites just that line.

Which fault a message names is only tested.

**The changes**

- A line is listed exactly as often as one revision has it more than the other, going by its panel,
  operation, hours and price. So reordering or renumbering lines lists nothing.
- The changes' effects add up to the difference in totals, to the cent and to the hundredth of an
  hour.

Showing a removal and an addition as one change, and the overall difference, are only tested.

**The notes on overlaps**

- From one revision to the next, each overlap that's newly declared, altered or dropped gets one
  note that says which, and no other gets any. The notes are in order of their pairs.
- Whenever an overlap's hours differ from its latest earlier declaration among the files given, its
  note has both figures. If it was dropped in between, the note also has that declaration's
  supplement number. If they don't differ, it has no earlier figure.

The warning that both panels of a dropped overlap are painted is only tested.

**Labor and parts**

- A line's labor is its hours times the rate for its operation, rounded as [above](#labor-rates).
- Each change's Work, Rate and Parts are as defined there, and Net change has their sums. On every
  change and on Net change, the three add up to the price, to the cent.
- The breakdown's body and paint labor are the sums over their lines. With its parts, they add up to
  the revision's total, in hours and price.

It's only tested that the report uses the right revisions' rates, notes the rates that changed, and
leaves all this out for files without rates.

**The overlaps that weren't deducted**

- Each overlap that the last revision declares is either deducted exactly once or listed once, and
  never both.
- If the last revision paints both panels of an overlap that any of the revisions declares, it's
  deducted or listed with a warning.
- Nothing but those two kinds of overlap is listed.
- Each row has the hours of the overlap's latest declaration. It names just the panels that have no
  paint line or, for a dropped overlap, the last revision to declare it.
- The rows are in order of their pairs, and the panels that a row names are in the pair's order.
- Only a `paint` line counts as painting, so blending doesn't.

**The whole run**

- Files that can be read are accepted if, and only if, each is well formed and follows the overlap
  rules, they all name one estimate and have different numbers, and all or none have rates.
- Each file on the command line then reaches the report once, in order of supplement number, and has
  a comparison with the one before it. Otherwise there's no report.
- The report is then sent to standard output. The exit code is 0 if it was written, and 3 if not.
- If any file is malformed or rejected, the messages of all the files are sent to standard error.
  The exit code is 2 if one is malformed, and 1 if not.
- The exit code is 2 if a file can't be read, or if each is sound but they don't belong together.

Which names are the same estimate is only tested. So are what's said about files that can't be read
or don't belong together, the file names in messages, and the exit code for wrong arguments.

**The tests** compare whole reports with a plain model's, for generated histories of up to six
revisions whose deductions are added, removed, repriced and turned around, and add up the printed
rows. The histories have every operation, and overlaps that are dropped or aren't due. The tests
compare the messages and cited lines with another model's, for up to four files with three overlaps
each. Both models are run with and without rates, and with sides shortened at random. The tests try
every dash, quotation mark and invisible character in a panel's name, every dash, space and
invisible character in an estimate's, every fraction beside a number, and short names that start
like a side. They check the printed order of the notes and the closing list on names such as
`RTV sealant`, misspell each letter of an overlap's names, and run the built program on estimates of
up to 150,000 lines, including lopsided ones.

**Checked at run time.** Arithmetic is checked for overflow. That the limits on amounts, hours and
rates rule one out is only tested, on the largest amounts.
