# estdiff

estdiff is a command for insurance adjusters. A body shop revises its collision repair estimate as
it finds hidden damage, and each numbered revision is called a supplement. Give estdiff the
revisions as text files, and it prints what was added, removed or changed, with the effect on the
totals.

Neighboring panels can overlap, which means that they share some paint work. When both are painted,
the shared hours have to be deducted, and estdiff rejects a revision that bills them twice. If the
revisions give their [labor rates](#labor-rates), it also shows how much of each change is due to
more work, to a raised rate or to a dearer part.

## Comparing revisions

Build the program in this folder, and run it on two of the example files:

    stet build
    tmp/main examples/original.txt examples/supplement-1.txt

```
Estimate CLM-20417

From the original to supplement 1

Change   Panel               Operation  Hours    Price
removed  headlamp            align      -0.50   -31.00
added    hood                paint      +2.80  +173.60
added    hood                replace    +1.20  +689.15
added    hood + left fender  deduct     -0.40   -24.80
changed  left fender         repair     +1.50   +93.00  was 2.00 hours, 124.00; now 3.50 hours, 217.00

                       Hours     Price
Total of the original   6.20    803.80
Net change             +4.60   +899.95
Total of supplement 1  10.80  1,703.75
```

Give the files in any order. Each is compared with the one before it by supplement number, and a
single file is checked and totaled. The report ends with any overlaps that weren't deducted. If a
revision is rejected, there's no report, and standard error cites the lines:

    tmp/main examples/supplement-1.txt examples/supplement-2.txt

```
examples/supplement-2.txt: rejected: shared paint labor on hood + left fender is billed twice: 0.40 hours must be deducted
  examples/supplement-2.txt:5: overlap left fender + hood | 0.4
  examples/supplement-2.txt:8: 2 | hood         | paint   | 2.8 | 173.60
  examples/supplement-2.txt:9: 3 | left fender  | paint   | 2.2 | 136.40
```

| Exit code | Meaning |
|-|-|
| 0 | Every revision is accepted, with or without changes |
| 1 | A revision breaks the overlap rules |
| 2 | The arguments are wrong, or a file is unreadable, malformed or doesn't belong with the others |
| 3 | The report couldn't be written |

## Writing an estimate

Each file is one complete revision, such as this:

```
# A comment takes a whole line.
estimate CLM-20417
supplement 1

overlap hood + left fender | 0.4

1 | hood               | paint  |  2.8 | 173.60
2 | left fender        | paint  |  2.2 | 136.40
3 | left fender + hood | deduct | -0.4 | -24.80
```

The file is UTF-8, and its lines may come in any order. A line has at most 500 characters as it's
written, unless it's a comment or blank. A line is malformed if it starts with `#` and a digit and
has a `|` anywhere, since `#2 | hood | …` could be line 2 or a comment. `# 2 | hood` and
`#2 was declined` are comments.

- `estimate NAME` and `supplement NUMBER` each appear once. The original is supplement 0. The files
  must have different numbers, which may have gaps.
- The files have to give the same name, ignoring case and invisible characters. Any run of white
  space is one space, and any dash is a hyphen, but `CLM-7`, `CLM 7` and `CLM7` all differ. The
  report's heading has the name as the lowest-numbered revision writes it.
- `rate body | PRICE` and `rate paint | PRICE` give the hourly rates, from 1.00 to 9999.99. A file
  has both, once each, or neither, and if one of the files has them, all must. With rates, a file's
  lines may add up to at most 1,000,000 hours, ignoring signs.
- `overlap PANEL + PANEL | HOURS` declares the hours to deduct when both panels are painted.
- `NUMBER | PANEL | OPERATION | HOURS | PRICE` is a line of work. The operations are `repair`,
  `replace`, `paint`, `blend`, `refit` (remove and install), `align`, `inspect`, `sublet` and
  `supply`. The price is for the whole line, labor and parts together.
- `NUMBER | PANEL + PANEL | deduct | -HOURS | -PRICE` is an overlap's deduction.
- Hours and prices have at most two decimal places, and no commas or currency sign.

## Naming a panel

- Case and spacing don't matter in a panel's name, so `Left-Fender` and `leftfender` are both
  `left fender`. Nor does the style of a dash, a quotation mark or a fraction, so `driver’s ¼ panel`
  is `driver's 1/4 panel`. A fraction right after a digit is shown apart from it, so `2¼"` is shown
  as `2 1/4"`.
- A styled letter or digit is read as the plain one, so `m²` and `m2` are one panel, shown as `m2`.
  Two parts can't be told apart by such a style alone.
- As the first word of a name, `LT` and `LH` mean `left`, and `RT` and `RH` mean `right`. Reports
  and messages spell the word out, so `RT Door` is shown and ordered as `right door`, but cited
  lines are quoted as written. It has to be the whole word, which a space, a dash or an underscore
  ends, and this is the one place where spacing matters. So `LT-fender` is `leftfender`, but
  `LTfender`, `LTD mirror` and `L trim` have no side.

## The overlap rules

When both panels of a declared overlap are painted, each has one paint line, and there's exactly one
deduction, which may name them either way around. It has the declared hours, and takes something off
the price, unless a panel is painted at no charge. No other deduction is allowed. Only a `paint`
line counts as painting, so blending doesn't. Each revision is judged by its own declarations, so a
supplement may drop an overlap or shrink it.

An overlap that's newly declared, altered or dropped gets a note. If it's dropped and later declared
with other hours, the note also has the hours from the latest of the given files to declare it:

```
The overlap hood + left fender is now declared, at 0.01 hours, and was 0.40 in the original.
```

## Labor rates

**Rates are taken as the file gives them, so check them against those that you agreed to.** A paint
rate that's too low lets a small deduction pass, and makes labor look like parts.

Paint, blend and deduct lines use the paint rate, and all others the body rate. A line's labor is
its hours times its rate, rounded to the nearest cent, with halves away from zero. The rest of its
price is parts, which includes materials and may be negative.

With rates, a deduction must take off at least its labor, or the price of the cheaper of the two
paint lines if that's less. Otherwise the revision is rejected, and the message gives the least
amount.

In this example, the bumper went up by 44.50, of which 4.50 is the raised body rate and 40.00 is the
part:

    tmp/main examples/rated-original.txt examples/rated-supplement-1.txt

```
Estimate CLM-20417

From the original to supplement 1

Change   Panel               Operation  Hours    Price     Work    Rate    Parts
changed  front bumper        replace     0.00   +44.50     0.00   +4.50   +40.00  was 1.50 hours, 512.40; now 1.50 hours, 556.90
removed  headlamp            align      -0.50   -31.00   -31.00    0.00     0.00
added    hood                paint      +2.80  +253.40  +163.80    0.00   +89.60
added    hood                replace    +1.20  +692.75   +74.40   +3.60  +614.75
added    hood + left fender  deduct     -0.40   -23.40   -23.40    0.00     0.00
changed  left fender         repair     +1.50  +103.50   +93.00  +10.50     0.00  was 2.00 hours, 124.00; now 3.50 hours, 227.50

The body rate is now 65.00, and was 62.00.

                       Hours      Price     Work    Rate    Parts
Total of the original   6.20     796.10
Net change             +4.60  +1,039.75  +276.80  +18.60  +744.35
Total of supplement 1  10.80   1,835.85

In supplement 1  Hours   Rate     Price
Body labor        6.20  65.00    403.00
Paint labor       4.60  58.50    269.10
Parts                          1,163.75
```

Each change's price is split into three more columns, where a missing line counts as zero:

- **Work** is the later line's labor less the earlier line's, both at the earlier revision's rate.
- **Rate** is the later line's labor at the later rate, less its labor at the earlier rate.
- **Parts** is the later line's parts less the earlier line's, each at its own revision's rate.

Net change has their sums, and each rate that changed gets a note. A line with the same hours and
price isn't a change, whatever the rates do, so it adds nothing to these columns.

The last table breaks down the highest-numbered revision, and it's there even if that's the only
one. Its hours and prices are sums over the lines, net of deductions, so labor is rounded line by
line.

## Overlaps that weren't deducted

**A misspelled name can't be detected.** The program knows `LT`, `LH`, `RT` and `RH` as the whole
first word of a name, and no other abbreviations. To it, `hoood`, `LTfender`, `L fender` and
`fender LT` are just other panels, so no deduction is due and the revision is accepted. The place to
look for one is the list that ends the report:

```
Overlaps not deducted in supplement 2:
  hood + left fender, 0.40 hours: BOTH PANELS ARE PAINTED, but it was last declared in the original.
  hoood + right fender, 0.20 hours: no paint line for hoood.
  roof + trunk, 0.30 hours: no paint line for roof or trunk.
```

The list is about the highest-numbered revision given, even if that's the only one. It has:

- each overlap that this revision declares and that isn't due, with the panels that have no paint
  line.
- each overlap that only earlier revisions declare, if this one paints both panels, with the hours
  of the latest to declare it. It's listed even if a note above has warned of it. Only the files
  that are given count, so give them all.

It doesn't affect the exit code, and it's left out if there's nothing to list. A misspelling won't
show there once its overlap is dropped, so also read the notes on overlaps that are no longer
declared.

## What's proved, and what's tested

`stet prove` checks the proofs, and `stet test --scripts` runs the tests. A proof covers every
input, for runs that don't run out of memory or stop on an overflow.

### Proved

These are about the verdicts, changes, amounts and cited lines that the program works out.

- **Reading.** Only blank lines and comments are skipped, and every line that isn't understood is
  cited. Each numbered line is counted once, with the panels, operation, hours and price in its
  columns. The overlaps and rates are just those that are written.
- **Overlaps.** A revision is accepted if, and only if, it follows the overlap rules, including the
  least that a deduction takes off with rates. A pair is the same either way around.
- **Rejections.** Each overlap at fault gets one message, which cites its declaration, its panels'
  paint lines and its deductions. An undeclared deduction gets one that cites just that line.
- **Changes.** A line is listed exactly as often as one revision has it more than the other, so
  reordering or renumbering lists nothing. The changes add up to the difference in totals, to the
  cent and to the hundredth of an hour.
- **Notes.** Just the overlaps that are newly declared, altered or dropped get a note. It has both
  figures whenever the hours differ from the latest earlier declaration, and a dropped overlap's has
  a warning just when both panels are painted.
- **Rates.** Labor, Work, Rate and Parts are as defined above. The last three add up to the price on
  every change and on Net change, and the breakdown adds up to the revision's total.
- **The closing list.** It has just the overlaps described above, once each and in order, with the
  right hours and reason. So each overlap that the last revision declares is either deducted once or
  listed.
- **The whole run.** There's a report if, and only if, every file can be read, is well formed,
  follows the overlap rules and belongs with the others. Each file is in it once, in order of
  supplement number. If a file is malformed or rejected, all the files' messages go to standard
  error. Apart from wrong arguments, the exit code is as in the table above.

### Only tested

- **Which names are one panel, or one estimate,** is only tested, apart from the step that spells
  out `LT`, `LH`, `RT` and `RH`.
- **What's printed** is only tested. That covers the tables, all wording, the order of the changes,
  which fault a message names, and the file names in messages.
- **Which lines are understood** is mostly only tested, and so are how a line is split into columns
  and words, and what an `estimate` or `supplement` line says.
- **Some of the report's steps** are only tested: showing a removal and an addition as one change,
  using the right revisions' rates, noting a changed rate, and the overall difference.
- **Overflow** is checked for at run time. That the limits on amounts rule it out is only tested.

### Where the tests are

| Place | What it tests |
|-|-|
| `src/NAME.tests` | The module of the same name. `helpers.tests` has what the tests share. |
| `src/end_to_end/` | The whole command on written examples, with a file for each subject. |
| `src/models/` | Whole reports and messages for generated files, against two plain models. |
| `src/properties/` | Rules that hold for any input, such as that the printed changes add up. |
| `test/` | The built program, on estimates of up to 150,000 lines. |
