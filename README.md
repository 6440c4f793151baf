# estdiff

Prints what changed between revisions (supplements) of a collision repair estimate, and rejects a
revision that bills the paint labor of overlapping panels twice.

    stet build
    tmp/main examples/original.txt examples/supplement-1.txt

```
Estimate CLM-20417

From the original to supplement 1

Change   Panel               Operation  Hours    Price
removed  headlamp            align      -0.50   -31.00
added    hood                paint      +2.80  +173.60
added    hood                replace    +1.20  +689.15
added    hood + left fender  deduct     -0.40   -24.80
changed  left fender         repair     +1.50   +93.00  was 2.00 hours, 124.00; now 3.50 hours, 217.00

                       Hours     Price
Total of the original   6.20    803.80
Net change             +4.60   +899.95
Total of supplement 1  10.80  1,703.75
```

Give the files in any order. Each is compared with the one before it by supplement number, and a
single file is just checked and totaled. If any is rejected, there's no report, and standard error
cites the lines:

    tmp/main examples/supplement-1.txt examples/supplement-2.txt

```
examples/supplement-2.txt: rejected: shared paint labor on hood + left fender is billed twice: 0.40 hours must be deducted
  examples/supplement-2.txt:5: overlap left fender + hood | 0.4
  examples/supplement-2.txt:8: 2 | hood         | paint   | 2.8 | 173.60
  examples/supplement-2.txt:9: 3 | left fender  | paint   | 2.2 | 136.40
```

| Exit code | Meaning |
|-|-|
| 0 | Every revision is accepted, with or without changes |
| 1 | A revision breaks the overlap rules |
| 2 | The arguments are wrong, or a file is unreadable, malformed or doesn't belong with the others |
| 3 | The report couldn't be written |

## Writing an estimate

```
# A comment takes a whole line.
estimate CLM-20417
supplement 1

overlap hood + left fender | 0.4

1 | hood               | paint  |  2.8 | 173.60
2 | left fender        | paint  |  2.2 | 136.40
3 | left fender + hood | deduct | -0.4 | -24.80
```

The file is UTF-8, and its lines may come in any order.

- `estimate NAME` and `supplement NUMBER` each appear once. The original is supplement 0.
- `overlap PANEL + PANEL | HOURS` declares the hours to deduct when both panels are painted.
- `NUMBER | PANEL | OPERATION | HOURS | PRICE` is a line of work. The operations are `repair`,
  `replace`, `paint`, `blend`, `refit` (remove and install), `align`, `inspect`, `sublet` and
  `supply`. The price is for the whole line, labor and parts together.
- `NUMBER | PANEL + PANEL | deduct | -HOURS | -PRICE` is an overlap's deduction.
- Hours and prices have at most two decimal places, and no commas or currency sign.
- Case and spacing don't matter in a panel's name, so `Left-Fender` and `leftfender` are both
  `left fender`.

**The overlap rules.** When both panels of a declared overlap are painted, each has one paint line,
and there's exactly one deduction. It has the declared hours, and takes something off the price,
unless a panel is painted at no charge. No other deduction is allowed.

## What's proved, and what's tested

These are proved of estimates once they've been parsed:

- A revision is accepted if it follows the overlap rules, and only then. So in an accepted one, a
  declared overlap whose panels are both painted is deducted exactly once.
- Two panels make the same pair whichever way around they're given.
- A line is listed exactly as often as one revision has it more than the other, going by its panel,
  operation, hours and price. So reordering or renumbering lines lists nothing.
- The changes' effects add up to the difference in totals, to the cent and to the hundredth of an
  hour.

The rest is only tested: parsing, matching the spellings of a panel, which lines a rejection cites,
ordering the files, showing a removal and an addition as one change, the notes on declarations, the
printed text, and that amounts too large to add up are refused. The tests read generated reports
back and add up their rows, and run estimates of 100,000 lines. Arithmetic is also checked for
overflow at run time.
