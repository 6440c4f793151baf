# Reviews

## 2027-01-06, of commit 594a15f

One bug was found. In the inputs below, each file also has `estimate A` and its `supplement` line.

### Bug: different panels are taken for one, if a name starts with a lone `L` or `R`

It shows when the next word starts with `t` or `h`, as trim, track, tub and hub do.

**A revision that follows the rules is rejected for billing twice.**

```
overlap right door + R trim | 0.2
1 | right door | paint | 2 | 124
2 | right rim  | paint | 1 | 62
```

- Right answer: it's accepted, and the closing list says that there's no paint line for `r trim`.
  The trim isn't painted, so nothing is due (NOTES.md, rule 3).
- The program exits with 1 and prints no report: `shared paint labor on right door + right rim is
  billed twice: 0.20 hours must be deducted`. The file declares no such overlap.
- The same happens with `overlap L tub + floor | 0.3`, if `floor` and `L hub` are painted.

**A change of part isn't shown.**

| The original | Supplement 1 |
|-|-|
| `1 \| L hub \| replace \| 1 \| 200` | `1 \| L tub \| replace \| 1 \| 200` |
| `1 \| R track \| replace \| 1 \| 200` | `1 \| right rack \| replace \| 1 \| 200` |

- Right answer: for either row, one line is removed and one is added (NOTES.md, rule 4).
- The program prints `No lines changed.`, and exits with 0.

**A change is put down to the wrong part.** The original has `1 | L hub | replace | 1 | 200`, and
supplement 1 keeps it and adds `2 | L tub | repair | 3 | 186`.

- Right answer: `added  l tub  repair`.
- The program prints `added  l hub  repair  +3.00  +186.00`, with no warning. Likewise, if both
  files replace `R trim` and `right rim`, and only the trim's price goes up, it reports
  `changed  right rim`.

The ticket on LT and RT wants "no other abbreviations", and README.md says that a name such as
`L fender` is just another panel. NOTES.md's open question admits that `L trim` is `left rim`, as
the cost of reading `LTfender` as `left fender`. It doesn't mention the false rejection, or that two
names with no `left`, `LT` or `LH` in either, such as `L hub` and `L tub`, become one.

### For the owner to decide

These are as README.md or NOTES.md describes them, or aren't ruled out there, but each could hurt.
Unless it says otherwise, each is accepted with exit code 0. The overlap is `hood + left fender`, of
0.4 hours, which are worth 24.80.

1. **A supplement can drop an overlap, or shrink it, and bill the shared labor again.** Dropping it
   gets a warning in the closing list. Shrinking it to 0.01 hours costs 24.18 more, and shows only
   in that one comparison.
2. **Another spelling gets past the rule.** If the paint line says `LT. fender`, with a full stop,
   only the closing list hints at it. The same goes for calling the work `blend`. If the supplement
   that adds a paint line for `L fender` also drops the overlap, there's no warning and no list,
   only the note that the overlap is no longer declared.
3. **A deduction can be worth almost nothing.** Without rates, `-0.4 | -0.01` passes. With rates,
   `-0.4 | 0` passes if the fender's paint line is priced at 0 and its 136.40 is moved to a `supply`
   line. And `-0.4 | -0.40` passes if the paint rate is given as 1.00.
4. **The same paint line twice is billed twice,** with no remark, unless an overlap is due for that
   panel.
5. **A file that's cut short can pass for a whole one.** Cut in the middle of a price of `689.15`,
   a supplement was reported as lowering it to 68.00 and removing the lines after it. The syntax has
   no closing line or total to check.
6. **Spacing between digits is ignored,** so going from `bolt 1 1/4` to `bolt 11/4` isn't a change.
7. **A tire size is read as a side.** `LT 245/75R16 tire` is shown as `left 245/75r16 tire`.
8. **Spelling out a side can make a file malformed,** though the ticket says that it never changes
   the verdict. A line of 500 characters with `LT` is accepted, and with `left` the exit code is 2.
9. **A rejection can be very long.** A file of 3,000 lines, in which one panel has 1,000 paint lines
   and 1,000 painted neighbors, gets 36 MB of messages, in under a second.

### What else was tried

- 4,000 random histories, with and without rates, against a model written for this review. Verdicts,
  the rows' amounts and order, totals, the breakdown's sum and the number of rows in the closing
  list all agreed.
- 20,000 odd names with each side shortened, and with left changed to right: all as they should be.
  Taking the spaces out of a name changed it only with a Greek iota subscript before a loose accent,
  which no estimate would have.
- Odd numbers, the largest amounts and rates, a byte order mark, CR LF, CR alone, UTF-16, Latin-1,
  and line breaks and direction marks hidden in comments.
- An empty file, a folder, a link, the same file twice, two estimates in one file, a pipe, the
  report fed back in, and a full or closed output.
- Two files of 500,000 lines (3 s), 5,000 files, 300,000 bad lines and 100,000 conflicting
  declarations (each under a second).
