# Reviews

## 2027-01-06, of commit 594a15f

One bug was found. In the inputs below, each file also has `estimate A` and its `supplement` line.

### Bug: different panels are taken for one, if a name starts with a lone `L` or `R`

It shows when the next word starts with `t` or `h`, as trim, track, tub and hub do.

**A revision that follows the rules is rejected for billing twice.**

```
overlap right door + R trim | 0.2
1 | right door | paint | 2 | 124
2 | right rim  | paint | 1 | 62
```

- Right answer: it's accepted, and the closing list says that there's no paint line for `r trim`.
  The trim isn't painted, so nothing is due (NOTES.md, rule 3).
- The program exits with 1 and prints no report: `shared paint labor on right door + right rim is
  billed twice: 0.20 hours must be deducted`. The file declares no such overlap.
- The same happens with `overlap L tub + floor | 0.3`, if `floor` and `L hub` are painted.

**A change of part isn't shown.**

| The original | Supplement 1 |
|-|-|
| `1 \| L hub \| replace \| 1 \| 200` | `1 \| L tub \| replace \| 1 \| 200` |
| `1 \| R track \| replace \| 1 \| 200` | `1 \| right rack \| replace \| 1 \| 200` |

- Right answer: for either row, one line is removed and one is added (NOTES.md, rule 4).
- The program prints `No lines changed.`, and exits with 0.

**A change is put down to the wrong part.** The original has `1 | L hub | replace | 1 | 200`, and
supplement 1 keeps it and adds `2 | L tub | repair | 3 | 186`.

- Right answer: `added  l tub  repair`.
- The program prints `added  l hub  repair  +3.00  +186.00`, with no warning. Likewise, if both
  files replace `R trim` and `right rim`, and only the trim's price goes up, it reports
  `changed  right rim`.

The ticket on LT and RT wants "no other abbreviations", and README.md says that a name such as
`L fender` is just another panel. NOTES.md's open question admits that `L trim` is `left rim`, as
the cost of reading `LTfender` as `left fender`. It doesn't mention the false rejection, or that two
names with no `left`, `LT` or `LH` in either, such as `L hub` and `L tub`, become one.

### For the owner to decide

These are as README.md or NOTES.md describes them, or aren't ruled out there, but each could hurt.
Unless it says otherwise, each is accepted with exit code 0. The overlap is `hood + left fender`, of
0.4 hours, which are worth 24.80.

1. **A supplement can drop an overlap, or shrink it, and bill the shared labor again.** Dropping it
   gets a warning in the closing list. Shrinking it to 0.01 hours costs 24.18 more, and shows only
   in that one comparison.
2. **Another spelling gets past the rule.** If the paint line says `LT. fender`, with a full stop,
   only the closing list hints at it. The same goes for calling the work `blend`. If the supplement
   that adds a paint line for `L fender` also drops the overlap, there's no warning and no list,
   only the note that the overlap is no longer declared.
3. **A deduction can be worth almost nothing.** Without rates, `-0.4 | -0.01` passes. With rates,
   `-0.4 | 0` passes if the fender's paint line is priced at 0 and its 136.40 is moved to a `supply`
   line. And `-0.4 | -0.40` passes if the paint rate is given as 1.00.
4. **The same paint line twice is billed twice,** with no remark, unless an overlap is due for that
   panel.
5. **A file that's cut short can pass for a whole one.** Cut in the middle of a price of `689.15`,
   a supplement was reported as lowering it to 68.00 and removing the lines after it. The syntax has
   no closing line or total to check.
6. **Spacing between digits is ignored,** so going from `bolt 1 1/4` to `bolt 11/4` isn't a change.
7. **A tire size is read as a side.** `LT 245/75R16 tire` is shown as `left 245/75r16 tire`.
8. **Spelling out a side can make a file malformed,** though the ticket says that it never changes
   the verdict. A line of 500 characters with `LT` is accepted, and with `left` the exit code is 2.
9. **A rejection can be very long.** A file of 3,000 lines, in which one panel has 1,000 paint lines
   and 1,000 painted neighbors, gets 36 MB of messages, in under a second.

### What else was tried

- 4,000 random histories, with and without rates, against a model written for this review. Verdicts,
  the rows' amounts and order, totals, the breakdown's sum and the number of rows in the closing
  list all agreed.
- 20,000 odd names with each side shortened, and with left changed to right: all as they should be.
  Taking the spaces out of a name changed it only with a Greek iota subscript before a loose accent,
  which no estimate would have.
- Odd numbers, the largest amounts and rates, a byte order mark, CR LF, CR alone, UTF-16, Latin-1,
  and line breaks and direction marks hidden in comments.
- An empty file, a folder, a link, the same file twice, two estimates in one file, a pipe, the
  report fed back in, and a full or closed output.
- Two files of 500,000 lines (3 s), 5,000 files, 300,000 bad lines and 100,000 conflicting
  declarations (each under a second).

## 2027-01-06, second review, of commit ff5deda

The code is the same as in the review above, and its bug is still there. This review found that the
bug reaches more names than was known, and found one small new bug. In the inputs below, each file
also has `estimate A` and its `supplement` line.

### Bug: `LTD mirror` and `LHD mirror` are taken for one part

The review above needed a lone `L` or `R`. It also happens with whole words that start with `LT` and
`LH`, such as LTD (limited) and LHD (left-hand drive). So a fix has to be tried on these too.

The original has these lines, and supplement 1 raises only the second price, to 350:

```
1 | LHD mirror | replace | 1 | 200
2 | LTD mirror | replace | 1 | 300
```

- Right answer: `changed  ltd mirror`. The ticket reads `LT` and `LH` as sides only "as the first
  word", and wants no other abbreviations.
- The program prints `changed  lhd mirror  replace  0.00  +50.00`, and never names the LTD mirror.
- Likewise, going from `LTD grille` to `LHD grille` at the same hours and price prints
  `No lines changed.` One line should be removed and one added (NOTES.md, rule 4).

### Bug: a size such as `2¼"` is shown as `21/4"`

| The original | Supplement 1 |
|-|-|
| `1 \| 2¼" exhaust clamp \| replace \| 0.2 \| 8` | `1 \| 2½" exhaust clamp \| replace \| 0.2 \| 9` |

- Right answer: the rows give the sizes that the files do, as `2¼"` or `2 1/4"`, and `2½"` or
  `2 1/2"`. README.md allows such fractions in a name, and NOTES.md says that a panel is shown in
  lower case, with straight quotation marks, not with another size.
- The program prints `removed  21/4" exhaust clamp` and `added  21/2" exhaust clamp`, which read as
  5¼ and 10½ inches, and exits with 0. The amounts are right.
- Messages do it too: a rejection for `hood + 1½" stripe` names `11/2" stripe`.

Item 6 above is about which names are equal. This is about what's printed, for a name that's only
ever written one way.

### For the owner to decide

These go on from the nine above. Unless it says otherwise, each is accepted with exit code 0.

10. **A line that's numbered `#2` is a comment, and is left out with no remark.** A supplement that
    adds `#2 | hazardous waste | sublet | 0 | 45.00` gets `No lines changed.`, and a total that's
    45.00 short. If it's the paint line that makes an overlap due, only the closing list hints at it.
11. **A rate can be raised without showing as one.** If 10 hours of repair go from 620.00 to 800.00
    and `rate body` still says 62, the 180.00 is shown under Parts, and Rate is 0.00. So checking
    the file's rates against the agreed ones, as README.md advises, doesn't catch it.
12. **An overlap can be shrunk with no note of its earlier hours.** The original declares 0.4 hours,
    supplement 1 drops it while one panel is unpainted, and supplement 2 paints both and declares
    and deducts 0.01. The notes say `is no longer declared` and `is now declared, at 0.01 hours`.
    There's no warning and no closing list, and 0.40 is nowhere in the report.
13. **A minus sign in a name is dropped.** `camber shim -0.5` is shown as `camber shim 0.5`, and
    going from one to the other isn't a change. `camber shim +0.5` is malformed, with exit code 2.
14. **`fender (R)` and `fender ®` are different panels,** though word processors commonly turn the
    first into the second. They show as removed and added, and an overlap on one isn't due for the
    other. NOTES.md's rule 2, on restyled punctuation, could be read as ruling that out.
15. **One rejected supplement blocks the report, even once a later one has put it right.** The exit
    code is 1 until that file is left out, and then the overlaps that only it declares aren't known.
16. **A discount or a clear coat is called billing twice.** With a proper deduction, a further line
    `hood | paint | 0 | -20` gets `is billed twice`, and exit code 1. The rejection is as the owner
    settled it, but its words accuse the shop of something that it didn't do.
17. **An estimate's name is matched more strictly than a panel's.** With a no-break space in one
    file, the exit code is 2 and the message is `are different estimates: CLM 7 and CLM 7`. An en
    dash or a zero-width space does the same.

### What else was tried

- 5,000 random histories against a new model that gives every word of the output, apart from the
  tables' padding. That takes in the notes, the closing list, Work, Rate and Parts, and each
  rejection's message and cited lines. All agreed, in 3,671 reports and 1,329 rejected runs.
- 15,000 randomly damaged estimates: no panic, and never a report along with a refusal.
- 139,000 Unicode characters in names, in each letter case and with accents joined or apart. Only
  the Turkish dotless `ı` (so `kapı` isn't `KAPI`) and a loose Greek accent made another panel.
- File names with spaces, line breaks, a leading dash or bytes that aren't UTF-8, broken and looping
  links, a slow pipe at either end, 600 files with 64 descriptors, and a report cut off by a limit
  on file size, which is reported as incomplete.
- A line of 50 MB (under a second), and two files of 100,000 lines with accented names of over 400
  characters (11 to 28 s, on input that no shop would write).
- The cases in examples.jsonl, ticket.jsonl and turns.jsonl. All pass but the second example, which
  turns.jsonl replaces.
