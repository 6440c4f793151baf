# Notes

## Open questions about the spec

- **Must a deduction's price match its hours?** The spec gives no labor rate, and a paint line's
  price may include materials. So the hours must be exactly the declared ones, but the price only
  has to take something off, unless one of the two panels is painted at no charge. The adjuster
  judges the amount.
- **May a supplement drop an overlap that an earlier revision declared?** Each revision is a complete
  estimate, so it's judged by its own declarations. The report says that the overlap was dropped,
  and warns if both panels are still painted.
- **May a panel have two paint lines?** Not if it overlaps another painted panel, since each line
  would bill the shared labor and only one deduction is allowed. Otherwise it may.
- **What about a deduction that isn't due,** because its overlap isn't declared or a panel isn't
  painted? It's rejected, since it often means that a panel's name is misspelled.
- **Does blending count as painting?** No. Only `paint` makes a deduction due.

## Rules that must always hold

1. I never pay twice for shared paint work: when both panels of a declared overlap are painted, its
   hours are deducted exactly once, or the revision is rejected.
2. It makes no difference which way around a pair of panels is named.
3. A revision that follows the overlap rules is never rejected for them, and a rejection shows me
   the lines at fault.
4. Lines that were only reordered or renumbered never show as changes, and every other difference
   between the lines does.
5. The listed changes add up to the difference in totals, to the cent.
6. A line that can't be understood is reported, and never skipped or rounded.
