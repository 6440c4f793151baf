// Why a price changed between two revisions that have rates.
import ./changes { Change }
import ./estimates { Entry, Money, Rates }
import ./labor

// How much of a difference in price is due to other hours, to another rate and to other parts.
pub data Causes { work: Money = 0, rate: Money = 0, parts: Money = 0 }

// The rates of the two revisions.
pub data Compared { earlier: Rates, later: Rates }

// The two sides of a change. A missing one counts as zero.
spec fn earlier_line(change: Change) -> Entry? {
  if change is :removed(entry) | :changed(entry, _) { entry } else { none }
}

spec fn later_line(change: Change) -> Entry? {
  if change is :added(entry) | :changed(_, entry) { entry } else { none }
}

spec fn labor_in(side: Entry?, rates: Rates) -> Int {
  if side is some(entry) { labor.exact_cents(entry, rates) } else { 0 }
}

spec fn price_of(side: Entry?) -> Int { side?.amount.price.units else 0 }

spec fn work_cents(change: Change, rates: Compared) -> Int {
  labor_in(later_line(change), rates.earlier) - labor_in(earlier_line(change), rates.earlier)
}

spec fn rate_cents(change: Change, rates: Compared) -> Int {
  labor_in(later_line(change), rates.later) - labor_in(later_line(change), rates.earlier)
}

spec fn parts_cents(change: Change, rates: Compared) -> Int {
  (price_of(later_line(change)) - labor_in(later_line(change), rates.later))
    - (price_of(earlier_line(change)) - labor_in(earlier_line(change), rates.earlier))
}

spec fn cents(causes: Causes) -> Int { causes.work.units + causes.rate.units + causes.parts.units }

pub fn of(change: Change, rates: Compared) -> Causes {
  claim result.work.units == work_cents(change, rates)
  claim result.rate.units == rate_cents(change, rates)
  claim result.parts.units == parts_cents(change, rates)

  // The harm: a cent is lost or made up between the columns.
  claim cents(result) == change.effect().price.units

  var causes = Causes {}
  if change is :added(now) | :changed(_, now) {
    causes.work = labor.of(now, rates.earlier)
    causes.rate = labor.of(now, rates.later) - labor.of(now, rates.earlier)
    causes.parts = labor.parts(now, rates.later)
  }

  if change is :removed(was) | :changed(was, _) {
    causes.work -= labor.of(was, rates.earlier)
    causes.parts -= labor.parts(was, rates.earlier)
  }

  causes
}

// The sum of the changes' causes.
pub fn net(listed: [Change], rates: Compared) -> Causes {
  claim result.work.units == listed.sum(change => work_cents(change, rates))
  claim result.rate.units == listed.sum(change => rate_cents(change, rates))
  claim result.parts.units == listed.sum(change => parts_cents(change, rates))
  claim cents(result) == changes.net_effect(listed).price.units

  var sum = Causes {}
  for at, change in listed {
    invariant cents(sum)
      == changes.cents(changes.new_sides(listed[..at]))
        - changes.cents(changes.old_sides(listed[..at]))

    causes = of(change, rates)
    sum.work += causes.work
    sum.rate += causes.rate
    sum.parts += causes.parts
  }

  sum
}
