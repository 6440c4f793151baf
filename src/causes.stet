// Why a price changed between two revisions that have rates.
import ./changes { Change }
import ./estimates { Money, Rates }
import ./labor

// How much of a difference in price is due to other hours, to another rate and to other parts.
pub data Causes { work: Money = 0, rate: Money = 0, parts: Money = 0 }

// The rates of the two revisions.
pub data Compared { earlier: Rates, later: Rates }

pub fn of(change: Change, rates: Compared) -> Causes {
  var causes = Causes {}
  if change is :added(now) | :changed(_, now) {
    causes.work = labor.of(now, rates.earlier)
    causes.rate = labor.of(now, rates.later) - labor.of(now, rates.earlier)
    causes.parts = labor.parts(now, rates.later)
  }

  if change is :removed(was) | :changed(was, _) {
    causes.work -= labor.of(was, rates.earlier)
    causes.parts -= labor.parts(was, rates.earlier)
  }

  causes
}

// The sum of the changes' causes.
pub fn net(listed: [Change], rates: Compared) -> Causes {
  var sum = Causes {}
  for change in listed {
    causes = of(change, rates)
    sum.work += causes.work
    sum.rate += causes.rate
    sum.parts += causes.parts
  }

  sum
}
