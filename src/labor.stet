// What the hours of a line are worth at an estimate's rates.
import ./estimates { Amount, Entry, Line, Money, Rates, Subject, Trade }

// A line's labor in cents, worked out exactly from its hours and the rate for its operation.
pub spec fn exact_cents(entry: Entry, rates: Rates) -> Int {
  rate = if is_paint_work(entry) { rates.paint } else { rates.body }
  product = entry.amount.hours.units * rate.per_hour.units
  if product < 0 { -((50 - product) / 100) } else { (product + 50) / 100 }
}

spec fn is_paint_work(entry: Entry) -> Bool {
  entry.subject is :work(_, :paint) | :work(_, :blend) | :deduction(_)
}

fn trade_of(subject: Subject) -> Trade {
  match subject {
    :deduction(_) | :work(_, :paint | :blend) => :paint
    :work(_, :repair | :replace | :refit | :align | :inspect | :sublet | :supply) => :body
  }
}

// A line's hours times its rate, to the nearest cent, with halves away from zero.
pub fn of(entry: Entry, rates: Rates) -> Money {
  claim result.units == exact_cents(entry, rates)

  per_hour: Money = rates.of(trade_of(entry.subject)).per_hour
  (per_hour * entry.amount.hours.units).div(100, :half_up)
}

// The rest of a line's price, which includes materials and may be negative.
pub fn parts(entry: Entry, rates: Rates) -> Money { entry.amount.price - of(entry, rates) }

// A revision's total, as the hours and price of each kind of labor, and the price of its parts.
pub data Breakdown { body: Amount = Amount {}, paint: Amount = Amount {}, parts: Money = 0 }

spec fn is_labor_of(sum: Amount, lines: [Line], rates: Rates) -> Bool {
  sum.hours.units == lines.sum(line => line.entry.amount.hours.units)
    and sum.price.units == lines.sum(line => exact_cents(line.entry, rates))
}

pub fn breakdown(lines: [Line], rates: Rates) -> Breakdown {
  claim is_labor_of(result.body, lines.filter(line => not is_paint_work(line.entry)), rates)
  claim is_labor_of(result.paint, lines.filter(line => is_paint_work(line.entry)), rates)

  // The harm: the rows don't add up to the revision's total.
  claim result.body.hours.units + result.paint.hours.units
    == lines.sum(line => line.entry.amount.hours.units)
  claim result.body.price.units + result.paint.price.units + result.parts.units
    == lines.sum(line => line.entry.amount.price.units)

  var sums = Breakdown {}
  for line in lines {
    amount = Amount { hours: line.entry.amount.hours, price: of(line.entry, rates) }
    match trade_of(line.entry.subject) {
      :body => sums.body = sums.body.plus(amount)
      :paint => sums.paint = sums.paint.plus(amount)
    }

    sums.parts += parts(line.entry, rates)
  }

  sums
}
