// One revision of an estimate.
import ./panels { Pair, Panel, Spellings }

pub type Hours = Decimal(2)
pub type Money = Decimal(2)

// The hours and price of a line, a total of lines, or a difference between them.
pub data Amount { hours: Hours = 0, price: Money = 0 }

pub fn Amount.plus(self, other: Amount) -> Amount {
  Amount { hours: @hours + other.hours, price: @price + other.price }
}

pub fn Amount.minus(self, other: Amount) -> Amount {
  Amount { hours: @hours - other.hours, price: @price - other.price }
}

// The list is closed, so that a misspelled "paint" can't slip past the overlap rule.
pub type Operation = repair | replace | paint | blend | refit | align | inspect | sublet | supply

// What a line is for.
pub type Subject = work(Panel, Operation) | deduction(Pair)

// The panel or the pair, as an estimate would write it.
pub fn Subject.place(self, spellings: Spellings) -> Text {
  match self {
    :work(panel, _) => spellings.of(panel)
    :deduction(pair) => spellings.of_pair(pair)
  }
}

// The operation, as an estimate would write it.
pub fn Subject.action(self) -> Str {
  match self {
    :work(_, operation) => operation.name
    :deduction(_) => "deduct"
  }
}

// All that a line means. It leaves out the line's number, its position and its spelling, so nothing
// that compares entries can depend on those.
pub data Entry { subject: Subject, amount: Amount }

// Where something is written, for messages to cite. Lines of the file are counted from 1.
pub data Source { line_number: Int, text: Text }

pub data Line { entry: Entry, source: Source }

// The hours to deduct when both panels of a pair are painted.
pub data Overlap { hours: Hours, source: Source }

// The kinds of labor, each of which has its own rate.
pub type Trade = body | paint

pub type HourlyPrice = Money where 1 <= it <= 9999.99
pub data Rate { per_hour: HourlyPrice, source: Source }
pub data Rates { body: Rate, paint: Rate }

pub fn Rates.of(self, trade: Trade) -> read Rate {
  match trade {
    :body => @body
    :paint => @paint
  }
}

pub data Estimate {
  name: Text,
  supplement: Int,  // The original estimate is supplement 0.
  rates: Rates?,
  overlaps: Map<Pair, Overlap>,
  lines: List<Line>,
  spellings: Spellings,
}

pub fn Estimate.total(self) -> Amount {
  claim result.hours == @lines.sum(line => line.entry.amount.hours)
  claim result.price == @lines.sum(line => line.entry.amount.price)

  var total = Amount {}
  for line in @lines { total = total.plus(line.entry.amount) }
  total
}

pub fn Estimate.entries(self) -> List<Entry> {
  claim result.size == @lines.size and every at, line in @lines { result[at] == line.entry }

  @lines.map(line => line.entry)
}
