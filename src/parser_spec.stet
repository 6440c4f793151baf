// The terms that the claims on `parse` use. They take each line's meaning from `statements.read`.
part of parser

// What a line says, or none if it can't be understood.
spec fn meaning(line: Str) -> Statement? {
  statements.read(line) catch _ { none }
}

// Each line of work or deduction among the first `count` of a file's lines, with its position.
spec fn billed_in(file: [Str], count: Int) -> [(Entry, Int)] {
  require 0 <= count <= file.size

  range_list(0, count).filter_map(at => {
    if meaning(file[at]) is some(:entry(entry, _)) { some((entry, at + 1)) } else { none }
  })
}

spec fn positioned(lines: [Line]) -> [(Entry, Int)] {
  lines.map(line => (line.entry, line.source.line_number))
}

// The source has the position and the text of a line of the file.
spec fn quotes(source: Source, file: [Str]) -> Bool {
  1 <= source.line_number <= file.size and source.text == file[source.line_number - 1].trim()
}

spec fn declares(line: Str, pair: Pair, hours: Hours) -> Bool {
  meaning(line) is some(:overlap(named, given, _)) and named == pair and given == hours
}

spec fn has_declaration(overlaps: Map<Pair, Overlap>, line: Str) -> Bool {
  if meaning(line) is some(:overlap(pair, hours, _)) { overlaps.get(pair)?.hours == hours }
}

spec fn are_declared_in(overlaps: Map<Pair, Overlap>, file: [Str]) -> Bool {
  every pair, overlap in overlaps {
    quotes(overlap.source, file)
      and declares(file[overlap.source.line_number - 1], pair, overlap.hours)
  }
}

spec fn names_in(lines: [Str]) -> [Text] {
  lines.filter_map(line => if meaning(line) is some(:name(name)) { some(name) } else { none })
}

spec fn supplements_in(lines: [Str]) -> [Int] {
  lines.filter_map(line => if meaning(line) is some(:supplement(number)) {
    some(number)
  } else {
    none
  })
}

spec fn rates_in(lines: [Str], trade: Trade) -> [HourlyPrice] {
  lines.filter_map(line => if meaning(line) is some(:rate(named, per_hour)) and named == trade {
    some(per_hour)
  } else {
    none
  })
}

// The source is a line of the file that gives this rate.
spec fn gives_rate(source: Source, file: [Str], trade: Trade, per_hour: HourlyPrice) -> Bool {
  quotes(source, file)
    and meaning(file[source.line_number - 1]) is some(:rate(named, given))
    and named == trade
    and given == per_hour
}

// The trade's list has just the rates that the first `count` lines give it, each with its own line.
spec fn are_rates_for(trade: Trade, given: GivenRates, file: [Str], count: Int) -> Bool {
  require 0 <= count <= file.size

  given[Int(trade)].map(found => found.0) == rates_in(file[..count], trade)
    and every found in given[Int(trade)] { gives_rate(found.1, file, trade, found.0) }
}

spec fn has_rates_of(rates: Rates?, file: [Str]) -> Bool {
  known = rates else return rates_in(file, :body).size == 0 and rates_in(file, :paint).size == 0
  gives_rate(known.body.source, file, :body, known.body.per_hour)
    and gives_rate(known.paint.source, file, :paint, known.paint.per_hour)
}

// Two lines don't give one overlap different hours.
spec fn agree(a: Str, b: Str) -> Bool {
  if meaning(a) is some(:overlap(pair, hours, _))
      and meaning(b) is some(:overlap(other, given, _)) {
    pair != other or hours == given
  }
}

// Every line is understood, and no two declarations conflict.
spec fn are_sound(lines: [Str]) -> Bool {
  opaque  // Looking at every pair of lines would make the proof of `gather` very slow.

  every line in lines {
    meaning(line) is not none and every other in lines { agree(line, other) }
  }
}

spec fn unsigned(units: Int) -> Int {
  if units < 0 { -units } else { units }
}

spec fn unsigned_hours(billed: [(Entry, Int)]) -> Int {
  billed.sum(line => unsigned(line.0.amount.hours.units))
}

// NOTES.md's limit of 10^16, in hundredths.
spec fn are_small_enough(billed: [(Entry, Int)]) -> Bool {
  limit = 100 * 10.power(16)
  unsigned_hours(billed) <= limit
    and billed.sum(line => unsigned(line.0.amount.price.units)) <= limit
}

// There are no rates, or else one of each and at most 1,000,000 hours.
spec fn has_sound_rates(file: [Str]) -> Bool {
  body = rates_in(file, :body).size
  paint = rates_in(file, :paint).size
  (body == 0 and paint == 0)
    or (body == 1 and paint == 1 and unsigned_hours(billed_in(file, file.size)) <= 100 * 1_000_000)
}

spec fn is_well_formed(file: [Str]) -> Bool {
  are_sound(file)
    and names_in(file).size == 1
    and supplements_in(file).size == 1
    and are_small_enough(billed_in(file, file.size))
    and has_sound_rates(file)
}

// Each of the first `count` lines that can't be understood has a problem that cites just that line.
spec fn are_reported(file: [Str], count: Int, problems: [Problem]) -> Bool {
  require 0 <= count <= file.size

  every at in 0..count {
    if meaning(file[at]) is none {
      any problem in problems {
        problem.sources is [source] and source.line_number == at + 1 and quotes(source, file)
      }
    }
  }
}

// The draft has just what the file's lines say.
spec fn is_draft_of(draft: Draft, file: [Str]) -> Bool {
  draft.problems.is_empty() == are_sound(file)
    and are_reported(file, file.size, draft.problems)
    and positioned(draft.lines) == billed_in(file, file.size)
    and (every kept in draft.lines { quotes(kept.source, file) })
    and (if draft.problems.is_empty() {
      every line in file { has_declaration(draft.overlaps, line) }
    })
    and are_declared_in(draft.overlaps, file)
    and draft.names.map(found => found.0) == names_in(file)
    and draft.supplements.map(found => found.0) == supplements_in(file)
    and every trade: Trade { are_rates_for(trade, draft.rates, file, file.size) }
}

proof fn kept_declarations_agree(overlaps: Map<Pair, Overlap>, lines: [Str]) {
  claim if every line in lines {
    meaning(line) is not none and has_declaration(overlaps, line)
  } {
    are_sound(lines)
  }
}

// If the lines are sound up to and including the one at `index`, that one has added no problem.
proof fn sound_line_adds_no_problem(overlaps: Map<Pair, Overlap>, file: [Str], index: Size) {
  require index < file.size, are_declared_in(overlaps, file)
  require every _, overlap in overlaps { overlap.source.line_number <= index + 1 }
  require if meaning(file[index]) is some(:overlap(pair, _, _)) { overlaps.has(pair) }

  claim if are_sound(file[..index + 1]) {
    are_sound(file[..index])
      and meaning(file[index]) is not none
      and has_declaration(overlaps, file[index])
  }
}
