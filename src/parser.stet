// Reads a whole estimate from the text of its file.
part parser_spec

import ./estimates {
  Entry, Estimate, HourlyPrice, Hours, Line, Overlap, Rate, Rates, Source, Trade,
}
import ./panels { Pair, Spellings }
import ./problems { Problem }
import ./statements { Statement }

pub data Malformed { problems: List<Problem> }

// An estimate's prices, without their signs, must add up to at most this many hundredths, and so
// must its hours. Then no total or difference of two estimates can overflow 64 bits.
const max_unsigned_total = 1_000_000_000_000_000_000

// With rates, its hours may add up to only this many hundredths, so that labor can't overflow.
const max_rated_hours = 100_000_000

// The rates that a file's lines give, with a list at each trade's position.
type GivenRates = [List<(HourlyPrice, Source)>; 2]

// What has been read so far.
type Draft {
  names: List<(Text, Source)> = [],
  supplements: List<(Int, Source)> = [],
  rates: GivenRates = [[], []],
  overlaps: Map<Pair, Overlap> = Map(),
  lines: List<Line> = [],
  spellings: Spellings = Spellings.new(),
  problems: List<Problem> = [],
}

// Fails with every problem in the text, and not just the first.
pub fn parse(text: Str) -> Estimate {
  spec file = text.lines()
  claim succeeds == is_well_formed(file)
  claim if fails Malformed(malformed) {
    not malformed.problems.is_empty() and are_reported(file, file.size, malformed.problems)
  }

  // Each line of work and each deduction is kept once, and nothing is made up.
  claim if succeeds { positioned(result.lines) == billed_in(file, file.size) }
  claim if succeeds {
    every line in result.lines { quotes(line.source, file) }
  }

  // The overlaps are just those that the file declares, and each has the hours of every
  // declaration.
  claim if succeeds {
    every line in file { has_declaration(result.overlaps, line) }
  }

  claim if succeeds { are_declared_in(result.overlaps, file) }

  claim if succeeds {
    names_in(file) == [result.name] and supplements_in(file) == [result.supplement]
  }

  // The rates are just those that the file gives, each with its own line.
  claim if succeeds { has_rates_of(result.rates, file) }

  gather(text).finish()
}

// Collects what the lines say. Its only problems are lines that aren't understood, and declarations
// that conflict.
fn gather(text: Str) -> Draft {
  spec file = text.lines()
  claim is_draft_of(result, file)

  var draft = Draft {}
  for index, line in text.lines() {
    spec done = file[..index]

    // These are `is_draft_of` for the lines so far. The prover needs them one at a time.
    invariant draft.problems.is_empty() == are_sound(done)
    invariant are_reported(file, index, draft.problems)
    invariant positioned(draft.lines) == billed_in(file, index)
    invariant every kept in draft.lines { quotes(kept.source, file) }
    invariant if draft.problems.is_empty() {
      every earlier in done { has_declaration(draft.overlaps, earlier) }
    }

    invariant are_declared_in(draft.overlaps, file)
    invariant every _, overlap in draft.overlaps { overlap.source.line_number <= index }
    invariant draft.names.map(found => found.0) == names_in(done)
    invariant draft.supplements.map(found => found.0) == supplements_in(done)
    invariant every trade: Trade { are_rates_for(trade, draft.rates, file, index) }

    draft.add(line, Source { line_number: index + 1, text: line.trim() })

    // These give the first invariant, one direction each. Saying so keeps the proof quick.
    prove draft.problems.is_empty() == are_sound(file[..index + 1]) by {
      kept_declarations_agree(draft.overlaps, file[..index + 1])
      sound_line_adds_no_problem(draft.overlaps, file, index)
    }
  }

  draft
}

fn Draft.add(edit self, line: Str, take source: Source) {
  // A line adds a problem just when it isn't understood, or gives a known overlap other hours.
  claim @problems.is_empty()
    == ((old @problems).is_empty()
      and meaning(line) is not none
      and has_declaration(@overlaps, line))

  statement = statements.read(line) catch mistake {
    @problems.push(Problem { message: mistake.message, sources: [source] })
    return
  }

  match statement {
    :blank => {}
    :name(name) => @names.push((name, source))
    :supplement(number) => @supplements.push((number, source))
    :rate(trade, per_hour) => @rates[Int(trade)].push((per_hour, source))
    :overlap(pair, hours, panel_names) => {
      for name in panel_names { @spellings.note(name) }
      @declare(pair, Overlap { hours, source })
    }
    :entry(entry, panel_names) => {
      for name in panel_names { @spellings.note(name) }
      @lines.push(Line { entry, source })
    }
  }
}

// A pair that's declared again, either way around, is still one overlap.
fn Draft.declare(edit self, pair: Pair, overlap: Overlap) {
  first = @overlaps.get_or_insert(pair, overlap)
  if first.hours != overlap.hours {
    @problems.push(Problem {
      message: "the overlap {@spellings.of_pair(pair)} is declared with different hours",
      sources: [first.source, overlap.source],
    })
  }
}

// Checks the rules that are about the whole file.
fn Draft.finish(take self) -> Estimate {
  var problems = take @problems
  name = only("estimate NAME", @names, edit problems)
  supplement = only("supplement NUMBER", @supplements, edit problems)
  rates = both_rates(@rates, edit problems)
  check_limits(@lines, rates is not none, edit problems)
  if problems.is_empty() and name is some(known_name) and supplement is some(number) {
    return Estimate {
      name: known_name,
      supplement: number,
      rates,
      overlaps: take @overlaps,
      lines: take @lines,
      spellings: take @spellings,
    }
  }

  fail Malformed { problems }
}

// Returns the value of a statement that must appear exactly once, or else adds a problem.
fn only<T: Copy>(form: Str, found: [(T, Source)], edit problems: List<Problem>) -> T? {
  claim if found is [(value, _)] { result == value } else { result is none }
  claim problems.is_empty() == ((old problems).is_empty() and found.size == 1)

  if found is [(value, _)] { return value }
  problems.push(Problem {
    message: "expected exactly one line of the form: {form}",
    sources: found.map(((_, source)) => source),
  })

  none
}

// A file gives each rate once, or neither. Anything else adds a problem.
fn both_rates(given: GivenRates, edit problems: List<Problem>) -> Rates? {
  if given.all(found => found.is_empty()) { return none }
  body = only_rate(:body, given, edit problems)
  paint = only_rate(:paint, given, edit problems)
  Rates { body: try body, paint: try paint }
}

fn only_rate(trade: Trade, given: GivenRates, edit problems: List<Problem>) -> Rate? {
  found = given[Int(trade)]
  per_hour = try only("rate {trade} | PRICE", found, edit problems)
  Rate { per_hour, source: found[0].1 }
}

// Adds a problem for each limit on the file's totals that it's over.
fn check_limits(lines: [Line], has_rates: Bool, edit problems: List<Problem>) {
  if is_too_large(lines) {
    problems.push(Problem { message: "the hours or prices are too large to add up" })
  }

  if has_rates and unsigned_total_hours(lines) > max_rated_hours {
    problems.push(Problem {
      message: "with rates, the lines' hours may add up to at most 1,000,000, ignoring signs",
    })
  }
}

fn is_too_large(lines: [Line]) -> Bool {
  claim result == not are_small_enough(positioned(lines))

  unsigned_total_hours(lines) > max_unsigned_total
    or lines.sum(line => magnitude(line.entry.amount.price.units)) > max_unsigned_total
}

fn unsigned_total_hours(lines: [Line]) -> i128 {
  claim result == unsigned_hours(positioned(lines))

  lines.sum(line => magnitude(line.entry.amount.hours.units))
}

fn magnitude(units: i128) -> i128 { max(units, -units) }
