// Reads a whole estimate from the text of its file.
part parser_spec

import ./estimates {
  Entry, Estimate, HourlyPrice, Hours, Line, Overlap, Rate, Rates, Source, Trade,
}
import ./panels { Pair, Spellings }
import ./problems { Problem }
import ./statements { Statement }

pub data Malformed { problems: List<Problem> }

// An estimate's prices, without their signs, must add up to at most this many hundredths, and so
// must its hours. Then no total or difference of two estimates can overflow 64 bits.
const max_volume = 1_000_000_000_000_000_000

// With rates, its hours may add up to only this many hundredths, so that labor can't overflow.
const max_rated_hours = 100_000_000

// What has been read so far.
type Draft {
  names: List<(Text, Source)> = [],
  supplements: List<(Int, Source)> = [],
  body_rates: List<(HourlyPrice, Source)> = [],
  paint_rates: List<(HourlyPrice, Source)> = [],
  overlaps: Map<Pair, Overlap> = Map(),
  lines: List<Line> = [],
  spellings: Spellings = Spellings.new(),
  problems: List<Problem> = [],
}

// Fails with every problem in the text, and not just the first.
pub fn parse(text: Str) -> Estimate {
  spec file = text.lines()
  claim succeeds == is_well_formed(file)
  claim if fails Malformed(malformed) {
    not malformed.problems.is_empty() and are_reported(file, file.size, malformed.problems)
  }

  // Each line of work and each deduction is kept once, and nothing is made up.
  claim if succeeds { positioned(result.lines) == billed_in(file, file.size) }
  claim if succeeds {
    every line in result.lines { quotes(line.source, file) }
  }

  // The overlaps are just those that the file declares, and each has the hours of every
  // declaration.
  claim if succeeds {
    every line in file { has_declaration(result.overlaps, line) }
  }

  claim if succeeds { are_declared_in(result.overlaps, file) }

  claim if succeeds {
    names_in(file) == [result.name] and supplements_in(file) == [result.supplement]
  }

  // The rates are just those that the file gives, each with its own line.
  claim if succeeds { has_rates_of(result.rates, file) }

  var draft = Draft {}
  for index, line in text.lines() {
    spec done = file[..index]

    invariant draft.problems.is_empty() == are_sound(done)
    invariant are_reported(file, index, draft.problems)
    invariant positioned(draft.lines) == billed_in(file, index)
    invariant every kept in draft.lines { quotes(kept.source, file) }
    invariant if draft.problems.is_empty() {
      every earlier in done { has_declaration(draft.overlaps, earlier) }
    }

    invariant are_declared_in(draft.overlaps, file)
    invariant every _, overlap in draft.overlaps { overlap.source.line_number <= index }
    invariant draft.names.map(found => found.0) == names_in(done)
    invariant draft.supplements.map(found => found.0) == supplements_in(done)
    invariant draft.body_rates.map(found => found.0) == rates_in(done, :body)
    invariant draft.paint_rates.map(found => found.0) == rates_in(done, :paint)
    invariant every found in draft.body_rates { gives_rate(found.1, file, :body, found.0) }
    invariant every found in draft.paint_rates { gives_rate(found.1, file, :paint, found.0) }

    draft.add(line, Source { line_number: index + 1, text: line.trim() })

    // Declarations that all match one map agree with each other. Saying so keeps the proof quick.
    proof { kept_declarations_agree(draft.overlaps, file[..index + 1]) }
  }

  Draft {
    names,
    supplements,
    body_rates,
    paint_rates,
    overlaps,
    lines,
    spellings,
    problems: found,
  } = take draft

  prove names.map(each => each.0) == names_in(file)
  prove supplements.map(each => each.0) == supplements_in(file)
  prove body_rates.size == rates_in(file, :body).size
  prove paint_rates.size == rates_in(file, :paint).size

  var problems = found
  name = only("estimate NAME", names, edit problems)
  supplement = only("supplement NUMBER", supplements, edit problems)
  rates = both_rates(body_rates, paint_rates, edit problems)
  if is_too_large(lines) {
    problems.push(Problem { message: "the hours or prices are too large to add up" })
  }

  if rates is not none and hours_volume(lines) > max_rated_hours {
    problems.push(Problem {
      message: "with rates, the lines' hours may add up to at most 1,000,000, ignoring signs",
    })
  }

  if problems.is_empty() and name is some(known_name) and supplement is some(number) {
    return Estimate { name: known_name, supplement: number, rates, overlaps, lines, spellings }
  }

  fail Malformed { problems }
}

fn Draft.add(edit self, line: Str, take source: Source) {
  // A line adds a problem just when it isn't understood, or gives a known overlap other hours.
  claim @problems.is_empty()
    == ((old @problems).is_empty()
      and meaning(line) is not none
      and has_declaration(@overlaps, line))

  statement = statements.read(line) catch mistake {
    @problems.push(Problem { message: mistake.message, sources: [source] })
    return
  }

  match statement {
    :blank => {}
    :name(name) => @names.push((name, source))
    :supplement(number) => @supplements.push((number, source))
    :rate(:body, per_hour) => @body_rates.push((per_hour, source))
    :rate(:paint, per_hour) => @paint_rates.push((per_hour, source))
    :overlap(pair, hours, panel_names) => {
      for name in panel_names { @spellings.note(name) }
      @declare(pair, Overlap { hours, source })
    }
    :entry(entry, panel_names) => {
      for name in panel_names { @spellings.note(name) }
      @lines.push(Line { entry, source })
    }
  }
}

// A pair that's declared again, either way around, is still one overlap.
fn Draft.declare(edit self, pair: Pair, overlap: Overlap) {
  first = @overlaps.get_or_insert(pair, overlap)
  if first.hours != overlap.hours {
    @problems.push(Problem {
      message: "the overlap {@spellings.of_pair(pair)} is declared with different hours",
      sources: [first.source, overlap.source],
    })
  }
}

// Returns the value of a statement that must appear exactly once, or else adds a problem.
fn only<T: Copy>(form: Str, found: [(T, Source)], edit problems: List<Problem>) -> T? {
  claim if found is [(value, _)] { result == value } else { result is none }
  claim problems.is_empty() == ((old problems).is_empty() and found.size == 1)

  if found is [(value, _)] { return value }
  problems.push(Problem {
    message: "expected exactly one line of the form: {form}",
    sources: found.map(((_, source)) => source),
  })

  none
}

// A file gives each rate once, or neither. Anything else adds a problem.
fn both_rates(
  body: [(HourlyPrice, Source)],
  paint: [(HourlyPrice, Source)],
  edit problems: List<Problem>,
) -> Rates? {
  if body.is_empty() and paint.is_empty() { return none }
  body_price = only("rate body | PRICE", body, edit problems)
  paint_price = only("rate paint | PRICE", paint, edit problems)
  Rates {
    body: Rate { per_hour: try body_price, source: body[0].1 },
    paint: Rate { per_hour: try paint_price, source: paint[0].1 },
  }
}

fn is_too_large(lines: [Line]) -> Bool {
  claim result == not are_small_enough(positioned(lines))

  hours_volume(lines) > max_volume
    or lines.sum(line => magnitude(line.entry.amount.price.units)) > max_volume
}

fn hours_volume(lines: [Line]) -> i128 {
  claim result == unsigned_hours(positioned(lines))

  lines.sum(line => magnitude(line.entry.amount.hours.units))
}

fn magnitude(units: i128) -> i128 { max(units, -units) }
