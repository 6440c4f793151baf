// How the declared overlaps change from one revision to the next. A declaration costs nothing by
// itself, but dropping or shrinking one is a way to bill more.
import ./estimates { Estimate, Hours }
import ./overlaps { Accepted, paints_both }
import ./panels { Pair }

// An overlap's hours, and the number of a revision that declares them.
pub data Declaration { hours: Hours, supplement: Int }

// `declared` is for an overlap that's new, or that's back with the hours that it last had.
// `redeclared` is for one that's back with other hours than its latest declaration's.
pub type News =
  | declared(now: Hours)
  | redeclared(now: Hours, was: Declaration)
  | altered(now: Hours, was: Hours)
  | dropped(are_both_painted: Bool)

pub data Note { pair: Pair, news: News }

pub spec fn declares(revision: Accepted, pair: Pair) -> Bool {
  revision.estimate.overlaps.has(pair)
}

// The pair's declaration in the last of the revisions that has one.
pub spec fn latest_declaration(revisions: [Accepted], pair: Pair) -> Declaration? {
  estimate = (try revisions.last_where(revision => declares(revision, pair))).estimate
  Declaration { hours: estimate.overlaps[pair].hours, supplement: estimate.supplement }
}

// The map has each pair's latest declaration, and nothing else.
spec fn are_latest(latest: Map<Pair, Declaration>, revisions: [Accepted]) -> Bool {
  every pair: Pair { latest.get(pair) == latest_declaration(revisions, pair) }
}

// Returns the latest declaration of each pair that any of the revisions declares.
pub fn latest_of(revisions: [Accepted]) -> Map<Pair, Declaration> {
  claim are_latest(result, revisions)

  var latest = Map<Pair, Declaration>()
  for at in 0..revisions.size { update(edit latest, revisions, at) }

  latest
}

// Brings `latest` up to date with one more revision, which is the one at `at`.
fn update(edit latest: Map<Pair, Declaration>, revisions: [Accepted], at: Size) {
  proved require at < revisions.size and are_latest(latest, revisions[..at])
  claim are_latest(latest, revisions[..at + 1])

  estimate = revisions[at].estimate
  for pair, overlap in estimate.overlaps {
    latest[pair] = Declaration { hours: overlap.hours, supplement: estimate.supplement }
  }
}

spec fn hours_in(revisions: [Accepted], at: Int, pair: Pair) -> Hours? {
  if 0 <= at < revisions.size { revisions[at].estimate.overlaps.get(pair)?.hours } else { none }
}

spec fn differs(revisions: [Accepted], at: Int, pair: Pair) -> Bool {
  hours_in(revisions, at - 1, pair) != hours_in(revisions, at, pair)
}

spec fn is_accurate(note: Note, revisions: [Accepted], at: Int) -> Bool {
  require 0 <= at < revisions.size

  before = hours_in(revisions, at - 1, note.pair)
  after = hours_in(revisions, at, note.pair)
  latest = latest_declaration(revisions[..at], note.pair)
  match note.news {
    :dropped(are_both_painted) => before is not none
      and after is none
      and are_both_painted == paints_both(revisions[at].estimate, note.pair)
    :altered(now, was) => after == now and before == was and was != now
    :declared(now) => after == now and before is none and (latest is none or latest?.hours == now)
    :redeclared(now, was) => after == now and before is none and latest == was and was.hours != now
  }
}

// There's one note for each pair whose declaration isn't as in the revision before, in order.
spec fn are_notes_on(revisions: [Accepted], at: Int, found: [Note]) -> Bool {
  require 0 <= at < revisions.size

  (every pair: Pair {
    found.count(note => note.pair == pair) == if differs(revisions, at, pair) { 1 } else { 0 }
  })
    and (every note in found { is_accurate(note, revisions, at) })
    and every i in 1..found.size { found[i - 1].pair <= found[i].pair }
}

// Returns each revision's notes, in order of their pairs. The first revision has none.
pub fn notes(revisions: [Accepted]) -> List<List<Note>> {
  require not revisions.is_empty()

  claim result.size == revisions.size
  claim every at in 1..revisions.size { are_notes_on(revisions, at, result[at]) }

  var all: List<List<Note>> = [[]], latest = Map<Pair, Declaration>()
  for at in 1..revisions.size {
    invariant all.size == at and are_latest(latest, revisions[..at - 1])

    // The prover can do without this one, but it says why the claim holds of every revision.
    invariant every done in 1..at { are_notes_on(revisions, done, all[done]) }

    update(edit latest, revisions, at - 1)
    all.push(notes_on(revisions, at, latest))
  }

  all
}

// The harm: an overlap's hours change, however long after they were last given, and I'm not shown
// both figures.
pub proof fn both_figures_are_noted(revisions: [Accepted], at: Size, pair: Pair) {
  require at < revisions.size, declares(revisions[at], pair)

  spec new_hours = revisions[at].estimate.overlaps[pair].hours
  claim if latest_declaration(revisions[..at], pair) is some(earlier)
      and earlier.hours != new_hours
      and notes(revisions) returns all {
    any note in all[at] {
      note.pair == pair
        and (note.news == :altered(new_hours, earlier.hours)
          or note.news == :redeclared(new_hours, earlier))
    }
  }
}

fn notes_on(revisions: [Accepted], at: Size, latest: Map<Pair, Declaration>) -> List<Note> {
  proved require 1 <= at < revisions.size and are_latest(latest, revisions[..at])
  claim are_notes_on(revisions, at, result)

  (before, after) = (revisions[at - 1].estimate, revisions[at].estimate)
  var found = List<Note>()
  for pair, overlap in after.overlaps {
    invariant every note in found { is_accurate(note, revisions, at) }
    invariant every other: Pair {
      found.count(note => note.pair == other)
        == if after.overlaps.has(other) and not _rest.has(other) and differs(revisions, at, other) {
          1
        } else {
          0
        }
    }

    if news_of(pair, overlap.hours, before, latest) is some(news) {
      found.push(Note { pair, news })
    }
  }

  painted = overlaps.painted_panels(after)
  for pair, _ in before.overlaps {
    invariant every note in found { is_accurate(note, revisions, at) }
    invariant every other: Pair {
      found.count(note => note.pair == other)
        == if (after.overlaps.has(other) or not _rest.has(other))
            and differs(revisions, at, other) {
              1
            } else {
              0
            }
    }

    if not after.overlaps.has(pair) {
      are_both_painted = painted.has(pair.first) and painted.has(pair.second)
      found.push(Note { pair, news: :dropped(are_both_painted) })
    }
  }

  found.sort_by(note => note.pair)
  found
}

// What there is to say of an overlap that's declared with the hours `now`.
fn news_of(pair: Pair, now: Hours, before: Estimate, latest: Map<Pair, Declaration>) -> News? {
  if before.overlaps.get(pair) is some(was) {
    return if was.hours == now { none } else { :altered(now, was.hours) }
  }

  if latest.get(pair) is some(was) and was.hours != now {
    :redeclared(now, was)
  } else {
    :declared(now)
  }
}
