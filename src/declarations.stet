// How the declared overlaps change from one revision to the next. A declaration costs nothing by
// itself, but dropping or shrinking one is a way to bill more.
import ./estimates { Hours }
import ./overlaps { Accepted }
import ./panels { Pair }

// `declared` is for an overlap that's new, or that's back with the hours that it last had.
// `redeclared` is for one that's back with other hours than it had in that supplement.
pub type News =
  | declared(now: Hours)
  | redeclared(now: Hours, was: Hours, supplement: Int)
  | altered(now: Hours, was: Hours)
  | dropped

pub data Note { pair: Pair, news: News }

pub spec fn declares(revision: Accepted, pair: Pair) -> Bool {
  revision.estimate.overlaps.has(pair)
}

pub spec fn is_latest_to_declare(revisions: [Accepted], at: Int, pair: Pair) -> Bool {
  0 <= at < revisions.size
    and declares(revisions[at], pair)
    and every later in at + 1..revisions.size { not declares(revisions[later], pair) }
}

spec fn hours_in(revisions: [Accepted], at: Int, pair: Pair) -> Hours? {
  if 0 <= at < revisions.size { revisions[at].estimate.overlaps.get(pair)?.hours } else { none }
}

spec fn differs(revisions: [Accepted], at: Int, pair: Pair) -> Bool {
  hours_in(revisions, at - 1, pair) != hours_in(revisions, at, pair)
}

// The revision at `earlier` is the latest before `at` to declare the pair.
spec fn was_last_in(revisions: [Accepted], at: Int, pair: Pair, earlier: Int) -> Bool {
  earlier < at
    and hours_in(revisions, earlier, pair) is not none
    and every between in earlier + 1..at { hours_in(revisions, between, pair) is none }
}

spec fn is_accurate(note: Note, revisions: [Accepted], at: Int) -> Bool {
  before = hours_in(revisions, at - 1, note.pair)
  after = hours_in(revisions, at, note.pair)
  match note.news {
    :dropped => before is not none and after is none
    :altered(now, was) => after == now and before == was and was != now
    :declared(now) => after == now and before is none and every earlier in 0..at {
      if was_last_in(revisions, at, note.pair, earlier) {
        hours_in(revisions, earlier, note.pair) == now
      }
    }
    :redeclared(now, was, supplement) => after == now
      and before is none
      and was != now
      and any earlier in 0..revisions.size {
        was_last_in(revisions, at, note.pair, earlier)
          and hours_in(revisions, earlier, note.pair) == was
          and revisions[earlier].estimate.supplement == supplement
      }
  }
}

// There's one note for each pair whose declaration isn't as in the revision before, in order.
spec fn are_notes_on(revisions: [Accepted], at: Int, found: [Note]) -> Bool {
  (every pair: Pair {
    found.count(note => note.pair == pair) == if differs(revisions, at, pair) { 1 } else { 0 }
  })
    and (every note in found { is_accurate(note, revisions, at) })
    and every i in 1..found.size { found[i - 1].pair <= found[i].pair }
}

// `latest` has the position of each pair's latest declaration before `at`.
spec fn is_latest_before(revisions: [Accepted], at: Int, latest: Map<Pair, Size>) -> Bool {
  every pair: Pair {
    match latest.get(pair) {
      some(earlier) => was_last_in(revisions, at, pair, earlier)
      none => every earlier in 0..at { hours_in(revisions, earlier, pair) is none }
    }
  }
}

// Returns each revision's notes, in order of their pairs. The first revision has none.
pub fn notes(revisions: [Accepted]) -> List<List<Note>> {
  require not revisions.is_empty()

  claim result.size == revisions.size
  claim every at in 1..revisions.size { are_notes_on(revisions, at, result[at]) }

  var all: List<List<Note>> = [[]], latest = Map<Pair, Size>()
  for at in 1..revisions.size {
    invariant all.size == at and is_latest_before(revisions, at - 1, latest)
    invariant every done in 1..at { are_notes_on(revisions, done, all[done]) }

    for pair, _ in revisions[at - 1].estimate.overlaps { latest[pair] = at - 1 }
    all.push(notes_on(revisions, at, latest))
  }

  all
}

// The harm: an overlap's hours change, however long after they were last given, and I'm not shown
// both figures.
pub proof fn both_figures_are_noted(revisions: [Accepted], at: Size, earlier: Size, pair: Pair) {
  require at < revisions.size, declares(revisions[at], pair)
  require is_latest_to_declare(revisions[..at], earlier, pair)

  spec old_hours = revisions[earlier].estimate.overlaps[pair].hours
  spec new_hours = revisions[at].estimate.overlaps[pair].hours
  claim if old_hours != new_hours and notes(revisions) returns all {
    any note in all[at] {
      note.pair == pair
        and note.news is (:altered(now, was) | :redeclared(now, was, _))
        and now == new_hours
        and was == old_hours
    }
  } by {
    prove was_last_in(revisions, at, pair, earlier)
    prove if notes(revisions) returns all { are_notes_on(revisions, at, all[at]) }
  }
}

fn notes_on(revisions: [Accepted], at: Size, latest: Map<Pair, Size>) -> List<Note> {
  proved require 1 <= at < revisions.size and is_latest_before(revisions, at, latest)
  claim are_notes_on(revisions, at, result)

  (before, after) = (revisions[at - 1].estimate, revisions[at].estimate)
  var found = List<Note>()
  for pair, overlap in after.overlaps {
    invariant every note in found { is_accurate(note, revisions, at) }
    invariant every other: Pair {
      found.count(note => note.pair == other)
        == if after.overlaps.has(other) and not _rest.has(other) and differs(revisions, at, other) {
          1
        } else {
          0
        }
    }

    if news_of(revisions, at, pair, overlap.hours, latest.get(pair)) is some(news) {
      found.push(Note { pair, news })
    }
  }

  for pair, _ in before.overlaps {
    invariant every note in found { is_accurate(note, revisions, at) }
    invariant every other: Pair {
      found.count(note => note.pair == other)
        == if (after.overlaps.has(other) or not _rest.has(other))
            and differs(revisions, at, other) {
              1
            } else {
              0
            }
    }

    if not after.overlaps.has(pair) { found.push(Note { pair, news: :dropped }) }
  }

  found.sort_by(note => note.pair)
  found
}

fn news_of(revisions: [Accepted], at: Size, pair: Pair, now: Hours, latest: Size?) -> News? {
  declared_at = latest else return :declared(now)
  earlier = revisions[declared_at].estimate
  was = earlier.overlaps[pair].hours
  if declared_at == at - 1 {
    return if was == now { none } else { :altered(now, was) }
  }

  if was == now { :declared(now) } else { :redeclared(now, was, earlier.supplement) }
}
