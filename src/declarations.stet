// How the declared overlaps change from one revision to the next. A declaration costs nothing by
// itself, but dropping or shrinking one is a way to bill more.
import ./estimates { Hours }
import ./overlaps { Accepted }
import ./panels { Pair }

// `declared` is for an overlap that's new, or that's back with the hours that it last had.
// `redeclared` is for one that's back with other hours than it had in that supplement.
pub type News =
  | declared(now: Hours)
  | redeclared(now: Hours, was: Hours, supplement: Int)
  | altered(now: Hours, was: Hours)
  | dropped

pub data Note { pair: Pair, news: News }

// Returns each revision's notes, in order of their pairs. The first revision has none.
pub fn notes(revisions: [Accepted]) -> List<List<Note>> {
  require not revisions.is_empty()

  var all: List<List<Note>> = [[]], latest = Map<Pair, Size>()
  for at in 1..revisions.size {
    for pair, _ in revisions[at - 1].estimate.overlaps { latest[pair] = at - 1 }
    all.push(notes_on(revisions, at, latest))
  }

  all
}

// `latest` has the position of each pair's latest declaration before `at`.
fn notes_on(revisions: [Accepted], at: Size, latest: Map<Pair, Size>) -> List<Note> {
  (before, after) = (revisions[at - 1].estimate, revisions[at].estimate)
  var found = List<Note>()
  for pair, overlap in after.overlaps {
    if news_of(revisions, at, pair, overlap.hours, latest.get(pair)) is some(news) {
      found.push(Note { pair, news })
    }
  }

  for pair, _ in before.overlaps {
    if not after.overlaps.has(pair) { found.push(Note { pair, news: :dropped }) }
  }

  found.sort_by(note => note.pair)
  found
}

fn news_of(revisions: [Accepted], at: Size, pair: Pair, now: Hours, latest: Size?) -> News? {
  declared_at = latest else return :declared(now)
  earlier = revisions[declared_at].estimate
  was = earlier.overlaps[pair].hours
  if declared_at == at - 1 {
    return if was == now { none } else { :altered(now, was) }
  }

  if was == now { :declared(now) } else { :redeclared(now, was, earlier.supplement) }
}
