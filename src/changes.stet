// What was added, removed or changed between two revisions.
import ./estimates { Amount, Entry, Estimate, Subject }

pub type Change = added(Entry) | removed(Entry) | changed(before: Entry, after: Entry)

// What a change adds to the totals.
pub fn Change.effect(self) -> Amount {
  match self {
    :added(entry) => entry.amount
    :removed(entry) => Amount {}.minus(entry.amount)
    :changed(before, after) => after.amount.minus(before.amount)
  }
}

// Returns the changes in order of panel and then operation, whatever order the lines are in.
pub fn between(before: Estimate, after: Estimate) -> List<Change> {
  old_entries = before.entries()
  new_entries = after.entries()
  removed = unmatched(old_entries, new_entries).sorted_by(sort_key)
  added = unmatched(new_entries, old_entries).sorted_by(sort_key)
  pair_up(removed, added)
}

// Returns what's left of `entries` once each of `others` has canceled one entry that equals it.
fn unmatched(entries: [Entry], others: [Entry]) -> List<Entry> {
  var available = Map<Entry, Int>()
  for other in others { available.increment(other) }

  var left = List<Entry>()
  for entry in entries {
    count = available.get(entry) else 0
    if count > 0 { available[entry] = count - 1 } else { left.push(entry) }
  }

  left
}

fn subject_key(subject: Subject) -> (Text, Text) { (subject.place(), subject.action()) }

fn sort_key(entry: Entry) -> ((Text, Text), Int, Int) {
  (subject_key(entry.subject), entry.amount.hours.units, entry.amount.price.units)
}

// Merges two sorted lists. A removed entry and an added one with the same subject make one change.
fn pair_up(removed: [Entry], added: [Entry]) -> List<Change> {
  var changes = List<Change>(), i = 0, j = 0
  while i < removed.size or j < added.size {
    if i < removed.size and j < added.size and removed[i].subject == added[j].subject {
      changes.push(:changed(removed[i], added[j]))
      i += 1
      j += 1
    } else if j == added.size or (i < removed.size and comes_first(removed[i], added[j])) {
      changes.push(:removed(removed[i]))
      i += 1
    } else {
      changes.push(:added(added[j]))
      j += 1
    }
  }

  changes
}

fn comes_first(a: Entry, b: Entry) -> Bool { subject_key(a.subject) < subject_key(b.subject) }
