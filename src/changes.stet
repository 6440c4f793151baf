// What was added, removed or changed between two revisions.
import ./estimates { Amount, Entry, Estimate, Subject }

pub type Change = added(Entry) | removed(Entry) | changed(before: Entry, after: Entry)

// What a change adds to the totals.
pub fn Change.effect(self) -> Amount {
  claim result.price.units == cents(new_sides([self])) - cents(old_sides([self]))
  claim result.hours.units == hundredths(new_sides([self])) - hundredths(old_sides([self]))

  match self {
    :added(entry) => entry.amount
    :removed(entry) => Amount {}.minus(entry.amount)
    :changed(before, after) => after.amount.minus(before.amount)
  }
}

// The sum of the changes' effects.
pub fn net_effect(changes: [Change]) -> Amount {
  claim result.price.units == cents(new_sides(changes)) - cents(old_sides(changes))
  claim result.hours.units == hundredths(new_sides(changes)) - hundredths(old_sides(changes))

  var net = Amount {}
  for at, change in changes {
    invariant net.price.units == cents(new_sides(changes[..at])) - cents(old_sides(changes[..at]))
    invariant net.hours.units
      == hundredths(new_sides(changes[..at])) - hundredths(old_sides(changes[..at]))

    net = net.plus(change.effect())
  }

  net
}

// The entries of the earlier revision that are listed as removed or changed.
pub spec fn old_sides(changes: [Change]) -> [Entry] {
  changes.filter_map(change => match change {
    :removed(entry) | :changed(entry, _) => some(entry)
    :added(_) => none
  })
}

// The entries of the later revision that are listed as added or changed.
pub spec fn new_sides(changes: [Change]) -> [Entry] {
  changes.filter_map(change => match change {
    :added(entry) | :changed(_, entry) => some(entry)
    :removed(_) => none
  })
}

// How many more times `entry` is in `entries` than in `others`.
spec fn surplus(entry: Entry, entries: [Entry], others: [Entry]) -> Int {
  max(entries.count_of(entry) - others.count_of(entry), 0)
}

pub spec fn cents(entries: [Entry]) -> Int { entries.sum(entry => entry.amount.price.units) }
spec fn hundredths(entries: [Entry]) -> Int { entries.sum(entry => entry.amount.hours.units) }

// Returns the changes in order of panel and then operation, whatever order the lines are in.
pub fn between(before: Estimate, after: Estimate) -> List<Change> {
  // An entry is listed just as often as one revision has it more than the other does.
  claim every entry: Entry {
    old_sides(result).count_of(entry) == surplus(entry, before.entries(), after.entries())
      and new_sides(result).count_of(entry) == surplus(entry, after.entries(), before.entries())
  }

  claim if is_permutation(before.entries(), after.entries()) { result.is_empty() }
  claim every change in result {
    if change is :changed(was, now) { was.subject == now.subject }
  }

  old_entries = before.entries()
  new_entries = after.entries()
  removed = unmatched(old_entries, new_entries).sorted_by(sort_key)
  added = unmatched(new_entries, old_entries).sorted_by(sort_key)
  pair_up(removed, added)
}

// The listed changes add up to the difference in totals, in both hours and price.
pub proof fn changes_add_up(before: Estimate, after: Estimate) {
  claim net_effect(between(before, after)).price == after.total().price - before.total().price
  claim net_effect(between(before, after)).hours == after.total().hours - before.total().hours

  spec changes = between(before, after)
  spec left = before.entries() + new_sides(changes)
  spec right = after.entries() + old_sides(changes)

  // Either revision, with the other's side of the changes, holds the same entries.
  prove is_permutation(left, right)
  permutation_sum(left, right, entry => entry.amount.price.units)
  permutation_sum(left, right, entry => entry.amount.hours.units)
}

// Returns what's left of `entries` once each of `others` has canceled one entry that equals it.
fn unmatched(entries: [Entry], others: [Entry]) -> List<Entry> {
  claim every entry: Entry { result.count_of(entry) == surplus(entry, entries, others) }

  var available = Map<Entry, Int>()
  for at, other in others {
    invariant every e: Entry { (available.get(e) else 0) == others[..at].count_of(e) }

    available.increment(other)
  }

  var left = List<Entry>()
  for at, entry in entries {
    invariant every e: Entry {
      left.count_of(e) == surplus(e, entries[..at], others)
        and (available.get(e) else 0) == surplus(e, others, entries[..at])
    }

    count = available.get(entry) else 0
    if count > 0 { available[entry] = count - 1 } else { left.push(entry) }
  }

  left
}

// Two revisions may spell a panel differently, so the order doesn't depend on either's spelling.
fn subject_key(subject: Subject) -> (Text, Text) {
  place = match subject {
    :work(panel, _) => Text(panel)
    :deduction(pair) => "{pair.first} + {pair.second}"
  }

  (place, subject.action())
}

fn sort_key(entry: Entry) -> ((Text, Text), Int, Int) {
  (subject_key(entry.subject), entry.amount.hours.units, entry.amount.price.units)
}

// Merges two sorted lists. A removed entry and an added one with the same subject make one change.
fn pair_up(removed: [Entry], added: [Entry]) -> List<Change> {
  claim old_sides(result) == removed and new_sides(result) == added
  claim result.size <= removed.size + added.size
  claim every change in result {
    if change is :changed(was, now) { was.subject == now.subject }
  }

  var changes = List<Change>(), i = 0, j = 0
  while i < removed.size or j < added.size {
    invariant 0 <= i <= removed.size and 0 <= j <= added.size and changes.size <= i + j
    invariant old_sides(changes) == removed[..i] and new_sides(changes) == added[..j]

    if i < removed.size and j < added.size and removed[i].subject == added[j].subject {
      changes.push(:changed(removed[i], added[j]))
      i += 1
      j += 1
    } else if j == added.size or (i < removed.size and comes_first(removed[i], added[j])) {
      changes.push(:removed(removed[i]))
      i += 1
    } else {
      changes.push(:added(added[j]))
      j += 1
    }
  }

  changes
}

fn comes_first(a: Entry, b: Entry) -> Bool { subject_key(a.subject) < subject_key(b.subject) }
