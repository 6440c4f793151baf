// Checks the files that the adjuster gave, each by itself and then as revisions of one estimate.
part revisions_spec

import unicode
import ./estimates { Estimate }
import ./overlaps { Accepted }
import ./parser
import ./problems { Problem }
import ./typography

pub data File { name: Text, text: Text }

// `invalid` means that a file isn't an estimate, or that the files don't belong together.
// `rejected` means that a revision breaks the overlap rules.
pub type Refusal = invalid(messages: List<Text>) | rejected(messages: List<Text>)

// `series` is the estimate's name, as `series_of` gives it.
type Revision { file_name: Text, series: Text, accepted: Accepted }

fn Revision.supplement(self) -> Int { @accepted.estimate.supplement }
fn Revision.has_rates(self) -> Bool { @accepted.estimate.rates is not none }

// Returns the revisions in order of their supplement numbers, or fails with the problems of every
// file.
pub fn review(files: [File]) -> List<Accepted> {
  // Files are refused only for cause, and then nothing that's wrong within a file goes unsaid.
  spec are_all_acceptable = every file in files { is_acceptable(file) }
  claim succeeds
    == (are_all_acceptable and every j in 0..files.size {
      every i in 0..j { belong_together(files[i], files[j]) }
    })

  claim (fails :rejected(_))
    == (not are_all_acceptable and every file in files { estimate_in(file) is not none })
  claim if not are_all_acceptable and fails (:invalid(messages) | :rejected(messages)) {
    are_complaints_of(messages, files)
  }

  // Each file's estimate is there just once, since no two revisions have the same number.
  claim if succeeds { result.size == files.size }
  claim if succeeds {
    every file in files {
      any revision in result { holds(file, revision) }
    }
  }

  claim if succeeds {
    every revision in result {
      any file in files { holds(file, revision) }
    }
  }

  claim if succeeds { are_in_order(result) }

  put_in_order(check_each(files))
}

fn check(file: File) -> Revision {
  claim succeeds == is_acceptable(file)
  claim if succeeds { comes_from(result, file) }
  claim (fails :invalid(_)) == (estimate_in(file) is none)

  // There's a message for each problem that the parser or the overlap rules find.
  claim if fails :invalid(messages) {
    parser.parse(file.text) fails parser.Malformed(found)
      and messages == found.problems.map(problem => problem.describe(file.name))
  }

  claim if fails :rejected(messages) {
    estimate_in(file) is some(parsed)
      and overlaps.accept(parsed) fails overlaps.Rejected(found)
      and messages == found.problems.map(problem => describe_rejection(problem, file))
  }

  estimate = parser.parse(file.text) catch malformed {
    fail Refusal.invalid(malformed.problems.map(problem => problem.describe(file.name)))
  }

  accepted = overlaps.accept(estimate) catch rejected {
    fail Refusal.rejected(rejected.problems.map(problem => describe_rejection(problem, file)))
  }

  Revision { file_name: file.name, series: series_of(accepted.estimate.name), accepted }
}

// An estimate's name, for comparing. Unlike a panel's, it keeps its spaces and hyphens, since
// CLM 1-23 isn't CLM 12-3.
fn series_of(name: Str) -> Text {
  var plain = ""
  for c in name.chars {
    match typography.kind(c) {
      :space => plain.push(' ')
      :dash => plain.push('-')
      :invisible => {}
      :underscore | :other => plain.push_char(c)
    }
  }

  unicode.name_key(unicode.words(plain).join(" "))
}

fn describe_rejection(problem: Problem, file: File) -> Text {
  Problem { ..problem, message: "rejected: {problem.message}" }.describe(file.name)
}

fn check_each(files: [File]) -> List<Revision> {
  claim succeeds == every file in files { is_acceptable(file) }
  claim if succeeds {
    result.size == files.size and every at, file in files { comes_from(result[at], file) }
  }

  claim (fails :invalid(_)) == any file in files { estimate_in(file) is none }
  claim if fails (:invalid(all) | :rejected(all)) { are_complaints_of(all, files) }

  var revisions = List<Revision>(), messages = List<Text>(), is_malformed = false
  for at, file in files {
    invariant is_malformed == any done in files[..at] { estimate_in(done) is none }

    // The prover can do without this one, but it says why no file's messages are lost.
    invariant are_complaints_of(messages, files[..at])
    invariant if revisions.size == at {
      every i in 0..at { comes_from(revisions[i], files[i]) }
    }

    revision = check(file) catch refusal {
      if refusal is :invalid(_) { is_malformed = true }
      (:invalid(found) | :rejected(found)) = take refusal
      messages.append(found)
      continue
    }

    revisions.push(revision)
  }

  if is_malformed { fail Refusal.invalid(messages) }
  if revisions.size < files.size { fail Refusal.rejected(messages) }
  revisions
}

fn put_in_order(take revisions: List<Revision>) -> List<Accepted> {
  claim succeeds == all_go_together(revisions)
  claim never fails :rejected(_)
  claim if succeeds { result.size == revisions.size }
  claim if succeeds {
    every given in revisions {
      any revision in result { identical(revision, given.accepted) }
    }
  }

  claim if succeeds {
    every revision in result {
      any given in revisions { identical(revision, given.accepted) }
    }
  }

  claim if succeeds { are_in_order(result) }

  spec unsorted = revisions
  var sorted = revisions
  sorted.sort_by(revision => revision.supplement())
  var messages = List<Text>()
  for at in 1..sorted.size {
    invariant messages.is_empty()
      == every i in 1..min(at, sorted.size) { go_together(sorted[i - 1], sorted[i]) }

    messages.append(mismatches(sorted[at - 1], sorted[at]))
  }

  proof neighbors_suffice(sorted)

  // The prover can do without this one, but it says why the order of the files doesn't matter.
  prove all_go_together(sorted) == all_go_together(unsorted)
  if not messages.is_empty() { fail Refusal.invalid(messages) }

  spec all = sorted
  var accepted = List<Accepted>()
  for at, revision in take sorted {
    invariant accepted.size == at and every i in 0..at { identical(accepted[i], all[i].accepted) }

    accepted.push(take revision.accepted)
  }

  accepted
}

// Returns why two revisions can't be compared.
fn mismatches(earlier: Revision, later: Revision) -> List<Text> {
  claim result.is_empty() == go_together(earlier, later)

  a = earlier.accepted.estimate
  b = later.accepted.estimate
  both = "{earlier.file_name} and {later.file_name}"
  var reasons = List<Text>()
  if earlier.series != later.series {
    reasons.push("{both} are different estimates: {a.name} and {b.name}")
  } else if a.supplement == b.supplement {
    reasons.push("{both} are both supplement {a.supplement}")
  }

  if earlier.has_rates() != later.has_rates() {
    rated = if earlier.has_rates() { earlier.file_name } else { later.file_name }
    reasons.push("{both} don't belong together: only {rated} has rates")
  }

  reasons
}
