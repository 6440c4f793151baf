// Checks the files that the adjuster gave, each by itself and then as revisions of one estimate.
import unicode
import ./estimates { Estimate }
import ./overlaps { Accepted }
import ./parser
import ./problems { Problem }

pub data File { name: Text, text: Text }

// `invalid` means that a file isn't an estimate, or that the files don't belong together.
// `rejected` means that a revision breaks the overlap rules.
pub type Refusal = invalid(messages: List<Text>) | rejected(messages: List<Text>)

type Revision { file_name: Text, accepted: Accepted }

// The estimate in a file, or none if the file is malformed.
spec fn estimate_in(file: File) -> Estimate? {
  parser.parse(file.text) catch _ { none }
}

spec fn holds(file: File, revision: Accepted) -> Bool {
  estimate_in(file) is some(estimate) and identical(estimate, revision.estimate)
}

spec fn is_acceptable(file: File) -> Bool {
  estimate_in(file) is some(estimate) and overlaps.follows_the_rules(estimate)
}

// Returns the revisions in order of their supplement numbers, or fails with the problems of every
// file.
pub fn review(files: [File]) -> List<Accepted> {
  // Each file's estimate is there just once, since no two revisions have the same number.
  claim if succeeds { result.size == files.size }
  claim if succeeds {
    every file in files {
      any revision in result { holds(file, revision) }
    }
  }

  claim if succeeds {
    every revision in result {
      any file in files { holds(file, revision) }
    }
  }

  claim if succeeds { are_in_order(result) }

  put_in_order(check_each(files))
}

spec fn are_in_order(revisions: [Accepted]) -> Bool {
  every at in 1..revisions.size {
    revisions[at - 1].estimate.supplement < revisions[at].estimate.supplement
  }
}

fn check(file: File) -> Revision {
  claim succeeds == is_acceptable(file)
  claim if succeeds { holds(file, result.accepted) }
  claim (fails :invalid(_)) == (estimate_in(file) is none)

  estimate = parser.parse(file.text) catch malformed {
    fail Refusal.invalid(malformed.problems.map(problem => problem.describe(file.name)))
  }

  accepted = overlaps.accept(estimate) catch rejected {
    fail Refusal.rejected(rejected.problems.map(problem => describe_rejection(problem, file)))
  }

  Revision { file_name: file.name, accepted }
}

fn describe_rejection(problem: Problem, file: File) -> Text {
  Problem { ..problem, message: "rejected: {problem.message}" }.describe(file.name)
}

fn check_each(files: [File]) -> List<Revision> {
  claim succeeds == every file in files { is_acceptable(file) }
  claim if succeeds {
    result.size == files.size and every at, file in files { holds(file, result[at].accepted) }
  }

  var revisions = List<Revision>(), messages = List<Text>(), is_malformed = false
  for at, file in files {
    invariant revisions.size <= at
    invariant (revisions.size == at) == every done in files[..at] { is_acceptable(done) }
    invariant if is_malformed { revisions.size < at }
    invariant if revisions.size == at {
      every i in 0..at { holds(files[i], revisions[i].accepted) }
    }

    revision = check(file) catch refusal {
      if refusal is :invalid(_) { is_malformed = true }
      (:invalid(found) | :rejected(found)) = take refusal
      messages.append(found)
      continue
    }

    revisions.push(revision)
  }

  if is_malformed { fail Refusal.invalid(messages) }
  if revisions.size < files.size { fail Refusal.rejected(messages) }
  revisions
}

fn put_in_order(take revisions: List<Revision>) -> List<Accepted> {
  claim if succeeds { result.size == revisions.size }
  claim if succeeds {
    every given in revisions {
      any revision in result { identical(revision, given.accepted) }
    }
  }

  claim if succeeds {
    every revision in result {
      any given in revisions { identical(revision, given.accepted) }
    }
  }

  claim if succeeds { are_in_order(result) }

  var sorted = revisions
  sorted.sort_by(revision => revision.accepted.estimate.supplement)
  var messages = List<Text>()
  for at in 1..sorted.size {
    invariant if messages.is_empty() {
      every i in 1..min(at, sorted.size) {
        sorted[i - 1].accepted.estimate.supplement != sorted[i].accepted.estimate.supplement
      }
    }

    if mismatch(sorted[at - 1], sorted[at]) is some(message) { messages.push(message) }
  }

  if not messages.is_empty() { fail Refusal.invalid(messages) }

  spec all = sorted
  var accepted = List<Accepted>()
  for at, revision in take sorted {
    invariant accepted.size == at and every i in 0..at { identical(accepted[i], all[i].accepted) }

    accepted.push(take revision.accepted)
  }

  accepted
}

// Returns why two revisions can't be compared.
fn mismatch(earlier: Revision, later: Revision) -> Text? {
  a = earlier.accepted.estimate
  b = later.accepted.estimate
  both = "{earlier.file_name} and {later.file_name}"
  if unicode.name_key(a.name) != unicode.name_key(b.name) {
    "{both} are different estimates: {a.name} and {b.name}"
  } else if a.supplement == b.supplement {
    "{both} are both supplement {a.supplement}"
  } else {
    none
  }
}
