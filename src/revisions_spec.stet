// The terms that the claims on `review` use. They take each file's estimate from `parser.parse`.
part of revisions

// The estimate in a file, or none if the file is malformed.
spec fn estimate_in(file: File) -> Estimate? {
  parser.parse(file.text) catch _ { none }
}

spec fn holds(file: File, revision: Accepted) -> Bool {
  estimate_in(file) is some(estimate) and identical(estimate, revision.estimate)
}

spec fn is_acceptable(file: File) -> Bool {
  estimate_in(file) is some(estimate) and overlaps.follows_the_rules(estimate)
}

// The files name the same estimate and have different numbers, and both have rates or neither does.
spec fn belong_together(first: File, second: File) -> Bool {
  estimate_in(first) is some(a)
    and estimate_in(second) is some(b)
    and series_of(a.name) == series_of(b.name)
    and a.supplement != b.supplement
    and (a.rates is none) == (b.rates is none)
}

// What's said about a file when it's checked by itself.
spec fn complaints(file: File) -> [Text] {
  _ = check(file) catch refusal {
    (:invalid(messages) | :rejected(messages)) = refusal
    return messages
  }

  []
}

// The messages are those about each of the files, and no others.
spec fn are_complaints_of(messages: [Text], files: [File]) -> Bool {
  (every file in files {
    every message in complaints(file) { messages.has(message) }
  })
    and every message in messages {
      any file in files { complaints(file).has(message) }
    }
}

spec fn comes_from(revision: Revision, file: File) -> Bool {
  holds(file, revision.accepted) and revision.series == series_of(revision.accepted.estimate.name)
}

spec fn are_in_order(revisions: [Accepted]) -> Bool {
  every at in 1..revisions.size {
    revisions[at - 1].estimate.supplement < revisions[at].estimate.supplement
  }
}

spec fn go_together(a: Revision, b: Revision) -> Bool {
  a.series == b.series and a.supplement() != b.supplement() and a.has_rates() == b.has_rates()
}

spec fn all_go_together(revisions: [Revision]) -> Bool {
  every j in 0..revisions.size {
    every i in 0..j { go_together(revisions[i], revisions[j]) }
  }
}

// Once they're sorted, it's enough to compare each revision with the one before it.
proof fn neighbors_suffice(sorted: [Revision]) {
  require every j in 0..sorted.size {
    every i in 0..j { sorted[i].supplement() <= sorted[j].supplement() }
  }

  claim all_go_together(sorted)
    == every i in 1..sorted.size { go_together(sorted[i - 1], sorted[i]) }

  if sorted.size > 0 { neighbors_suffice(sorted[..sorted.size - 1]) }
}
