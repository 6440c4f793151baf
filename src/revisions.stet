// Checks the files that the adjuster gave, each by itself and then as revisions of one estimate.
import unicode
import ./overlaps { Accepted }
import ./parser
import ./problems { Problem }

pub data File { name: Text, text: Text }

// `invalid` means that a file isn't an estimate, or that the files don't belong together.
// `rejected` means that a revision breaks the overlap rules.
pub type Refusal = invalid(messages: List<Text>) | rejected(messages: List<Text>)

type Revision { file_name: Text, accepted: Accepted }

// Returns the revisions in order of their supplement numbers, or fails with the problems of every
// file.
pub fn review(files: [File]) -> List<Accepted> {
  var revisions = List<Revision>(), messages = List<Text>(), is_malformed = false
  for file in files {
    accepted = overlaps.accept(parser.parse(file.text)) catch failure {
      match failure {
        parser.Malformed(malformed) => {
          is_malformed = true
          for problem in malformed.problems { messages.push(problem.describe(file.name)) }
        }
        overlaps.Rejected(rejected) => for problem in rejected.problems {
          messages.push(
            Problem { ..problem, message: "rejected: {problem.message}" }.describe(file.name)
          )
        }
      }

      continue
    }

    revisions.push(Revision { file_name: file.name, accepted })
  }

  if is_malformed { fail Refusal.invalid(messages) }
  if not messages.is_empty() { fail Refusal.rejected(messages) }

  revisions.sort_by(revision => revision.accepted.estimate.supplement)
  for at in 1..revisions.size {
    if mismatch(revisions[at - 1], revisions[at]) is some(message) { messages.push(message) }
  }

  if not messages.is_empty() { fail Refusal.invalid(messages) }
  revisions.map(revision => revision.accepted)
}

// Returns why two revisions can't be compared.
fn mismatch(earlier: Revision, later: Revision) -> Text? {
  a = earlier.accepted.estimate
  b = later.accepted.estimate
  both = "{earlier.file_name} and {later.file_name}"
  if unicode.name_key(a.name) != unicode.name_key(b.name) {
    "{both} are different estimates: {a.name} and {b.name}"
  } else if a.supplement == b.supplement {
    "{both} are both supplement {a.supplement}"
  } else {
    none
  }
}
