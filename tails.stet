// A tail is a member's versions from some position on, which is always called `start`. An extract
// drafts a new tail for each member that it changes, and splices it in place of the old one. These
// are the terms for that, and none of this is compiled.

import ./rows { Row }
import ./rules

// `tail` is the versions from `start` on, and has one unless there are none. This goes through both
// lists, so that a proof can begin with a row of either.
pub spec fn is_tail(start: Int, tail: [Row], versions: [Row]) -> Bool {
  start >= 0
    and versions.size == start + tail.size
    and (tail.size > 0 or start == 0)
    and (every i, row in tail { identical(versions[start + i], row) })
    and every i in start..versions.size { identical(versions[i], tail[i - start]) }
}

// The versions, with `tail` in place of those from `start` on.
pub spec fn spliced(start: Int, tail: [Row], versions: [Row]) -> [Row] {
  versions[..min(max(start, 0), versions.size)] + tail
}

// Splicing gives a whole history from the same first day, with each old version's key and first
// day.
pub spec fn can_splice(start: Int, tail: [Row], versions: [Row]) -> Bool {
  after = spliced(start, tail, versions)
  0 <= start <= versions.size
    and rules.is_unbroken(after)
    and rules.has_distinct_keys(after)
    and rules.keeps_versions(versions, after)
    and (versions.size == 0 or after[0].valid_from == versions[0].valid_from)
}

pub proof fn splicing_replaces_just_the_tail(start: Int, tail: [Row], versions: [Row]) {
  require 0 <= start <= versions.size and tail.size > 0

  spec after = spliced(start, tail, versions)

  claim is_tail(start, tail, after) and every i in 0..start { identical(after[i], versions[i]) }
}

pub proof fn tail_begins_at_start(start: Int, tail: [Row], versions: [Row]) {
  require rules.is_unbroken(versions) and can_splice(start, tail, versions) and tail.size > 0
  claim start < versions.size and rules.is_true_on(versions[start], tail[0].valid_from)
}

pub proof fn later_versions_are_in_the_tail(start: Int, tail: [Row], versions: [Row], i: Int) {
  require rules.has_distinct_keys(versions) and can_splice(start, tail, versions)
  require start <= i < versions.size
  claim any row in tail {
    row.key == versions[i].key and row.valid_from == versions[i].valid_from
  }
}
