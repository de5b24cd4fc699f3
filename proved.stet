// Laws that span several calls. This file is only here for its proofs, and users can't import it.

// This is here and not in splitter.stet, so that a user's build doesn't have to repeat the proofs.
must not panic

import ./splitter { Dimension }
import ./warehouse

// A join on the surrogate key never finds two rows, of one customer or of two.
pub proof fn one_version_for_each_key(dimension: Dimension, a: Text, b: Text) {
  claim every i, row in dimension.versions_of(a) {
    row.key < dimension.next_key
      and every j, other in dimension.versions_of(b) { row.key != other.key or (a == b and i == j) }
  }
}

// A loader that updates a fact by its id never finds two, of one customer or of two.
pub proof fn one_fact_for_each_id(dimension: Dimension, a: Text, b: Text) {
  claim every i, fact in dimension.facts_of(a) {
    every j, other in dimension.facts_of(b) { fact.id != other.id or (a == b and i == j) }
  }
}
