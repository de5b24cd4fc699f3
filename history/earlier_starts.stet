// The two ways to give a History an earlier first day. Neither moves a fact.

part of history

// Moving a version back mustn't alter a closed one, or give a change another date.
pub fn History.can_move_first_back(self) -> Bool {
  claim result == rules.can_move_back(@rows()[0])

  first = @row_at(0)
  not first.is_closed() and first.changed.is_empty()
}

// Moves the first version's first day back to `date`.
pub fn History.move_first_back(edit self, date: Date) -> Outcome {
  proved require date < @rows()[0].valid_from
  claim rules.starts_on(date, (old self).rows(), @rows())
  claim identical(result, Outcome { rewritten: [@rows()[0]] })
  claim @facts() == (old self).facts() and @fact_ids() == (old self).fact_ids()

  @versions.at(@order[0]).valid_from = date
  Outcome { rewritten: [@row_at(0)] }
}

// Adds a version from `date` up to the first one, with that one's values.
pub fn History.put_version_in_front(edit self, key: SurrogateKey, date: Date) -> Outcome {
  proved require date < @rows()[0].valid_from
  proved require every row in @rows() { row.key != key }
  proved require rules.all_belong_to(@rows()[0].natural_key, @rows())
  claim rules.has_one_in_front(key, date, (old self).rows(), @rows())
  claim rules.keeps_closed_versions((old self).rows(), @rows())
  claim rules.all_belong_to((old self).rows()[0].natural_key, @rows())
  claim lemmas.adds_only(key, true, result, (old self).rows(), @rows())
  claim identical(result, Outcome { new_rows: [@rows()[0]] })
  claim @facts() == (old self).facts() and @fact_ids() == (old self).fact_ids()

  first = @row_at(0)
  front = Row { ..first, key, valid_from: date, valid_to: first.valid_from, changed: Set() }
  @insert_first(front)
  prove every i in 1..@rows().size { identical(@rows()[i], (old self).rows()[i - 1]) }
  Outcome { new_rows: [front] }
}

fn History.insert_first(edit self, front: Row) {
  proved require front.valid_from < @rows()[0].valid_from
    and front.valid_to == @rows()[0].valid_from
  proved require every row in @rows() { row.key != front.key }
  claim identical(@rows()[0], front) and rules.is_behind_one((old self).rows(), @rows())
  claim @facts() == (old self).facts() and @fact_ids() == (old self).fact_ids()

  @order.insert(0, @versions.add(front))
}
