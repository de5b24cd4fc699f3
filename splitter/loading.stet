// The two steps of `Dimension.load`, which check the rows as they index them.

part of splitter

fn natural_keys_of(versions: [Row], next_key: SurrogateKey) -> Map<SurrogateKey, Text>
    fails BadRows {
  claim succeeds
    == (rules.has_distinct_keys(versions) and every row in versions { row.key < next_key })
  claim if succeeds {
    (every row in versions { result.get(row.key) == row.natural_key })
      and every key, natural_key in result {
        any row in versions { row.key == key and row.natural_key == natural_key }
      }
  }

  var natural_keys = Map<SurrogateKey, Text>()
  for at, row in versions {
    invariant every key, name in natural_keys {
      any done in versions[..at] { done.key == key and done.natural_key == name }
    }

    if row.key >= next_key { fail :key_not_below_next(row.key) }
    if natural_keys.has(row.key) { fail :duplicate_key(row.key) }
    natural_keys[row.key] = row.natural_key
  }

  natural_keys
}

fn histories_of(versions: [Row]) -> Map<Text, History> fails BadRows {
  proved require rules.has_distinct_keys(versions)
  claim succeeds == rules.all_fit(versions)
  claim if succeeds {
    (every row in versions { result.has(row.natural_key) })
      and every natural_key, history in result {
        is_permutation(history.rows(), rules.rows_of(natural_key, versions))
          and history.facts().is_empty()
      }
  }

  var histories = Map<Text, History>()
  groups = versions.group_by(row => row.natural_key)
  for natural_key, group in groups {
    invariant every name, _ in groups { _rest.has(name) or histories.has(name) }
    invariant every name, history in histories {
      is_permutation(history.rows(), rules.rows_of(name, versions))
        and history.facts().is_empty()
        and rules.all_fit(rules.rows_of(name, versions))
    }

    prove identical(group, rules.rows_of(natural_key, versions))
    proof lemmas.group_fits(natural_key, versions)
    histories[natural_key] = History.of(group)
  }

  proof lemmas.groups_fit(versions)
  histories
}
