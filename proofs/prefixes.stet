part of prefixes

// Filtering the rows that were found is as good as filtering them all.
pub proof fn misses_no_row<T: Exact>(
  index: Index,
  rows: [T],
  key_of: fn(T) -> List<u8>,
  texts: [List<u8>],
  positions: [Int],
  is_wanted: fn(T) -> Bool,
) {
  require index.is_for(rows.map(key_of)), index.has_found(positions, texts)
  require every row in rows {
    not is_wanted(row) or any text in texts { key_of(row).is_prefix_of(text) }
  }

  claim every at in positions { 0 <= at < rows.size }
  claim identical(positions.map(at => rows[at]).filter(is_wanted), rows.filter(is_wanted))

  prove every at in positions { 0 <= at < rows.size }
  prove every at, row in rows { not is_wanted(row) or positions.has(at) } by {
    prove every text in texts {
      not key_of(row).is_prefix_of(text) or index.lists(at, text, key_of(row).size)
    }
  }

  picks_all_wanted(rows, positions, is_wanted)
}

proof fn picks_all_wanted<T: Exact>(rows: [T], positions: [Int], is_wanted: fn(T) -> Bool) {
  require is_ascending(positions), every at in positions { 0 <= at < rows.size }
  require every at, row in rows { not is_wanted(row) or positions.has(at) }
  claim identical(positions.map(at => rows[at]).filter(is_wanted), rows.filter(is_wanted))
  decreases rows.size

  if rows.size > 0 {
    spec last = rows.size - 1
    spec earlier = if positions.last() == last {
      positions[..positions.size - 1]
    } else {
      positions
    }

    prove every at in earlier { at < last }
    picks_all_wanted(rows[..last], earlier, is_wanted)
    prove identical(earlier.map(at => rows[at]), earlier.map(at => rows[..last][at]))
  }
}
