// Finds the rows of a table whose keys begin some texts, without reading the other rows.

part proofs/prefixes

pub type Index {
  positions: Map<List<u8>, List<Int>> = Map(),  // By key.
  key_sizes: Set<Size> = Set(),
}

// There's a key for each row.
pub fn Index.new(keys: [List<u8>]) -> Index {
  claim never panics
  claim result.is_for(keys)

  var index = Index {}
  for at, key in keys {
    invariant index.is_for(keys[..at])

    index.positions.get_or_insert(key, []).push(at)
    index.key_sizes.add(key.size)
  }

  index
}

// The positions of the keys that begin any of the texts, in the table's order.
pub fn Index.find(self, texts: [List<u8>]) -> List<Int> {
  claim never panics
  claim @has_found(result, texts)

  var found = Set<Int>()
  for done, text in texts {
    invariant every at: Int { found.has(at) == @finds_any(at, texts[..done]) }

    @add_matches(text, edit found)
  }

  ascending(found)
}

fn Index.add_matches(self, text: [u8], edit found: Set<Int>) {
  claim never panics
  claim every at: Int { found.has(at) == ((old found).has(at) or @finds(at, text)) }

  for size in @key_sizes {
    if size <= text.size and @positions.get(text[..size]) is some(positions) {
      found.extend(positions)
    }
  }
}

fn ascending(numbers: Set<Int>) -> List<Int> {
  claim is_ascending(result)
  claim every at: Int { result.has(at) == numbers.has(at) }

  numbers.keys().sorted()
}

pub spec fn Index.is_for(self, keys: [List<u8>]) -> Bool {
  every at, key in keys {
    @key_sizes.has(key.size) and @positions.get(key) is some(positions) and positions.has(at)
  }
    and every _, positions in @positions {
      every at in positions { 0 <= at < keys.size }
    }
}

pub spec fn Index.has_found(self, positions: [Int], texts: [List<u8>]) -> Bool {
  is_ascending(positions) and every at: Int { positions.has(at) == @finds_any(at, texts) }
}

spec fn Index.finds_any(self, at: Int, texts: [List<u8>]) -> Bool {
  any text in texts { @finds(at, text) }
}

spec fn Index.finds(self, at: Int, text: [u8]) -> Bool {
  any size in @key_sizes { @lists(at, text, size) }
}

spec fn Index.lists(self, at: Int, text: [u8], size: Int) -> Bool {
  0 <= size <= text.size and @positions.get(text[..size]) is some(positions) and positions.has(at)
}

spec fn is_ascending(positions: [Int]) -> Bool {
  every j in 0..positions.size {
    every i in 0..j { positions[i] < positions[j] }
  }
}
