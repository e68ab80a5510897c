// Lets the other tests reach the few private parts of a map that they need.

// The real capacity would take hundreds of gigabytes to reach.
pub fn with_capacity<K: Owned, V: Owned>(
  take map: VersionedMap<K, V>,
  capacity: Size,
) -> VersionedMap<K, V> {
  require map.stored_count() <= capacity <= nodes.max_items

  map.capacity = capacity
  map
}

// Skips ahead, as if by empty batches.
pub fn at_version<K: Owned, V: Owned>(
  take map: VersionedMap<K, V>,
  version: Version,
) -> VersionedMap<K, V> {
  require map.version <= version < open_end

  map.version = version
  map
}

// The number of revisions that a search for each key tests, which depends on the nodes' heights.
pub fn search_lengths(seed: Int) -> List<Int> fails Full | UnorderedKey {
  var map = VersionedMap<Int, Int>.new(natural_order, seed)
  map.apply(List.filled_by(100, key => :put(key, 0)))
  List.filled_by(map.size, key => {
    var length = 0
    _ = map.revisions.find_gap(revision => {
      length += 1
      revision.key < key
    })

    length
  })
}

// The numbers of nodes and of stamps, including those that are waiting to be reused.
pub fn storage_sizes(map: VersionedMap<Int, Int>) -> (Size, Size) {
  skip_list.storage_sizes(map.revisions)
}
