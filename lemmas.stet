// The map's lemmas. The private ones are steps in its own proofs. The public ones, at the end, are
// laws that a user's proofs can call.

part of mvmap

// A version sees at most one revision of each key.
proof fn keys_are_unique<K: Owned, V: Owned>(map: VersionedMap<K, V>, version: Int) {
  claim if map.is_ordered() {
    every key: K {
      every id: NodeId {
        if map.gives(version, key, id) { map.node_in(version, key) == id }
      }
    }
  }
}

proof fn no_key_equals_two_keys<K: Owned, V: Owned>(map: VersionedMap<K, V>, key: K) {
  require map.is_ordered()
  claim if map.size >= 2 { not map.equals_every_key(key) }

  if map.size >= 2 {
    ids = map.present.keys()
    prove ids[0] != ids[1] and map.sees(map.version, ids[0]) and map.sees(map.version, ids[1])

    // If the key were equal to both, the present would see two revisions of it.
    keys_are_unique(map, map.version)
  }
}

// Two versions that see the same revisions have the same entries.
proof fn same_revisions_give_same_entries<K: Owned, V: Owned>(
  map: VersionedMap<K, V>,
  version: Int,
  other: VersionedMap<K, V>,
  other_version: Int,
) {
  require map.has_same_order(other), map.sees_same_revisions(version, other, other_version)
  claim if map.is_ordered() { map.has_same_entries(version, other, other_version) }
  claim if map.is_ordered() { map.has_same_puts(version, other, other_version) }

  keys_are_unique(other, other_version)
}

// If the present no longer sees one revision, it has lost that key and no other.
proof fn ending_a_revision_deletes_its_key<K: Owned, V: Owned>(
  map: VersionedMap<K, V>,
  before: VersionedMap<K, V>,
  id: NodeId,
) {
  require map.is_ordered(), map.has_same_order(before), map.version == before.version
  require before.sees(map.version, id), not map.sees(map.version, id)
  require map.revisions.keeps_other_items(before.revisions, id)
  claim map.wrote_only(before, before.key_at(id), none)

  keys_are_unique(map, map.version)
  keys_are_unique(before, map.version)

  // Every other key is still in the node where it was.
  prove every key: K {
    map.node_in(map.version, key)
      == if map.compare(before.key_at(id), key) == 0 {
        none
      } else {
        before.node_in(map.version, key)
      }
  }
}

// A key has changed between two versions just when they don't see the same revision of it.
proof fn changed_keys_have_different_revisions<K: Owned, V: Owned>(
  map: VersionedMap<K, V>,
  first: Int,
  second: Int,
) {
  claim if map.is_ordered() {
    every key: K {
      map.has_changed(first, second, key) == (map.node_in(first, key) != map.node_in(second, key))
    }
  }

  claim if map.is_ordered() {
    every key: K {
      if map.has_changed(first, second, key) {
        (map.node_in(first, key) else map.node_in(second, key)) is some(id)
          and map.sees(first, id) != map.sees(second, id)
          and map.compare(map.key_at(id), key) == 0
      }
    }
  }

  claim if map.is_ordered() {
    every id: NodeId {
      if map.sees(first, id) != map.sees(second, id) {
        map.has_changed(first, second, map.key_at(id))
      }
    }
  }
}

// The laws for users. proved.stet calls some of them too.

// A key that hasn't changed between two versions has the same spelling and value in both.
pub proof fn unchanged_keys_read_the_same<K: Owned, V: Owned>(
  map: VersionedMap<K, V>,
  first: Int,
  second: Int,
) {
  require map.is_ordered()
  claim every key: K {
    map.has_changed(first, second, key)
      or identical(map.entry_in(first, key), map.entry_in(second, key))
  }
}

// `size` is the number of different keys that a lookup finds.
pub proof fn size_counts_keys<K: Owned, V: Owned>(map: VersionedMap<K, V>) {
  require map.is_ordered()

  spec keys = map.keys()
  claim keys.size == map.size
  claim every j in 0..keys.size {
    every i in 0..j { map.compare(keys[i], keys[j]) != 0 }
  }

  claim every key: K {
    (map.value_in(map.version, key) is not none)
      == any listed in keys { map.compare(listed, key) == 0 }
  }

  keys_are_unique(map, map.version)
}

// If a version still sees the same revisions, it has the same entries, and its cursors have kept
// their places.
pub proof fn kept_version_reads_the_same<K: Owned, V: Owned>(
  map: VersionedMap<K, V>,
  before: VersionedMap<K, V>,
  version: Int,
) {
  require map.has_same_order(before), map.keeps_version(before, version)
  claim if map.is_ordered() { map.has_same_entries(version, before, version) }
  claim every cursor: Cursor<K> {
    if cursor.snapshot.version == version and cursor.rests_on(before) {
      cursor.rests_on(map)
        and every key: K { cursor.is_ahead(map, key) == cursor.is_ahead(before, key) }
    }
  }
}

// If two versions still see the same revisions, the same keys differ between them, and their
// listings have kept their places.
pub proof fn kept_versions_list_the_same<K: Owned, V: Owned>(
  map: VersionedMap<K, V>,
  before: VersionedMap<K, V>,
  first: Int,
  second: Int,
) {
  require map.is_ordered(), map.has_same_order(before)
  require map.keeps_version(before, first), map.keeps_version(before, second)
  claim map.has_same_entries(first, before, first) and map.has_same_entries(second, before, second)
  claim map.has_same_puts(first, before, first) and map.has_same_puts(second, before, second)
  claim every cursor: ChangeCursor<K> {
    if cursor.first.version == first
        and cursor.second.version == second
        and cursor.rests_on(before) {
      cursor.rests_on(map)
        and every key: K { cursor.is_ahead(map, key) == cursor.is_ahead(before, key) }
    }
  }

  kept_version_reads_the_same(map, before, first)
  kept_version_reads_the_same(map, before, second)
}
