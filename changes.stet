// Lists what changed between two snapshots. Each put or edit makes a revision of its own, so a key
// has changed just when one of the snapshots sees a revision of it that the other doesn't.

part of mvmap

// One row of a listing: a key that has changed, with its values in the first and second snapshots,
// all borrowed from the map. At least one value is there. The key is spelled as in the second
// snapshot, if that has it.
pub data Difference<K: Owned, V: Owned> { key: read K, before: read V?, after: read V? }

// A place in a listing of changes. A copy of it goes on from the same place by itself.
pub type ChangeCursor<K: Owned> {
  pub readonly first: Snapshot,
  pub readonly second: Snapshot,
  // It rests on the older of the revisions that it last yielded, which one of its snapshots keeps
  // in the list. Neither of them sees a revision of that key further on.
  position: Position<K>,
  high: Bound<K>,
}

// Starts a listing of the keys from `low` to `high`, in order, that just one of the snapshots has,
// or that they have from different puts or edits. Either snapshot may be the newer one.
pub fn VersionedMap.changes(
  self,
  first: Snapshot,
  second: Snapshot,
  take low: Bound<K> = :unbounded,
  take high: Bound<K> = :unbounded,
) -> ChangeCursor<K> fails Refusal {
  claim never panics
  claim terminates
  claim succeeds == (@is_live(first) and @is_live(second))
  claim if @is_released(first) or (@is_live(first) and @is_released(second)) { fails :released }
  claim if succeeds { result.first == first and result.second == second }
  claim if succeeds {
    result.rests_on(self) and every key: K {
      result.is_ahead(self, key) == @is_within(key, old low, old high)
    }
  }

  @pins.check(first)
  @pins.check(second)
  ChangeCursor { first, second, position: :starting_at(low), high }
}

// Returns the next row, or none at the end of the range. Pass the map that made the cursor.
pub fn ChangeCursor.next<K: Owned, V: Owned>(
  edit self,
  map: VersionedMap<K, V>,
) -> Difference<K, V>? fails Refusal {
  from map
  claim terminates
  claim succeeds == (map.is_live(@first) and map.is_live(@second))
  claim @first == old @first and @second == old @second
  claim if map.is_released(@first) or (map.is_live(@first) and map.is_released(@second)) {
    fails :released
  }

  claim if fails { identical(self, old self) }
  claim if map.is_ordered() and (old self).rests_on(map) { @rests_on(map) }

  // It yields a key's values in the two snapshots, spelled as in the second if that has it.
  claim if succeeds and map.is_ordered() and (old self).rests_on(map) and result is some(row) {
    before = map.entry_in(@first.version, row.key)
    after = map.entry_in(@second.version, row.key)
    identical(row.before, map.value_in(@first.version, row.key))
      and identical(row.after, map.value_in(@second.version, row.key))
      and (after else before) is some(entry)
      and identical(row.key, entry.0)
  } by {
    keys_are_unique(map, @first.version)
    keys_are_unique(map, @second.version)
  }

  // That's the first of the changed keys that are ahead of it, and it moves just past that.
  claim if succeeds and map.is_ordered() and (old self).rests_on(map) and result is some(row) {
    (old self).has_left(map, row.key) and every key: K {
      (if (old self).has_left(map, key) { map.compare(row.key, key) <= 0 })
        and @is_ahead(map, key) == ((old self).is_ahead(map, key) and map.compare(row.key, key) < 0)
    }
  }

  // It only ends when there's no such key, and then it stays at the end.
  claim if succeeds and map.is_ordered() and (old self).rests_on(map) and result is none {
    every key: K {
      not (old self).has_left(map, key) and not @is_ahead(map, key)
    }
  }

  map.pins.check(@first)
  map.pins.check(@second)
  id = @next_seen_by_one(map) else {
    @position = :finished
    return none
  }

  // A key's revisions go from newest to oldest, so this is the newer snapshot's, if that has one.
  revision = map.revisions.item(id)
  older = @older_version()
  partner = if revision.lifetime.has(older) { none } else { map.node_at(older, revision.key) }
  @position = :after(partner else id)
  if revision.lifetime.has(@second.version) {
    map.difference(id, before: partner, after: id)
  } else {
    map.difference(partner else id, before: id, after: partner)
  }
}

fn ChangeCursor.older_version(self) -> Version { min(@first.version, @second.version) }

// Finds the next revision in the range that just one of the snapshots sees. Such a revision began
// or ended after the older version, so the skip list won't pass over it.
fn ChangeCursor.next_seen_by_one<K: Owned, V: Owned>(self, map: VersionedMap<K, V>) -> NodeId? {
  proved require @first.version <= map.version and @second.version <= map.version
  claim if result is some(id) { @is_seen_by_one(map, id) }
  claim if map.is_ordered() and @rests_on(map) and result is some(id) {
    @has_left(map, map.key_at(id))
  } by {
    changed_keys_have_different_revisions(map, @first.version, @second.version)
  }

  claim if map.is_ordered() and @rests_on(map) {
    every id: NodeId {
      if @is_seen_by_one(map, id) and @is_ahead(map, map.key_at(id)) { map.is_from(id, result) }
    }
  }

  // So it belongs to the first of the keys that are left.
  claim if map.is_ordered() and @rests_on(map) {
    every key: K {
      if @has_left(map, key) { result is some(id) and map.compare(map.key_at(id), key) <= 0 }
    }
  } by {
    changed_keys_have_different_revisions(map, @first.version, @second.version)
  }

  var candidate = match @position {
    :starting_at(low) => map.first_from(low)
    :after(id) => map.revisions.skip_unchanged(id, since: @older_version())
    :finished => none
  }

  while candidate is some(id) {
    invariant if map.is_ordered() and @rests_on(map) { @has_skipped_none(map, candidate) }
    invariant if @rests_on(map) and candidate is some(next) { map.revisions.has(next) }
    decreases if candidate is some(next) {
      map.revisions.size + 1 - map.revisions.rank(next)
    } else {
      0
    }

    revision = map.revisions.item(id)
    if map.is_above(revision.key, @high) { break }
    if revision.lifetime.has(@first.version) != revision.lifetime.has(@second.version) { return id }
    candidate = map.revisions.skip_unchanged(id, since: @older_version())
  }

  none
}

fn VersionedMap.difference(self, key: NodeId, before: NodeId?, after: NodeId?) -> Difference<K, V> {
  Difference { key: @revisions.item(key).key, before: @value_of(before), after: @value_of(after) }
}

// The claims above are written in terms of these definitions, which are never compiled.

// Whether just one of two versions has a key, or they have it from different puts or edits.
pub spec fn VersionedMap.has_changed(self, first: Int, second: Int, key: K) -> Bool {
  @put_version(first, key) != @put_version(second, key)
}

// Whether the node that the cursor rests on, if any, is the last that its snapshots see of that
// key.
pub spec fn ChangeCursor.rests_on<K: Owned, V: Owned>(self, map: VersionedMap<K, V>) -> Bool {
  if @position is :after(id) {
    older = min(@first.version, @second.version)
    map.sees(older, id)
      or (map.sees(max(@first.version, @second.version), id)
        and map.entry_in(older, map.key_at(id)) is none)
  } else {
    true
  }
}

// Whether a key is in the part of the range that the cursor hasn't passed.
pub spec fn ChangeCursor.is_ahead<K: Owned, V: Owned>(
  self,
  map: VersionedMap<K, V>,
  key: K,
) -> Bool {
  map.is_ahead_of(@position, @high, key)
}

// Whether the cursor has yet to yield this key.
pub spec fn ChangeCursor.has_left<K: Owned, V: Owned>(
  self,
  map: VersionedMap<K, V>,
  key: K,
) -> Bool {
  @is_ahead(map, key) and map.has_changed(@first.version, @second.version, key)
}

// Whether just one of the snapshots sees the revision in this node.
spec fn ChangeCursor.is_seen_by_one<K: Owned, V: Owned>(
  self,
  map: VersionedMap<K, V>,
  id: NodeId,
) -> Bool {
  map.sees(@first.version, id) != map.sees(@second.version, id)
}

// Whether the changed revisions from a candidate on are just those that the cursor hasn't passed.
spec fn ChangeCursor.has_skipped_none<K: Owned, V: Owned>(
  self,
  map: VersionedMap<K, V>,
  candidate: NodeId?,
) -> Bool {
  every id: NodeId {
    if @is_seen_by_one(map, id) and map.is_within(map.key_at(id), :unbounded, @high) {
      map.is_from(id, candidate) == @is_ahead(map, map.key_at(id))
    }
  }
}
