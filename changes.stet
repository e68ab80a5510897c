// Lists what changed between two snapshots. Each put makes a revision of its own, so a key has
// changed just when one of the snapshots sees a revision of it that the other doesn't.

part of mvmap

// A key that has changed, with its values in the first and second snapshots, all borrowed from the
// map. At least one value is there. The key is spelled as in the second snapshot, if that has it.
pub data Difference<K: Owned, V: Owned> { key: read K, before: read V?, after: read V? }

// A place in a listing of changes. A copy of it goes on from the same place by itself.
pub type ChangeCursor<K: Owned> {
  pub readonly first: Snapshot,
  pub readonly second: Snapshot,
  // It rests on the older of the revisions that it last yielded, which one of its snapshots keeps
  // in the list. Neither of them sees a revision of that key further on.
  position: Position<K>,
  high: Bound<K>,
}

// Starts a listing of the keys from `low` to `high`, in order, that just one of the snapshots has,
// or that they have from different puts. Either snapshot may be the newer one.
pub fn VersionedMap.changes(
  self,
  first: Snapshot,
  second: Snapshot,
  take low: Bound<K> = :unbounded,
  take high: Bound<K> = :unbounded,
) -> ChangeCursor<K> fails Refusal {
  @pins.check(first)
  @pins.check(second)
  ChangeCursor { first, second, position: :starting_at(low), high }
}

// Returns the next change, or none at the end of the range. Pass the map that made the cursor.
pub fn ChangeCursor.next<K: Owned, V: Owned>(
  edit self,
  map: VersionedMap<K, V>,
) -> Difference<K, V>? fails Refusal {
  from map

  map.pins.check(@first)
  map.pins.check(@second)
  id = @next_changed(map) else {
    @position = :finished
    return none
  }

  // A key's revisions go from newest to oldest, so this is the newer snapshot's, if that has one.
  revision = map.revisions.item(id)
  older = @older_version()
  partner = if revision.lifetime.has(older) { none } else { map.node_at(older, revision.key) }
  @position = :after(partner else id)
  if revision.lifetime.has(@second.version) {
    map.difference(id, before: partner, after: id)
  } else {
    map.difference(partner else id, before: id, after: partner)
  }
}

fn ChangeCursor.older_version(self) -> Version { min(@first.version, @second.version) }

// Finds the next revision in the range that just one of the snapshots sees. Such a revision began
// or ended after the older version, so the skip list won't pass over it.
fn ChangeCursor.next_changed<K: Owned, V: Owned>(self, map: VersionedMap<K, V>) -> NodeId? {
  var candidate = match @position {
    :starting_at(low) => map.first_from(low)
    :after(id) => map.revisions.skip_unchanged(id, since: @older_version())
    :finished => none
  }

  while candidate is some(id) {
    revision = map.revisions.item(id)
    if map.is_above(revision.key, @high) { break }
    if revision.lifetime.has(@first.version) != revision.lifetime.has(@second.version) { return id }
    candidate = map.revisions.skip_unchanged(id, since: @older_version())
  }

  none
}

fn VersionedMap.difference(self, key: NodeId, before: NodeId?, after: NodeId?) -> Difference<K, V> {
  Difference { key: @revisions.item(key).key, before: @value_of(before), after: @value_of(after) }
}
