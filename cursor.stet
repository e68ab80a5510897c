// Range scans. A cursor borrows nothing, so the map can be written between its steps.

part of mvmap

// One end of a range of keys.
pub type Bound<K: Owned> = unbounded | inclusive(K) | exclusive(K)

// A key and its value, borrowed from the map.
pub data Entry<K: Owned, V: Owned> { key: read K, value: read V }

// A place in a scan of one snapshot. A copy of a cursor goes on from the same place by itself.
pub type Cursor<K: Owned> { pub readonly snapshot: Snapshot, position: Position<K>, high: Bound<K> }

// A cursor only ever rests on a revision that it has yielded. Its snapshot sees that revision, so
// the node stays in the list for as long as the cursor may be used.
type Position<K: Owned> = starting_at(Bound<K>) | after(NodeId) | finished

// Starts a scan of the keys from `low` to `high`, in order, as they were when the snapshot was
// taken. If low comes after high, there are none.
pub fn VersionedMap.scan(
  self,
  snapshot: Snapshot,
  take low: Bound<K> = :unbounded,
  take high: Bound<K> = :unbounded,
) -> Cursor<K> fails Refusal {
  claim never panics
  claim terminates
  claim succeeds == @is_live(snapshot)
  claim if @is_released(snapshot) { fails :released }
  claim if succeeds { result.snapshot == snapshot }
  claim if succeeds {
    result.rests_on(self) and every key: K {
      result.is_ahead(self, key) == @is_within(key, old low, old high)
    }
  }

  @pins.check(snapshot)
  Cursor { snapshot, position: :starting_at(low), high }
}

// Returns the next entry, or none at the end of the range. Pass the map that made the cursor.
pub fn Cursor.next<K: Owned, V: Owned>(edit self, map: VersionedMap<K, V>) -> Entry<K, V>?
    fails Refusal {
  from map
  claim terminates
  claim succeeds == map.is_live(@snapshot) and @snapshot == old @snapshot
  claim if map.is_released(@snapshot) { fails :released }
  claim if succeeds and result is some(entry) {
    map.has_entry(@snapshot.version, entry.key, entry.value)
  }

  claim if fails { identical(self, old self) }
  claim if (old self).rests_on(map) { @rests_on(map) }

  // It yields the first of the snapshot's entries that are ahead of it, and moves just past that.
  claim if succeeds and map.is_ordered() and (old self).rests_on(map) and result is some(entry) {
    identical(map.entry_in(@snapshot.version, entry.key), some((entry.key, entry.value)))
      and (old self).is_ahead(map, entry.key)
      and every key: K {
        (if (old self).has_left(map, key) { map.compare(entry.key, key) <= 0 })
          and @is_ahead(map, key)
            == ((old self).is_ahead(map, key) and map.compare(entry.key, key) < 0)
      }
  } by {
    keys_are_unique(map, @snapshot.version)
  }

  // It only ends when there's no such entry, and then it stays at the end.
  claim if succeeds and map.is_ordered() and (old self).rests_on(map) and result is none {
    every key: K {
      not (old self).has_left(map, key) and not @is_ahead(map, key)
    }
  }

  map.pins.check(@snapshot)
  var candidate = match @position {
    :starting_at(low) => map.first_from(low)
    :after(id) => map.revisions.after(id)
    :finished => none
  }

  while candidate is some(id) {
    invariant identical(self, old self)
    invariant if map.is_ordered() and @rests_on(map) { @has_skipped_none(map, candidate) }
    invariant if @rests_on(map) and candidate is some(next) { map.revisions.has(next) }
    decreases if candidate is some(next) {
      map.revisions.size + 1 - map.revisions.rank(next)
    } else {
      0
    }

    revision = map.revisions.item(id)

    // Revisions that are skipped are tested too, or a scan could run on far beyond its range.
    if map.is_above(revision.key, @high) { break }
    if revision.lifetime.has(@snapshot.version) {
      @position = :after(id)
      return Entry { key: revision.key, value: revision.value }
    }

    candidate = map.revisions.after(id)
  }

  @position = :finished
  none
}

fn VersionedMap.first_from(self, low: Bound<K>) -> NodeId? {
  claim if result is some(id) { @revisions.has(id) }
  claim if @is_ordered() {
    every id: NodeId {
      if @revisions.has(id) {
        @is_from(id, result) == @is_within(@key_at(id), low, :unbounded)
      }
    }
  }

  @revisions.after_gap(@revisions.find_gap(revision => @is_below(revision.key, low)))
}

fn VersionedMap.is_below(self, key: K, low: Bound<K>) -> Bool {
  match low {
    :unbounded => false
    :inclusive(limit) => @order.compare(key, limit) < 0
    :exclusive(limit) => @order.compare(key, limit) <= 0
  }
}

fn VersionedMap.is_above(self, key: K, high: Bound<K>) -> Bool {
  match high {
    :unbounded => false
    :inclusive(limit) => @order.compare(key, limit) > 0
    :exclusive(limit) => @order.compare(key, limit) >= 0
  }
}

// The claims above are written in terms of these definitions, which are never compiled.

// Whether a key is in a range.
pub spec fn VersionedMap.is_within(self, key: K, low: Bound<K>, high: Bound<K>) -> Bool {
  (if low is :inclusive(limit) { @compare(limit, key) <= 0 })
    and (if low is :exclusive(limit) { @compare(limit, key) < 0 })
    and (if high is :inclusive(limit) { @compare(key, limit) <= 0 })
    and (if high is :exclusive(limit) { @compare(key, limit) < 0 })
}

// Whether the node that the cursor rests on, if any, has a revision that its snapshot sees.
pub spec fn Cursor.rests_on<K: Owned, V: Owned>(self, map: VersionedMap<K, V>) -> Bool {
  if @position is :after(id) { map.sees(@snapshot.version, id) } else { true }
}

// Whether a key is in the part of the range that the cursor hasn't passed.
pub spec fn Cursor.is_ahead<K: Owned, V: Owned>(self, map: VersionedMap<K, V>, key: K) -> Bool {
  map.is_ahead_of(@position, @high, key)
}

spec fn VersionedMap.is_ahead_of(self, position: Position<K>, high: Bound<K>, key: K) -> Bool {
  match position {
    :starting_at(low) => @is_within(key, low, high)
    :after(id) => @revisions.has(id) and @is_within(key, :exclusive(@key_at(id)), high)
    :finished => false
  }
}

// Whether the cursor has yet to yield this key.
pub spec fn Cursor.has_left<K: Owned, V: Owned>(self, map: VersionedMap<K, V>, key: K) -> Bool {
  @is_ahead(map, key) and map.entry_in(@snapshot.version, key) is not none
}

// Whether the revisions that the snapshot sees from a candidate on are just those that the cursor
// hasn't passed.
spec fn Cursor.has_skipped_none<K: Owned, V: Owned>(
  self,
  map: VersionedMap<K, V>,
  candidate: NodeId?,
) -> Bool {
  (if candidate is some(id) { map.revisions.has(id) }) and every id: NodeId {
    if map.sees(@snapshot.version, id) and map.is_within(map.key_at(id), :unbounded, @high) {
      map.is_from(id, candidate) == @is_ahead(map, map.key_at(id))
    }
  }
}

// Whether a node is this one or comes after it.
spec fn VersionedMap.is_from(self, id: NodeId, start: NodeId?) -> Bool {
  start is some(first) and @revisions.rank(first) <= @revisions.rank(id)
}
