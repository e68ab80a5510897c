// Range scans. A cursor borrows nothing, so the map can be written between its steps.

part of mvmap

// One end of a range of keys.
pub type Bound<K: Owned> = unbounded | inclusive(K) | exclusive(K)

// A key and its value, borrowed from the map.
pub data Entry<K: Owned, V: Owned> { key: read K, value: read V }

// A place in a scan of one snapshot. A copy of a cursor goes on from the same place by itself.
pub type Cursor<K: Owned> { pub readonly snapshot: Snapshot, position: Position<K>, high: Bound<K> }

// A cursor only ever rests on a revision that it has yielded. Its snapshot sees that revision, so
// the node stays in the list for as long as the cursor may be used.
type Position<K: Owned> = starting_at(Bound<K>) | after(NodeId) | finished

// Starts a scan of the keys from `low` to `high`, in order, as they were when the snapshot was
// taken. If low comes after high, there are none.
pub fn VersionedMap.scan(
  self,
  snapshot: Snapshot,
  take low: Bound<K> = :unbounded,
  take high: Bound<K> = :unbounded,
) -> Cursor<K> fails Refusal {
  claim succeeds == @is_live(snapshot)
  claim if @is_released(snapshot) { fails :released }
  claim if succeeds { result.snapshot == snapshot }

  @pins.check(snapshot)
  Cursor { snapshot, position: :starting_at(low), high }
}

// Returns the next entry, or none at the end of the range. Pass the map that made the cursor.
pub fn Cursor.next<K: Owned, V: Owned>(edit self, map: VersionedMap<K, V>) -> Entry<K, V>?
    fails Refusal {
  from map
  claim succeeds == map.is_live(@snapshot) and @snapshot == old @snapshot
  claim if map.is_released(@snapshot) { fails :released }
  claim if succeeds and result is some(entry) {
    map.has_entry(@snapshot.version, entry.key, entry.value)
  }

  map.pins.check(@snapshot)
  var candidate = match @position {
    :starting_at(low) => map.first_from(low)
    :after(id) => map.revisions.after(id)
    :finished => none
  }

  while candidate is some(id) {
    revision = map.revisions.item(id)

    // Revisions that are skipped are tested too, or a scan could run on far beyond its range.
    if map.is_above(revision.key, @high) { break }
    if revision.lifetime.has(@snapshot.version) {
      @position = :after(id)
      return Entry { key: revision.key, value: revision.value }
    }

    candidate = map.revisions.after(id)
  }

  @position = :finished
  none
}

fn VersionedMap.first_from(self, low: Bound<K>) -> NodeId? {
  @revisions.after_gap(@revisions.find_gap(revision => @is_below(revision.key, low)))
}

fn VersionedMap.is_below(self, key: K, low: Bound<K>) -> Bool {
  match low {
    :unbounded => false
    :inclusive(limit) => @order.compare(key, limit) < 0
    :exclusive(limit) => @order.compare(key, limit) <= 0
  }
}

fn VersionedMap.is_above(self, key: K, high: Bound<K>) -> Bool {
  match high {
    :unbounded => false
    :inclusive(limit) => @order.compare(key, limit) > 0
    :exclusive(limit) => @order.compare(key, limit) >= 0
  }
}
