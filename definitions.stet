// The map's claims are written in terms of these definitions, which are never compiled.

part of mvmap

pub spec fn VersionedMap.is_live(self, snapshot: Snapshot) -> Bool { @pins.is_live(snapshot) }

pub spec fn VersionedMap.is_released(self, snapshot: Snapshot) -> Bool {
  @pins.is_released(snapshot)
}

// Whether a version sees the revision that's in this node.
spec fn VersionedMap.sees(self, version: Int, id: NodeId) -> Bool {
  @revisions.stored(id) is some(revision)
    and revision.lifetime.first <= version < revision.lifetime.end
}

// Whether a version sees a revision that gives this key this value.
pub spec fn VersionedMap.has_entry(self, version: Int, key: K, value: V) -> Bool {
  any id: NodeId {
    @sees(version, id)
      and @revisions.stored(id) is some(revision)
      and (identical(revision.key, key) or @order.of(revision.key, key) == 0)
      and identical(revision.value, value)
  }
}

// Whether a node has the key and the value that a node of an earlier map did.
spec fn VersionedMap.has_same_contents(
  self,
  before: VersionedMap<K, V>,
  id: NodeId,
  earlier_id: NodeId,
) -> Bool {
  @revisions.stored(id) is some(now)
    and before.revisions.stored(earlier_id) is some(earlier)
    and identical(now.key, earlier.key)
    and identical(now.value, earlier.value)
}

// Whether a node has the revision that it had in another map, though that may have ended since.
spec fn VersionedMap.has_same_revision(self, other: VersionedMap<K, V>, id: NodeId) -> Bool {
  @has_same_contents(other, id, id)
    and @revisions.stored(id)?.lifetime.first == other.revisions.stored(id)?.lifetime.first
}

// Whether a version sees just the revisions that another map's version does, each in the same node.
spec fn VersionedMap.sees_same_revisions(
  self,
  version: Int,
  other: VersionedMap<K, V>,
  other_version: Int,
) -> Bool {
  every id: NodeId {
    @sees(version, id) == other.sees(other_version, id)
      and if @sees(version, id) { @has_same_revision(other, id) }
  }
}

// Whether a version sees just the keys and values that it did before, each in the same node.
pub spec fn VersionedMap.keeps_version(self, before: VersionedMap<K, V>, version: Int) -> Bool {
  @sees_same_revisions(version, before, version)
}

// Whether the same snapshots are live, and each sees what it did before.
spec fn VersionedMap.keeps_pinned_versions(self, before: VersionedMap<K, V>) -> Bool {
  @pins.keeps_snapshots(before.pins, none) and every snapshot: Snapshot {
    if before.is_live(snapshot) { @keeps_version(before, snapshot.version) }
  }
}

// This holds while a batch or an edit is making the present version.
spec fn VersionedMap.is_present_unpinned(self) -> Bool {
  every snapshot: Snapshot {
    if @is_live(snapshot) { snapshot.version < @version }
  }
}

// Whether each revision is either in the present version, or has ended and was last held by a
// snapshot that saw it. So pruning gets to every old revision, and to no other.
spec fn are_tracked<K: Owned, V: Owned>(
  revisions: SkipList<Revision<K, V>>,
  pins: Pins,
  present: Int,
) -> Bool {
  every id: NodeId {
    if pins.holder(id) is some(snapshot) {
      revisions.stored(id) is some(revision)
        and revision.lifetime.first <= snapshot.version < revision.lifetime.end <= present
    } else if revisions.stored(id) is some(revision) {
      revision.lifetime.first <= present and revision.lifetime.end == open_end
    } else {
      true
    }
  }
}

// Whether the skip list knows the version in which each revision ended, or else began.
spec fn are_dated<K: Owned, V: Owned>(revisions: SkipList<Revision<K, V>>) -> Bool {
  every id: NodeId {
    if revisions.stored(id) is some(revision) {
      lifetime = revision.lifetime
      revisions.changed_at(id)
        == if lifetime.end == open_end { lifetime.first } else { lifetime.end }
    }
  }
}

// Whether the map's comparison is a total order.
pub spec fn VersionedMap.is_ordered(self) -> Bool { @order.is_total() }

// Whether the revisions go by key, and then from newest to oldest with no overlap.
spec fn are_sorted<K: Owned, V: Owned>(
  revisions: SkipList<Revision<K, V>>,
  keys: KeyOrder<K>,
) -> Bool {
  every a: NodeId {
    every b: NodeId {
      if revisions.stored(a) is some(first)
          and revisions.stored(b) is some(second)
          and revisions.rank(a) < revisions.rank(b) {
        order = keys.of(first.key, second.key)
        order < 0 or (order == 0 and second.lifetime.end <= first.lifetime.first)
      }
    }
  }
}

// Whether the revisions before a gap are just those of lower keys, and this key's from later
// versions.
spec fn VersionedMap.is_gap_for(self, gap: Gap, version: Int, key: K) -> Bool {
  @revisions.is_gap(gap) and every id: NodeId {
    if @revisions.stored(id) is some(revision) {
      order = @order.of(revision.key, key)
      (@revisions.rank(id) <= @revisions.place(gap))
        == (order < 0 or (order == 0 and revision.lifetime.first > version))
    }
  }
}

spec fn VersionedMap.gives(self, version: Int, key: K, id: NodeId) -> Bool {
  @sees(version, id)
    and @revisions.stored(id) is some(revision)
    and @order.of(revision.key, key) == 0
}

// The node that gives a key its value in a version, found by trying them all.
spec fn VersionedMap.node_in(self, version: Int, key: K) -> NodeId? {
  opaque

  claim if result is some(id) { @gives(version, key, id) }
  claim every id: NodeId {
    if @gives(version, key, id) { result is not none }
  }

  @revisions.ids().first_where(id => @gives(version, key, id))
}

// A key's spelling and value in a version.
pub spec fn VersionedMap.entry_in(self, version: Int, key: K) -> (K, V)? {
  @entry_at(try @node_in(version, key))
}

pub spec fn VersionedMap.value_in(self, version: Int, key: K) -> V? {
  (try @entry_in(version, key)).1
}

// The version that put or last edited the value that a key has in this version, if it has one.
pub spec fn VersionedMap.put_version(self, version: Int, key: K) -> Int? {
  (try @revisions.stored(try @node_in(version, key))).lifetime.first
}

spec fn Change.key(self) -> K {
  match self {
    :put(key, _) | :delete(key) => key
  }
}

// What some changes make of a key's present entry. The last one that names the key decides.
pub spec fn VersionedMap.entry_after(self, changes: [Change<K, V>], key: K) -> (K, V)? {
  last = changes.last() else return @entry_in(@version, key)
  match last {
    :put(named, value) if @order.of(named, key) == 0 => (named, value)
    :delete(named) if @order.of(named, key) == 0 => none
    else => @entry_after(changes[..changes.size - 1], key)
  }
}

// What some changes make of a key's put_version, if they're the next batch.
pub spec fn VersionedMap.put_version_after(self, changes: [Change<K, V>], key: K) -> Int? {
  last = changes.last() else return @put_version(@version, key)
  match last {
    :put(named, _) if @order.of(named, key) == 0 => @version + 1
    :delete(named) if @order.of(named, key) == 0 => none
    else => @put_version_after(changes[..changes.size - 1], key)
  }
}

// Whether a version gives each key the entry that an earlier map's version did.
pub spec fn VersionedMap.has_same_entries(
  self,
  version: Int,
  other: VersionedMap<K, V>,
  other_version: Int,
) -> Bool {
  every key: K {
    identical(@entry_in(version, key), other.entry_in(other_version, key))
  }
}

// Whether a version has each key from the put or the edit that an earlier map's version did.
pub spec fn VersionedMap.has_same_puts(
  self,
  version: Int,
  other: VersionedMap<K, V>,
  other_version: Int,
) -> Bool {
  every key: K {
    @put_version(version, key) == other.put_version(other_version, key)
  }
}

// Whether the present version now has this entry for one key, from its own put or edit, and what an
// earlier map's present version had for all the others.
spec fn VersionedMap.wrote_only(
  self,
  before: VersionedMap<K, V>,
  written: K,
  entry: (K, V)?,
) -> Bool {
  every key: K {
    if @order.of(written, key) == 0 {
      identical(@entry_in(@version, key), entry)
        and @put_version(@version, key) == if entry is none { none } else { some(@version) }
    } else {
      identical(@entry_in(@version, key), before.entry_in(before.version, key))
        and @put_version(@version, key) == before.put_version(before.version, key)
    }
  }
}

// Whether a node has a revision that began in the present version.
spec fn VersionedMap.is_new(self, id: NodeId) -> Bool {
  @revisions.stored(id) is some(revision)
    and revision.lifetime == Lifetime { first: @version, end: open_end }
}

// Whether the present sees a revision, and no snapshot does.
spec fn VersionedMap.is_only_in_present(self, id: NodeId) -> Bool {
  @sees(@version, id) and every snapshot: Snapshot {
    if @is_live(snapshot) { not @sees(snapshot.version, id) }
  }
}

// Whether a snapshot sees a key's present value.
pub spec fn VersionedMap.is_value_pinned(self, key: K) -> Bool {
  @node_in(@version, key) is some(id) and not @is_only_in_present(id)
}

// The key of the revision in a node.
spec fn VersionedMap.key_at(self, id: NodeId) -> K {
  require @revisions.has(id)

  (@revisions.stored(id) else never).key
}

// The key and the value of the revision in a node, if it has one.
spec fn VersionedMap.entry_at(self, id: NodeId) -> (K, V)? {
  revision = try @revisions.stored(id)
  (revision.key, revision.value)
}

// The keys of the present version, in no particular order.
pub spec fn VersionedMap.keys(self) -> [K] { @present.keys().map(id => @key_at(id)) }

// What the map's comparison says of two keys.
pub spec fn VersionedMap.compare(self, a: K, b: K) -> Int { @order.of(a, b) }

pub spec fn VersionedMap.has_same_order(self, other: VersionedMap<K, V>) -> Bool {
  identical(@order, other.order)
}
