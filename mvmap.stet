// An ordered map that remembers its past. Each batch of puts and deletes makes one new version, as
// does each edit of a value, and a snapshot pins a version for reading until it's released.
//
// Each value that a key has had is a revision, with its own node in a skip list and the range of
// versions that see it. A write ends one revision's lifetime and starts another's.
//
// In this code, a change is a put or a delete in a batch, and a write is a change or an edit. A
// listing yields rows.

pub module

part changes, cursor, definitions, edits, lemmas, unordered, writes

import ./key_order { KeyOrder }
import ./nodes { NodeId }
import ./pins { Lifetime, Pins }
import ./skip_list { Gap, SkipList }

pub type Version = pins.Version
pub type Snapshot = pins.Snapshot
pub type Refusal = pins.Refusal

pub type Change<K: Owned, V: Owned> = put(K, V) | delete(K)

// A map has room for 2^32 - 1 values, including the old ones that it's keeping.
pub data Full {}

Full is Shown {
  fn text(self) -> Text { "the map has no room for this write" }
}

// A batch has a key with no place in the order, as comparisons say of a NaN in one of two ways. If
// it isn't equal to itself, putting it would hide other keys from searches. If it's equal to every
// key, putting or deleting it would destroy another key's value.
pub data UnorderedKey {}

UnorderedKey is Shown {
  fn text(self) -> Text {
    "this batch has a key with no place in the order, such as a NaN"
  }
}

// The end of a lifetime that hasn't ended yet. At a version a nanosecond, it's 292 years away.
const open_end: Version = Int.max_value()

type Revision<K: Owned, V: Owned> { key: K, value: V, lifetime: Lifetime }

pub type VersionedMap<K: Owned, V: Owned> {
  order: KeyOrder<K>,
  // These are sorted by key, and then from newest to oldest. One key's lifetimes never overlap.
  revisions: SkipList<Revision<K, V>>,
  pins: Pins,
  // The present version.
  pub readonly version: Version,
  // The number of keys in the present version.
  pub readonly size: Size,
  // The most values that it can store. Only tests lower this, to get to Full.
  capacity: Size = nodes.max_items,
  // The nodes that the present version sees.
  present: ProofOnly<SpecSet<NodeId>> = proof_only(SpecSet<NodeId>()),
}
  claim every snapshot: Snapshot {
    if @pins.is_live(snapshot) { snapshot.version <= @version }
  }
  claim @version < open_end and are_tracked(@revisions, @pins, @version)
  claim are_dated(@revisions)
  claim if @order.is_total() { are_sorted(@revisions, @order) }
  claim @size == @present.size() and every id: NodeId { @present.has(id) == @sees(@version, id) }
  claim @revisions.size <= @capacity <= nodes.max_items
  claim every pub method { @capacity == old @capacity and @has_same_order(old self) }

// Compares keys by their type's own `<`.
pub fn natural_order<K: Ordered>(a: K, b: K) -> Int {
  claim (result < 0) == (a < b) and (result == 0) == (a == b)

  if a < b { -1 } else if a == b { 0 } else { 1 }
}

// Makes an empty map. `compare(a, b)` is negative if a comes first, positive if b does, and 0 if
// they're the same key, and it has to be a total order. Give each map its own seed, which is
// how it knows its own snapshots, and keep it from anyone who might choose keys to slow it down.
pub fn VersionedMap.new(take compare: fn(K, K) -> Int, seed: i128) -> VersionedMap<K, V> {
  claim result.version == 0 and every key: K { result.entry_in(0, key) is none }
  claim every a: K {
    every b: K { result.compare(a, b) == compare(a, b) }
  }

  claim result.capacity == (1 << 32) - 1

  VersionedMap {
    order: KeyOrder { function: compare },
    revisions: SkipList.new(seed),
    pins: Pins.new(seed),
    version: 0,
    size: 0,
  }
}

// Returns a key's value in the present version.
pub fn VersionedMap.get(self, key: K) -> read V? {
  from self
  claim never panics
  claim terminates
  claim if result is some(value) { @has_entry(@version, key, value) }
  claim if @is_ordered() { identical(result, @value_in(@version, key)) }

  @value_at(@version, key)
}

// Returns the value that a key had when the snapshot was taken.
pub fn VersionedMap.get_at(self, snapshot: Snapshot, key: K) -> read V? fails Refusal {
  from self
  claim never panics
  claim terminates
  claim succeeds == @is_live(snapshot)
  claim if @is_released(snapshot) { fails :released }
  claim if succeeds and result is some(value) { @has_entry(snapshot.version, key, value) }
  claim if succeeds and @is_ordered() { identical(result, @value_in(snapshot.version, key)) }

  @pins.check(snapshot)
  @value_at(snapshot.version, key)
}

// Pins the present version. Release the snapshot when you've finished with it, or the map will keep
// that version's values for good.
pub fn VersionedMap.snapshot(edit self) -> Snapshot {
  claim result.version == @version and @is_live(result)
  claim not (old self).is_live(result) and not (old self).is_released(result)
  claim @pins.keeps_snapshots(old @pins, result)
  claim identical(@revisions, old @revisions) and @version == old @version

  @pins.add(@version)
}

// Unpins a snapshot's version, and leaves the old values that it held for pruning. From then on,
// the snapshot and its cursors are refused. It takes time in proportion to those values.
pub fn VersionedMap.release(edit self, snapshot: Snapshot) fails Refusal {
  claim never panics
  claim terminates
  claim succeeds == (old self).is_live(snapshot)
  claim if succeeds { @is_released(snapshot) } else { identical(self, old self) }
  claim @pins.keeps_snapshots(old @pins, snapshot)
  claim identical(@revisions, old @revisions) and @version == old @version

  @pins.release(snapshot)
}

// The number of snapshots that haven't been released.
pub fn VersionedMap.snapshot_count(self) -> Size { @pins.count() }

// The number of values in memory, including the old ones.
pub fn VersionedMap.stored_count(self) -> Size {
  claim result == @revisions.ids().count(id => @revisions.has(id))

  @revisions.size
}

// Makes a batch's changes, in order, as one new version, and returns that version. A batch that
// might not fit, or that has a key with no place in the order, is refused before anything is
// changed. Each batch also does a little pruning.
pub fn VersionedMap.apply(edit self, take batch: List<Change<K, V>>) -> ignorable Version
    fails Full | UnorderedKey {
  spec put_count = (old batch).count(change => change is :put(_, _))
  spec fits = (old self).stored_count() + put_count <= old @capacity
  spec has_unordered_key = any change in old batch { (old self).has_no_place(change) }

  claim never panics except [out_of_versions, nodes.out_of_upper_links]
  claim before out_of_versions() { old @version == (1 << 63) - 2 }
  claim terminates
  claim (fails Full) == not fits
  claim (fails UnorderedKey) == (fits and has_unordered_key)
  claim if @is_ordered() { succeeds == fits }
  claim if succeeds { result == @version == old @version + 1 } else { identical(self, old self) }

  // Whatever the comparison, a key that's equal to every key can't harm a map of two or more.
  claim if old @size >= 2
      and any change in old batch { (old self).equals_every_key(change.key()) } {
    fails
  }

  // The new version has all of the batch's changes, and no others.
  claim if succeeds and @is_ordered() {
    every key: K {
      identical(@entry_in(@version, key), (old self).entry_after(old batch, key))
    }
  }

  // A listing sees each put, even of an equal value, and no key that's left alone.
  claim if succeeds and @is_ordered() {
    every key: K {
      @put_version(@version, key) == (old self).put_version_after(old batch, key)
    }
  }

  // No earlier snapshot sees any part of the batch.
  claim @keeps_pinned_versions(old self)

  if batch.count(change => change is :put(_, _)) > @capacity - @stored_count() { fail Full {} }
  if batch.any(change => @detect_no_place(change)) { fail UnorderedKey {} }

  @start_version()

  // This comes before the changes, so that they can reuse the nodes.
  @prune_for_writes(batch.size)
  for done, change in take batch {
    // The changes only affect the new version, which no snapshot can have pinned yet.
    invariant @keeps_pinned_versions(old self) and @is_present_unpinned()
    invariant @revisions.size + (old batch)[done..].count(each => each is :put(_, _)) <= @capacity
    invariant if @is_ordered() {
      every key: K {
        identical(@entry_in(@version, key), (old self).entry_after((old batch)[..done], key))
      }
    }

    invariant if @is_ordered() {
      every key: K {
        @put_version(@version, key) == (old self).put_version_after((old batch)[..done], key)
      }
    }

    match take change {
      :put(key, value) => @put(key, value)
      :delete(key) => @delete(key)
    }
  }

  @version
}

// Frees the old values that released snapshots held, unless another snapshot sees them. It looks at
// no more than `limit` of them, and returns the number that are still waiting.
pub fn VersionedMap.prune(edit self, limit: Int = Int.max_value()) -> ignorable Size {
  require limit >= 0
  claim never panics
  claim terminates
  claim @keeps_pinned_versions(old self)
  claim @version == old @version and @size == old @size and @keeps_version(old self, @version)
  claim result == @pins.backlog_size() == max((old @pins).backlog_size() - limit, 0)

  // Once it has caught up, the map keeps nothing that neither the present nor a snapshot can see.
  claim if result == 0 {
    every id: NodeId {
      if @revisions.has(id) and not @sees(@version, id) {
        @pins.holder(id) is some(snapshot) and @is_live(snapshot) and @sees(snapshot.version, id)
      }
    }
  }

  for done in 0..limit {
    invariant @pins.backlog_size() == (old @pins).backlog_size() - done
    invariant are_tracked(@revisions, @pins, @version) and are_dated(@revisions)
    invariant if @order.is_total() { are_sorted(@revisions, @order) }

    id = @pins.next_in_backlog() else break
    if not @pins.hold(id, @revisions.item(id).lifetime) { @revisions.remove(id) }
  }

  @pins.backlog_size()
}

fn VersionedMap.value_at(self, version: Version, key: K) -> read V? {
  from self
  claim if result is some(value) { @has_entry(version, key, value) }
  claim if @is_ordered() { identical(result, @value_in(version, key)) }

  @value_of(@node_at(version, key))
}

fn VersionedMap.value_of(self, id: NodeId?) -> read V? { @revisions.item(try id).value }

// Finds the revision of a key that a version sees.
fn VersionedMap.node_at(self, version: Version, key: K) -> NodeId? {
  claim if result is some(id) { @gives(version, key, id) }
  claim if @is_ordered() { result == @node_in(version, key) }

  @revision_after(@find_gap(version, key), version, key)
}

// Finds the gap just before the only revision of a key that this version might see, which is the
// newest one that isn't from a later version.
fn VersionedMap.find_gap(self, version: Version, key: K) -> Gap {
  claim @revisions.is_gap(result)
  claim if @is_ordered() { @is_gap_for(result, version, key) }

  @revisions.find_gap(revision => {
    order = @order.compare(revision.key, key)
    order < 0 or (order == 0 and revision.lifetime.first > version)
  })
}

// Returns the revision that follows a gap, if it's this key's and the version sees it.
fn VersionedMap.revision_after(self, gap: Gap, version: Version, key: K) -> NodeId? {
  proved require @revisions.is_gap(gap)
  claim if result is some(id) { @gives(version, key, id) and id == @revisions.following(gap) }
  claim if @is_ordered() and @is_gap_for(gap, version, key) { result == @node_in(version, key) }

  id = try @revisions.after_gap(gap)
  revision = @revisions.item(id)
  if revision.lifetime.has(version) and @order.compare(revision.key, key) == 0 { id } else { none }
}
