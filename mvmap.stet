// An ordered map that remembers its past. Each batch of puts and deletes makes one new version.

pub module

import ./skip_list { NodeId, SkipList }

// A new map is at version 0, and each batch adds one.
pub type Version = Int where it >= 0

pub type Change<K: Owned, V: Owned> = put(K, V) | delete(K)

// A map has room for 2^32 - 1 values.
pub data Full {}

Full is Shown {
  fn text(self) -> Text { "the map has no room for this batch" }
}

// One value that a key has had.
type Revision<K: Owned, V: Owned> { key: K, value: V }

pub type VersionedMap<K: Owned, V: Owned> {
  compare: fn(K, K) -> Int,
  // These are sorted by key.
  revisions: SkipList<Revision<K, V>>,
  // The present version.
  pub readonly version: Version,
  // The number of keys in the present version.
  pub readonly size: Size,
}

// Compares keys by their type's own `<`.
pub fn natural_order<K: Ordered>(a: K, b: K) -> Int {
  if a < b { -1 } else if a == b { 0 } else { 1 }
}

// Makes an empty map. `compare(a, b)` is negative if a comes first, positive if b does, and 0 if
// they're the same key, and it has to be a total order. The seed only affects speed, but keep it
// from anyone who might choose keys to slow the map down.
pub fn VersionedMap.new(take compare: fn(K, K) -> Int, seed: i128) -> VersionedMap<K, V> {
  VersionedMap { compare, revisions: SkipList.new(seed), version: 0, size: 0 }
}

// Returns a key's value in the present version.
pub fn VersionedMap.get(self, key: K) -> read V? {
  from self

  gap = @revisions.find_gap(revision => @compare(revision.key, key) < 0)
  @revisions.item(try @revision_after(gap, key)).value
}

// Makes a batch's changes, in order, as one new version, and returns that version. A batch that
// might not fit is refused before anything is changed.
pub fn VersionedMap.apply(edit self, take batch: List<Change<K, V>>) -> ignorable Version
    fails Full {
  if batch.count(change => change is :put(_, _)) > @revisions.room() { fail Full {} }

  @version += 1
  for change in take batch {
    match take change {
      :put(key, value) => @put(key, value)
      :delete(key) => @delete(key)
    }
  }

  @version
}

fn VersionedMap.put(edit self, take key: K, take value: V) {
  gap = @revisions.find_gap(revision => @compare(revision.key, key) < 0)
  present = @revision_after(gap, key)
  revision = Revision { key, value }
  if present is some(id) {
    @revisions.replace(id, revision)
  } else {
    _ = @revisions.insert(gap, revision)
    @size += 1
  }
}

fn VersionedMap.delete(edit self, key: K) {
  gap = @revisions.find_gap(revision => @compare(revision.key, key) < 0)
  id = @revision_after(gap, key) else return
  @revisions.remove(id)
  @size -= 1
}

// Returns the revision that follows a gap, if it's this key's.
fn VersionedMap.revision_after(self, gap: skip_list.Gap, key: K) -> NodeId? {
  id = try @revisions.after_gap(gap)
  if @compare(@revisions.item(id).key, key) == 0 { id } else { none }
}
