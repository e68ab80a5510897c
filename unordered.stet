// Finds the keys that have no place in the order, such as a NaN, before a write can act on them.
// A key has none if it isn't equal to itself, or if it's a wildcard, which is equal to every key.
//
// Each function here follows its definition, which is never compiled.

part of mvmap

// Whether a change's key has no place in the order. A key that isn't equal to itself matches
// nothing, so deleting it does no harm.
pub spec fn VersionedMap.has_no_place(self, change: Change<K, V>) -> Bool {
  match change {
    :put(key, _) => @compare(key, key) != 0 or @is_wildcard(key)
    :delete(key) => @is_wildcard(key)
  }
}

fn VersionedMap.detect_no_place(self, change: Change<K, V>) -> Bool {
  claim result == @has_no_place(change)
  claim if @is_ordered() { not result }

  match change {
    :put(key, _) => @order.compare(key, key) != 0 or @detect_wildcard(key)
    :delete(key) => @detect_wildcard(key)
  }
}

// Whether a map of two or more keys has this one equal to all that it stores, or to the first and
// the last though those differ.
spec fn VersionedMap.is_wildcard(self, key: K) -> Bool {
  if @size < 2 { return false }
  @equals_every_key(key)
    or (@revisions.first() is some(first)
      and @revisions.last() is some(last)
      and @compare(@key_at(first), key) == 0
      and @compare(@key_at(last), key) == 0
      and @compare(@key_at(first), @key_at(last)) != 0)
}

// Under a total order, a map of two or more keys has different ones at its two ends, so this takes
// no more than two comparisons.
fn VersionedMap.detect_wildcard(self, key: K) -> Bool {
  claim never panics
  claim result == @is_wildcard(key)
  claim if @is_ordered() { not result } by { no_key_equals_two_keys(self, key) }

  if @size < 2 { return false }
  prove @revisions.has(@present.keys()[0])
  first = @revisions.item(@revisions.first() else panic("the map has keys"))
  last = @revisions.item(@revisions.last() else panic("the map has keys"))
  if @order.compare(first.key, key) != 0 or @order.compare(last.key, key) != 0 { return false }
  if @order.compare(first.key, last.key) != 0 { return true }

  // One end is a wildcard that got in while the map was smaller. This may be the other end's key.
  @revisions.all(revision => @order.compare(revision.key, key) == 0)
}

// Whether the comparison calls a key equal to all that the map stores, including the old ones. This
// is the harm that `apply` and `edit_value` claim to stop, however they go about finding it.
pub spec fn VersionedMap.equals_every_key(self, key: K) -> Bool {
  every id: NodeId {
    if @revisions.stored(id) is some(revision) { @order.of(revision.key, key) == 0 }
  }
}

// `equals_every_key`, of a change's one key. It's only kept because a caller's claims may name it.
pub spec fn VersionedMap.names_every_key(self, change: Change<K, V>) -> Bool {
  @equals_every_key(change.key())
}
