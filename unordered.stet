// Finds the keys that have no place in the order, such as a NaN, before a write can act on them.

part of mvmap

fn VersionedMap.is_unordered(self, change: Change<K, V>) -> Bool {
  claim result == @has_no_place(change)
  claim if @is_ordered() { not result }

  match change {
    :put(key, _) => @order.compare(key, key) != 0 or @is_wildcard(key)
    :delete(key) => @is_wildcard(key)
  }
}

// Whether a key seems to be equal to every key, in a map of two or more. Under a total order, such
// a map has different keys at its two ends, so this takes no more than two comparisons.
fn VersionedMap.is_wildcard(self, key: K) -> Bool {
  claim never panics
  claim result == @matches_too_much(key)
  claim if @is_ordered() { not result } by { no_key_equals_two_keys(self, key) }

  if @size < 2 { return false }
  prove @revisions.has(@present.keys()[0])
  first = @revisions.item(@revisions.first() else panic("the map has keys"))
  last = @revisions.item(@revisions.last() else panic("the map has keys"))
  if @order.compare(first.key, key) != 0 or @order.compare(last.key, key) != 0 { return false }
  if @order.compare(first.key, last.key) != 0 { return true }

  // One end is a wildcard that got in while the map was smaller. This may be the other end's key.
  @revisions.all(revision => @order.compare(revision.key, key) == 0)
}

// The claims above are written in terms of these definitions, which are never compiled.

pub spec fn VersionedMap.has_no_place(self, change: Change<K, V>) -> Bool {
  match change {
    :put(key, _) => @compare(key, key) != 0 or @matches_too_much(key)
    :delete(key) => @matches_too_much(key)
  }
}

// Whether a map of two or more keys has this one equal to all that it stores, or to the first and
// the last though those differ.
spec fn VersionedMap.matches_too_much(self, key: K) -> Bool {
  @size >= 2 and (@equals_every_key(key) or @equals_unequal_ends(key))
}

spec fn VersionedMap.equals_unequal_ends(self, key: K) -> Bool {
  @revisions.first() is some(first)
    and @revisions.last() is some(last)
    and @compare(@key_at(first), key) == 0
    and @compare(@key_at(last), key) == 0
    and @compare(@key_at(first), @key_at(last)) != 0
}
