// Lets the map's tests see how much storage the skip list has.

// The numbers of nodes and of stamps, including those that are waiting to be reused.
pub fn storage_sizes<T: Owned>(list: SkipList<T>) -> (Size, Size) {
  (nodes.slot_count(list.nodes), nodes.stamp_count(list.nodes))
}
