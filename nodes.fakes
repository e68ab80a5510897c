// Lets the skip list's tests see how the storage is used.

pub fn slot_count<T: Owned>(nodes: Nodes<T>) -> Size { nodes.slots.size }

pub fn stamp_count<T: Owned>(nodes: Nodes<T>) -> Size {
  nodes.lower_stamps.size * (inline_levels - 1) + nodes.upper_stamps.size
}

// The nodes that are neither the head nor waiting to be reused.
pub fn used_count(nodes: Nodes<Int>) -> Int { nodes.slots.size - 1 - nodes.vacant.size }

pub fn inline_level_count() -> Int { inline_levels }
