// A skip list whose nodes live in one list and are linked by index. It doesn't know how its items
// are ordered: each search is given a test that says which items come before the one it wants.

import ./nodes { Height, NodeId, Nodes, head, max_height }

// Every level is a ring that starts and ends with the head.
pub type SkipList<T: Owned> {
  nodes: Nodes<T>,
  // The height of the tallest node that has been linked, which is where a search starts.
  height: Height,
  pub readonly size: Size,
}

// The item that has this id, if any does.
pub spec fn SkipList.stored(self, id: NodeId) -> T? { @nodes.stored(id) }

// Whether every item, other than the one with this id, is as it was.
pub spec fn SkipList.changed_only(self, before: SkipList<T>, id: NodeId) -> Bool {
  every other: NodeId {
    other == id or identical(@stored(other), before.stored(other))
  }
}

// A position between two items, as the last node before it on each level. It's only good until the
// list's next insertion or removal.
pub type Gap { before: [NodeId; max_height] }

pub fn SkipList.new(seed: i128) -> SkipList<T> {
  claim every id: NodeId { result.stored(id) is none }

  SkipList { nodes: Nodes.new(seed), height: 1, size: 0 }
}

// An item may be changed in place, as long as it still belongs in the same position.
pub fn SkipList.item(self, id: NodeId) -> edit T { @nodes.item(id) }

// Returns the node that follows this one, or none if it's the last.
pub fn SkipList.after(self, id: NodeId) -> NodeId? {
  next = @nodes.link(id, 0)
  if next == head { none } else { next }
}

// Returns the node that follows a gap, or none if the gap is at the end.
pub fn SkipList.after_gap(self, gap: Gap) -> NodeId? { @after(gap.before[0]) }

// Finds the gap that follows the items which pass the test. They must all come before the others.
pub fn SkipList.find_gap(self, is_before: fn(T) -> Bool) -> Gap {
  var before = [head; max_height], at = head

  // The nearest node that's known to follow the gap, which needn't be tested again on lower levels.
  var limit = head
  for level in reverse 0..Int(@height) {
    var next = @nodes.link(at, level)
    while next != limit and is_before(@item(next)) {
      at = next
      next = @nodes.link(at, level)
    }

    limit = next
    before[level] = at
  }

  Gap { before }
}

// Adds an item. Its id stays the same until it's removed, and may then be given to another.
pub fn SkipList.insert(edit self, gap: Gap, take item: T) -> NodeId {
  claim (old self).stored(result) is none and identical(@stored(result), some(old item))
  claim @changed_only(old self, result)

  id = @nodes.add(item)
  @size += 1

  height = @nodes.height(id)
  @height = max(@height, height)
  for level in 0..Int(height) {
    previous = gap.before[level]
    @nodes.join(id, @nodes.link(previous, level), level)
    @nodes.join(previous, id, level)
  }

  id
}

// Drops an item, in expected constant time.
pub fn SkipList.remove(edit self, id: NodeId) {
  claim @stored(id) is none and @changed_only(old self, id)

  var previous = @nodes.back(id)
  for level in reverse 0..Int(@nodes.height(id)) {
    while @nodes.link(previous, level) != id { previous = @nodes.link(previous, level) }
    @nodes.join(previous, @nodes.link(id, level), level)
  }

  @nodes.free(id)
  @size -= 1
}
