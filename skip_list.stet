// A skip list whose nodes live in one list and are linked by index. It doesn't know how its items
// are ordered: each search is given a test that says which items come before the one it wants.

import random

// A NodeId has 32 bits, and the head takes one of its values.
pub const max_items = (1 << 32) - 1

// Each level links a quarter of the nodes below it, so 16 levels are enough for that many.
const max_height = 16

// A node holds its lowest links itself, so that a search finds them in the same place as the item.
// Only one node in 64 has more.
const inline_levels = 3

pub type NodeId = index of SkipList.nodes
type Level = Int where 0 <= it < max_height
type Height = u8 where 1 <= it <= max_height

// This node has no item. Every level is a ring that starts and ends with it.
const head = NodeId(0)

type Node<T: Owned> {
  // This is none while the node is vacant.
  item: T?,
  // A node keeps its height and its upper links when it's reused. The heights stay random, since
  // they play no part in choosing which node that is.
  height: Height,
  links: [NodeId; inline_levels] = [head; inline_levels],
  // Where the rest of this node's links start in upper_links.
  upper_start: u32 = 0,
  // The node before this one on its top level, which lets it be removed without a search.
  back: NodeId = head,
}

pub type SkipList<T: Owned> {
  nodes: List<Node<T>>,
  upper_links: List<NodeId>,
  vacant: List<NodeId>,
  // The height of the tallest node that has been linked, which is where a search starts.
  height: Height,
  heights: random.Rng,
  pub readonly size: Size,
}
  // So a new item never takes the place of one that's in use.
  claim every id in @vacant { Int(id) < @nodes.size and @nodes[id].item is none }
  claim every j in 0..@vacant.size {
    every i in 0..j { @vacant[i] != @vacant[j] }
  }

// The item that has this id, if any does.
pub spec fn SkipList.stored(self, id: NodeId) -> T? {
  if Int(id) < @nodes.size { @nodes[id].item } else { none }
}

// Whether every item, other than the one with this id, is as it was.
pub spec fn SkipList.changed_only(self, before: SkipList<T>, id: NodeId) -> Bool {
  every other: NodeId {
    other == id or identical(@stored(other), before.stored(other))
  }
}

// A position between two items, as the last node before it on each level. It's only good until the
// list's next insertion or removal.
pub type Gap { before: [NodeId; max_height] }

pub fn SkipList.new(seed: i128) -> SkipList<T> {
  claim every id: NodeId { result.stored(id) is none }

  SkipList {
    nodes: [Node { item: none, height: max_height }],
    upper_links: List.filled(max_height - inline_levels, head),
    vacant: [],
    height: 1,
    heights: random.new(seed),
    size: 0,
  }
}

// An item may be changed in place, as long as it still belongs in the same position.
pub fn SkipList.item(self, id: NodeId) -> edit T {
  @nodes[id].item else panic("the node is in the list")
}

// Returns the node that follows this one, or none if it's the last.
pub fn SkipList.after(self, id: NodeId) -> NodeId? {
  next = @link(id, 0)
  if next == head { none } else { next }
}

// Returns the node that follows a gap, or none if the gap is at the end.
pub fn SkipList.after_gap(self, gap: Gap) -> NodeId? { @after(gap.before[0]) }

// Finds the gap that follows the items which pass the test. They must all come before the others.
pub fn SkipList.find_gap(self, is_before: fn(T) -> Bool) -> Gap {
  var before = [head; max_height], at = head

  // The nearest node that's known to follow the gap, which needn't be tested again on lower levels.
  var limit = head
  for level in reverse 0..Int(@height) {
    var next = @link(at, level)
    while next != limit and is_before(@item(next)) {
      at = next
      next = @link(at, level)
    }

    limit = next
    before[level] = at
  }

  Gap { before }
}

// Adds an item. Its id stays the same until it's removed, and may then be given to another.
pub fn SkipList.insert(edit self, gap: Gap, take item: T) -> NodeId {
  claim (old self).stored(result) is none and identical(@stored(result), some(old item))
  claim @changed_only(old self, result)

  id = @vacant.pop() else @add_node()
  @nodes[id].item = item
  @size += 1

  height = @nodes[id].height
  @height = max(@height, height)
  for level in 0..Int(height) {
    previous = gap.before[level]
    @join(id, @link(previous, level), level)
    @join(previous, id, level)
  }

  id
}

// Drops an item, in expected constant time.
pub fn SkipList.remove(edit self, id: NodeId) {
  require @nodes[id].item is not none
  claim @stored(id) is none and @changed_only(old self, id)

  var previous = @nodes[id].back
  for level in reverse 0..Int(@nodes[id].height) {
    while @link(previous, level) != id { previous = @link(previous, level) }
    @join(previous, @link(id, level), level)
  }

  @nodes[id].item = none
  @vacant.push(id)
  @size -= 1
}

fn SkipList.add_node(edit self) -> NodeId {
  height = height_from(@heights.next())
  @nodes.push(Node { item: none, height, upper_start: u32(@upper_links.size) })
  if height > inline_levels { @upper_links.grow_by(Int(height) - inline_levels, head) }
  NodeId(@nodes.size - 1)
}

// Each pair of zeros at the low end of the bits adds a level.
fn height_from(random_bits: u64) -> Height {
  u8(min(1 + Int(random_bits.trailing_zeros()) / 2, max_height))
}

fn SkipList.link(self, id: NodeId, level: Level) -> NodeId {
  node = @nodes[id]
  if level < inline_levels { return node.links[level] }
  @upper_links[Int(node.upper_start) + level - inline_levels]
}

// Makes one node follow another on a level.
fn SkipList.join(edit self, id: NodeId, next: NodeId, level: Level) {
  if @nodes[next].height == level + 1 { @nodes[next].back = id }
  if level < inline_levels {
    @nodes[id].links[level] = next
  } else {
    @upper_links[Int(@nodes[id].upper_start) + level - inline_levels] = next
  }
}
