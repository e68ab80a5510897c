// The skip list's storage: nodes that live in one list, each with an item and a link on each of its
// levels. A link above the lowest level has a stamp too. What the links and stamps mean is up to
// the skip list.

import random

// A NodeId has 32 bits, and the head takes one of its values.
pub const max_items = (1 << 32) - 1

// Each level links a quarter of the nodes below it, so 16 levels are enough for that many.
pub const max_height = 16

// A node holds its lowest links itself, so that a search finds them in the same place as the item.
// Only one node in 64 has more.
const inline_levels = 3

pub type NodeId = index of Nodes.slots
pub type Level = Int where 0 <= it < max_height
pub type Height = u8 where 1 <= it <= max_height

// This node has no item, and reaches every level.
pub const head = NodeId(0)

type Node<T: Owned> {
  // This is none while the node is vacant.
  item: T?,
  // A node keeps its height and its upper links when it's reused. The heights stay random, since
  // they play no part in choosing which node that is.
  height: Height,
  links: [NodeId; inline_levels] = [head; inline_levels],
  // Where the rest of this node's links start in upper_links.
  upper_start: u32 = 0,
  // The node before this one on its top level, which lets it be removed without a search.
  back: NodeId = head,
}

pub type Nodes<T: Owned> {
  slots: List<Node<T>>,
  upper_links: List<NodeId>,
  // These go with slots and upper_links. They're kept apart so that a search needn't load them.
  lower_stamps: List<[Int; inline_levels - 1]>,
  upper_stamps: List<Int>,
  vacant: List<NodeId>,
  heights: random.Rng,
}
  claim @slots.size > 0 and @slots[head].item is none and @slots[head].height == max_height
  // So a new item never takes the place of one that's in use.
  claim every id in @vacant { 0 < Int(id) < @slots.size and @slots[id].item is none }
  claim every j in 0..@vacant.size {
    every i in 0..j { @vacant[i] != @vacant[j] }
  }
  claim @lower_stamps.size == @slots.size and @upper_stamps.size == @upper_links.size
  // No two nodes share an upper link.
  claim every node in @slots { node.upper_end() <= @upper_links.size }
  claim every j in 0..@slots.size {
    every i in 0..j { @slots[i].upper_end() <= @slots[j].upper_start }
  }

pub fn Nodes.new(seed: i128) -> Nodes<T> {
  claim every id: NodeId { result.stored(id) is none }
  claim every level in 0..max_height { result.next(head, level) == head }
  claim result.used_count() == 0

  Nodes {
    slots: [Node { item: none, height: max_height }],
    upper_links: List.filled(max_height - inline_levels, head),
    lower_stamps: [[0; inline_levels - 1]],
    upper_stamps: List.filled(max_height - inline_levels, 0),
    vacant: [],
    heights: random.new(seed),
  }
}

pub fn Nodes.item(self, id: NodeId) -> edit T {
  @slots[id].item else panic("the node is in the list")
}

pub fn Nodes.height(self, id: NodeId) -> Height { @slots[id].height }

pub fn Nodes.back(self, id: NodeId) -> NodeId { @slots[id].back }

// Every node has this link, so it can be read from any id that a cursor brings.
pub fn Nodes.lowest_link(self, id: NodeId) -> NodeId {
  claim result == @next(id, 0)

  @slots[id].links[0]
}

internal fn Nodes.link(self, id: NodeId, level: Level) -> NodeId {
  proved require level < @levels(id)
  claim never panics
  claim result == @next(id, level)

  node = @slots[id]
  if level < inline_levels { return node.links[level] }
  @upper_links[Int(node.upper_start) + level - inline_levels]
}

// Makes one node follow another on a level.
internal fn Nodes.join(edit self, id: NodeId, next: NodeId, level: Level) {
  proved require level < @levels(id) and level < @levels(next)
  claim never panics
  claim @has_same_nodes(old self) and @has_same_stamps(old self)
  claim @next(id, level) == next and every other: NodeId {
    every at in 0..max_height {
      (other == id and at == level) or @next(other, at) == (old self).next(other, at)
    }
  }

  claim every other: NodeId {
    @previous(other)
      == if other == next and @levels(next) == level + 1 { id } else { (old self).previous(other) }
  }

  if @slots[next].height == level + 1 { @slots[next].back = id }
  if level < inline_levels {
    @slots[id].links[level] = next
  } else {
    @upper_links[Int(@slots[id].upper_start) + level - inline_levels] = next
  }
}

internal fn Nodes.stamp(self, id: NodeId, level: Level) -> Int {
  proved require 0 < level < @levels(id)
  claim never panics
  claim result == @stamp_of(id, level)

  if level < inline_levels { return @lower_stamps[Int(id)][level - 1] }
  @upper_stamps[Int(@slots[id].upper_start) + level - inline_levels]
}

internal fn Nodes.set_stamp(edit self, id: NodeId, level: Level, stamp: Int) {
  proved require 0 < level < @levels(id)
  claim never panics
  claim @has_same_nodes(old self) and @has_same_links(old self)
  claim every other: NodeId {
    every at in 1..max_height {
      @stamp_of(other, at)
        == if other == id and at == level { stamp } else { (old self).stamp_of(other, at) }
    }
  }

  if level < inline_levels {
    @lower_stamps[Int(id)][level - 1] = stamp
  } else {
    @upper_stamps[Int(@slots[id].upper_start) + level - inline_levels] = stamp
  }
}

// Puts an item in a node that had none. That node's links and stamps are left for the caller to
// set.
internal fn Nodes.add(edit self, take item: T) -> NodeId {
  proved require @used_count() < max_items
  claim @used_count() == (old self).used_count() + 1
  claim result != head and (old self).stored(result) is none
  claim identical(@stored(result), some(old item))
  claim @keeps_other_nodes(old self, result)

  id = @vacant.pop() else @add_slot()
  @slots[id].item = item
  id
}

// Drops a node's item, so that the node can be reused.
pub fn Nodes.free(edit self, id: NodeId) {
  require @slots[id].item is not none
  claim @stored(id) is none and @keeps_other_nodes(old self, id)
  claim @used_count() == (old self).used_count() - 1

  @slots[id].item = none
  @vacant.push(id)
}

fn Nodes.add_slot(edit self) -> NodeId {
  claim before out_of_upper_links() { old @upper_links.size >= 1 << 32 }

  height = height_from(@heights.next())
  upper_start = u32.of(@upper_links.size) else out_of_upper_links()
  @slots.push(Node { item: none, height, upper_start })
  @lower_stamps.push([0; inline_levels - 1])
  if height > inline_levels {
    @upper_links.grow_by(Int(height) - inline_levels, head)
    @upper_stamps.grow_by(Int(height) - inline_levels, 0)
  }

  NodeId(@slots.size - 1)
}

// There's about one upper link for every 48 nodes, so random heights never get here.
fn out_of_upper_links() -> never { panic("the skip list has run out of upper links") }

// Each pair of zeros at the low end of the bits adds a level.
fn height_from(random_bits: u64) -> Height {
  u8(min(1 + Int(random_bits.trailing_zeros()) / 2, max_height))
}

// Claims describe the nodes by these definitions, which have a value for every id.

// The item that has this id, if any does.
pub spec fn Nodes.stored(self, id: NodeId) -> T? {
  if Int(id) < @slots.size { @slots[id].item } else { none }
}

// The number of nodes that are neither the head nor waiting to be reused.
pub spec fn Nodes.used_count(self) -> Int { @slots.size - 1 - @vacant.size }

// A node's height, or 0 if there's no such node.
pub spec fn Nodes.levels(self, id: NodeId) -> Int {
  if Int(id) < @slots.size { Int(@slots[id].height) } else { 0 }
}

// A node's link on a level that it reaches.
pub spec fn Nodes.next(self, id: NodeId, level: Int) -> NodeId {
  opaque
  if not 0 <= level < @levels(id) { return head }
  node = @slots[id]
  if level < inline_levels { return node.links[level] }
  @upper_links.get(Int(node.upper_start) + level - inline_levels) else head
}

// The stamp of a node's link, on a level that has one.
pub spec fn Nodes.stamp_of(self, id: NodeId, level: Int) -> Int {
  opaque
  if not 0 < level < @levels(id) { return 0 }
  lower = @lower_stamps.get(Int(id)) else return 0
  if level < inline_levels { return lower[level - 1] }
  @upper_stamps.get(Int(@slots[id].upper_start) + level - inline_levels) else 0
}

// A node's back link.
pub spec fn Nodes.previous(self, id: NodeId) -> NodeId {
  opaque
  if Int(id) < @slots.size { @slots[id].back } else { head }
}

// Whether every node has the item and the height that it had.
pub spec fn Nodes.has_same_nodes(self, before: Nodes<T>) -> Bool {
  @used_count() == before.used_count() and every id: NodeId {
    identical(@stored(id), before.stored(id)) and @levels(id) == before.levels(id)
  }
}

pub spec fn Nodes.has_same_links(self, before: Nodes<T>) -> Bool {
  every id: NodeId {
    @previous(id) == before.previous(id)
      and every level in 0..max_height { @next(id, level) == before.next(id, level) }
  }
}

pub spec fn Nodes.has_same_stamps(self, before: Nodes<T>) -> Bool {
  every id: NodeId {
    every level in 1..max_height { @stamp_of(id, level) == before.stamp_of(id, level) }
  }
}

// Whether every node, other than the one with this id, is as it was.
pub spec fn Nodes.keeps_other_nodes(self, before: Nodes<T>, id: NodeId) -> Bool {
  every other: NodeId {
    if other != id {
      identical(@stored(other), before.stored(other))
        and @levels(other) == before.levels(other)
        and @previous(other) == before.previous(other)
        and (every level in 0..max_height { @next(other, level) == before.next(other, level) })
        and every level in 1..max_height {
          @stamp_of(other, level) == before.stamp_of(other, level)
        }
    }
  }
}

spec fn Node.upper_end(self) -> Int { @upper_start + max(@height - inline_levels, 0) }
