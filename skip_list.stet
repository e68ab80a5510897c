// A skip list whose nodes live in one list and are linked by index. It doesn't know how its items
// are ordered: each search is given a test that says which items come before the one it wants.
//
// It can also pass over the items that haven't changed since some time. Each link has a stamp, and
// no item between its two ends has changed later than that. A stamp may be later than it needs to
// be, but each change only raises a few on each level, and a removal only merges two into one.
//
// A function that has a `proved require` is `internal`, here and in the other modules. If it were
// `pub`, every program that imports the package would have to prove its claims again.

import ./nodes { Height, NodeId, Nodes, head, max_height }

pub type SkipList<T: Owned> {
  nodes: Nodes<T>,
  // The height of the tallest node that has been linked, which is where a search starts.
  height: Height,
  pub readonly size: Size,
  // The last node, which is the head if there are no items.
  tail: NodeId = head,
  // The head, and then the nodes that have items, in order. The claims tie the links to this.
  order: ProofOnly<List<NodeId>>,
  // When each item last changed. The claims tie the stamps to this.
  change_times: ProofOnly<SpecMap<NodeId, Int>> = proof_only(SpecMap<NodeId, Int>()),
}
  claim @size == @nodes.used_count()
  claim @order.size == @size + 1 and @order[0] == head and is_distinct(@order)
  claim every id: NodeId { (@rank(id) >= 0) == (id == head or @has(id)) }
  claim @tail == @order[@size]
  // Every level is a ring that goes from the head through all the nodes that reach it, in order.
  claim every id: NodeId {
    every level in 0..max_height {
      if @is_on(id, level) { @follows(id, @nodes.next(id, level), level) }
    }
  }
  claim every id: NodeId {
    if @has(id) {
      top = @nodes.levels(id) - 1
      top < @height
        and @is_on(@nodes.previous(id), top)
        and @nodes.next(@nodes.previous(id), top) == id
    }
  }
  // No link passes over an item that has changed later than its stamp says.
  claim every id: NodeId {
    every level in 1..max_height { @is_stamp_late_enough(id, level) }
  }

// A position between two items, as the last node before it on each level. It's only good until the
// list's next insertion or removal.
pub type Gap { before: [NodeId; max_height] }

pub fn SkipList.new(seed: i128) -> SkipList<T> {
  claim every id: NodeId { result.stored(id) is none }

  SkipList { nodes: Nodes.new(seed), height: 1, size: 0, order: proof_only([head]) }
}

// Lends an item, to read or to edit in place. An edited one has to still belong in the same
// position, and `skip_unchanged` may pass over it until it has been given a `touch`.
pub fn SkipList.item(self, id: NodeId) -> edit T { @nodes.item(id) }

pub fn SkipList.first(self) -> NodeId? {
  claim @is_first_after(0, result)

  @after(head)
}

pub fn SkipList.last(self) -> NodeId? {
  claim if result is some(id) { @has(id) }
  claim every other: NodeId {
    if @has(other) { result is some(id) and @rank(other) <= @rank(id) }
  }

  if @tail == head { none } else { @tail }
}

// Returns the node that follows this one, or none if it's the last.
pub fn SkipList.after(self, id: NodeId) -> NodeId? {
  claim if @rank(id) >= 0 { @is_first_after(@rank(id), result) }

  next = @nodes.lowest_link(id)
  if next == head { none } else { next }
}

// Whether every item passes a test.
pub fn SkipList.all(self, passes: fn(T) -> Bool) -> Bool {
  claim never panics
  claim result == every id: NodeId {
    if @stored(id) is some(item) { passes(item) }
  }

  var at = head
  loop {
    invariant at == head or @has(at)
    invariant every id: NodeId {
      if @rank(id) <= @rank(at) and @stored(id) is some(item) { passes(item) }
    }

    decreases @size - @rank(at)

    at = @after(at) else return true
    if not passes(@item(at)) { return false }
  }
}

// Like `after`, but it may pass over items that haven't changed after the time `since`. A walk of
// these steps takes expected logarithmic time to start, and for each change made since then.
pub fn SkipList.skip_unchanged(self, id: NodeId, since: Int) -> NodeId? {
  claim if @rank(id) >= 0 and result is some(next) { @has(next) and @rank(id) < @rank(next) }
  claim every other: NodeId {
    if 0 <= @rank(id) < @rank(other) and @changed_at(other) > since {
      result is some(next) and @rank(next) <= @rank(other)
    }
  }

  for level in reverse 1..Int(min(@nodes.height(id), @height)) {
    if @nodes.stamp(id, level) <= since {
      next = @nodes.link(id, level)
      return if next == head { none } else { next }
    }
  }

  @after(id)
}

// Records that the item which follows a gap has changed. The time can't be before an earlier one.
internal fn SkipList.touch(edit self, gap: Gap, now: Int) {
  proved require @is_gap(gap) and @has_no_change_after(now)
  claim never panics
  claim @has_same_shape(old self) and @nodes.has_same_nodes(old @nodes)
  claim @has_new_time(old self, (old self).following(gap), now)

  spec was = self
  stamp_links(edit @nodes, gap.before, @height, now)
  @change_times = proof_only(@change_times.with_entry(was.following(gap), now))

  // Only the gap's links can pass over that item.
  prove every id: NodeId {
    every level in 1..max_height { @is_stamp_late_enough(id, level) }
  } by {
    prove was.is_stamp_late_enough(id, level)
    prove was.is_last_up_to(was.place(gap), gap.before[level], level)
    prove if was.passes_over(id, level, was.following(gap)) { id == gap.before[level] }
  }
}

// Stamps one node's link on each level, up to a height.
fn stamp_links<T: Owned>(
  edit storage: Nodes<T>,
  ids: [NodeId; max_height],
  height: Height,
  now: Int,
) {
  proved require every level in 1..Int(height) { level < storage.levels(ids[level]) }
  claim never panics
  claim is_stamped(storage, old storage, ids, height, now)

  for level in 1..Int(height) { storage.set_stamp(ids[level], level, now) }
}

// Returns the node that follows a gap, or none if the gap is at the end.
internal fn SkipList.after_gap(self, gap: Gap) -> NodeId? {
  proved require @is_gap(gap)
  claim never panics
  claim @is_first_after(@place(gap), result)

  @after(gap.before[0])
}

// Finds the gap that follows the items which pass the test. They must all come before the others.
pub fn SkipList.find_gap(self, is_before: fn(T) -> Bool) -> Gap {
  claim @is_gap(result)
  claim if @stored(result.previous()) is some(item) { is_before(item) }
  claim if @stored(@following(result)) is some(item) { not is_before(item) }

  var before = [head; max_height], at = head

  // The nearest node that's known to follow the gap, which needn't be tested again on lower levels.
  var limit = head
  for level in reverse 0..Int(@height) {
    invariant @is_on(at, max(level - 1, 0)) and @is_on(limit, max(level - 1, 0))
    invariant if @stored(at) is some(item) { is_before(item) }
    invariant if @stored(limit) is some(item) { @rank(at) < @rank(limit) and not is_before(item) }
    invariant every above in level..max_height { @is_last_up_to(@rank(at), before[above], above) }
    invariant level == @height or (before[level] == at and @nodes.next(at, level) == limit)

    var next = @nodes.link(at, level)
    while next != limit and is_before(@item(next)) {
      invariant @is_on(at, level) and next == @nodes.next(at, level)
      invariant if @stored(at) is some(item) { is_before(item) }
      invariant limit == head or @rank(at) < @rank(limit)
      invariant every above in level + 1..max_height {
        @is_last_up_to(@rank(at), before[above], above)
      }

      decreases @size - @rank(at)

      // This step stays within the gaps that were found on the levels above.
      prove @follows(at, next, level) and @rank(at) < @rank(next)
      prove level + 1 == @height or (@follows(before[level + 1], limit, level + 1))
      prove limit == head or @rank(next) < @rank(limit)
      at = next
      next = @nodes.link(at, level)
    }

    limit = next
    before[level] = at
  }

  Gap { before }
}

// Adds an item, which counts as a change at the time `now`. Its id stays the same until it's
// removed, and may then be given to another.
internal fn SkipList.insert(edit self, gap: Gap, take item: T, now: Int) -> NodeId {
  proved require @is_gap(gap) and @size < nodes.max_items and @has_no_change_after(now)
  claim @size == old @size + 1
  claim (old self).stored(result) is none and identical(@stored(result), some(old item))
  claim @keeps_other_items(old self, result) and @has_new_time(old self, result, now)
  claim @rank(result) == (old self).place(gap) + 1
  claim every id: NodeId {
    rank = (old self).rank(id)
    id == result or @rank(id) == if rank > (old self).place(gap) { rank + 1 } else { rank }
  }

  spec was = self
  spec place = @place(gap)
  id = @nodes.add(item)
  @size += 1
  if gap.before[0] == @tail { @tail = id }

  height = @nodes.height(id)
  @height = max(@height, height)
  stamp_links(edit @nodes, gap.before, @height, now)
  stamp_links(edit @nodes, [id; max_height], height, now)
  @change_times = proof_only(@change_times.with_entry(id, now))

  spec added = @nodes
  prove every other: NodeId {
    every level in 0..max_height {
      if other != id { added.next(other, level) == was.nodes.next(other, level) }
    }
  }

  for level in 0..Int(height) {
    invariant @nodes.has_same_nodes(added) and @nodes.has_same_stamps(added)
    invariant is_spliced_in(@nodes, added, id, gap, level)

    previous = gap.before[level]

    // The nodes on both sides of the gap reach this level.
    prove was.is_on(previous, level) and was.follows(previous, @nodes.next(previous, level), level)
    @nodes.join(id, @nodes.link(previous, level), level)
    @nodes.join(previous, id, level)
  }

  proof positions_after_insertion(@order, place + 1, id)
  @order = proof_only(@order[..place + 1] + [id] + @order[place + 1..])

  // On each of its levels, the new node has taken over the link of the node before the gap.
  prove every level in 0..Int(height) {
    @follows(gap.before[level], id, level) and @follows(id, @nodes.next(id, level), level)
  } by {
    prove was.is_last_up_to(place, gap.before[level], level)
    prove was.follows(gap.before[level], was.nodes.next(gap.before[level], level), level)
    prove @nodes.next(id, level) == was.nodes.next(gap.before[level], level)
  }

  // No other link passes over it.
  prove every other: NodeId {
    every level in 0..max_height {
      if was.is_on(other, level) and (level >= height or other != gap.before[level]) {
        @follows(other, @nodes.next(other, level), level)
      }
    }
  } by {
    prove was.follows(other, was.nodes.next(other, level), level)
    next = was.nodes.next(other, level)
    prove @nodes.next(other, level) == next and was.is_on(next, level) and @is_on(next, level)

    // A link on one of its levels that starts before the gap also ends before it.
    prove if level < height and was.rank(other) <= place {
      next != head and was.rank(next) <= place
    }

    prove every third: NodeId {
      if @is_on(third, level) and third != id { was.is_on(third, level) }
    }
  }

  // The links that weren't stamped pass over just the items that they did before.
  prove every other: NodeId {
    every level in 1..max_height { @is_stamp_late_enough(other, level) }
  } by {
    // Each stamp was late enough before. Without this step, the proof needs a much longer search.
    prove was.is_stamp_late_enough(other, level)
    if level < @height and @is_on(other, level) {
      if other == id or other == gap.before[level] {
        prove @nodes.stamp_of(other, level) == now
        prove every third: NodeId {
          if @rank(third) > 0 { @changed_at(third) <= now }
        }
      } else {
        prove was.is_on(other, level) and was.is_last_up_to(place, gap.before[level], level)
        prove level < was.height
        prove was.follows(other, was.nodes.next(other, level), level)
        prove @nodes.stamp_of(other, level) == was.nodes.stamp_of(other, level)
        prove every third: NodeId {
          if @passes_over(other, level, third) {
            was.passes_over(other, level, third) and @changed_at(third) == was.changed_at(third)
          }
        }
      }
    }
  }

  id
}

// Drops an item, in expected constant time.
internal fn SkipList.remove(edit self, id: NodeId) {
  proved require @has(id)
  claim never panics
  claim terminates
  claim @stored(id) is none and @keeps_other_items(old self, id)
  claim every other: NodeId {
    rank = (old self).rank(other)
    other == id or @rank(other) == if rank > (old self).rank(id) { rank - 1 } else { rank }
  }

  spec was = self
  var previous = @nodes.back(id)
  for level in reverse 0..Int(@nodes.height(id)) {
    invariant @nodes.has_same_nodes(was.nodes)
    invariant was.is_on(previous, max(level - 1, 0)) and was.rank(previous) < was.rank(id)
    invariant level > 0 or was.follows(previous, id, 0)
    invariant is_spliced_out(@nodes, was, id, level)
    invariant are_stamps_merged(@nodes, was, id, level)

    while @nodes.link(previous, level) != id {
      invariant was.is_on(previous, level) and was.rank(previous) < was.rank(id)
      decreases was.rank(id) - was.rank(previous)

      prove was.follows(previous, @nodes.next(previous, level), level)
      previous = @nodes.link(previous, level)
    }

    // Only one node links to it on this level.
    prove was.nodes.next(previous, level) == id and was.follows(previous, id, level)
    prove every other: NodeId {
      if was.is_on(other, level) and was.nodes.next(other, level) == id { other == previous }
    }

    // The nodes on both sides of it reach this level.
    prove was.follows(id, @nodes.next(id, level), level)
    @nodes.join(previous, @nodes.link(id, level), level)
    if level > 0 {
      @nodes.set_stamp(previous, level, max(@nodes.stamp(previous, level), @nodes.stamp(id, level)))
    }
  }

  @nodes.free(id)
  @size -= 1
  proof positions_after_removal(@order, was.rank(id))
  @order = proof_only(@order.without(was.rank(id)))

  // A link that led to the node now leads to the one that followed it.
  prove every other: NodeId {
    every level in 0..max_height {
      if @is_on(other, level) { @follows(other, @nodes.next(other, level), level) }
    }
  } by {
    prove was.follows(other, was.nodes.next(other, level), level)
    if was.nodes.next(other, level) == id {
      prove @nodes.next(other, level) == was.nodes.next(id, level)
      prove was.follows(id, @nodes.next(other, level), level)
    } else {
      prove @nodes.next(other, level) == was.nodes.next(other, level)
    }
  }

  // Such a link passes over just the items that it or the node's own link did.
  prove every other: NodeId {
    every level in 1..max_height { @is_stamp_late_enough(other, level) }
  } by {
    if level < @height and @is_on(other, level) {
      prove was.is_on(other, level) and was.is_stamp_late_enough(other, level)
      if was.nodes.next(other, level) == id {
        prove was.is_stamp_late_enough(id, level)

        // It now ends where the node's own link did.
        prove @nodes.next(other, level) == was.nodes.next(id, level)

        // So the later of the two stamps will do.
        prove every third: NodeId {
          if @passes_over(other, level, third) {
            was.passes_over(other, level, third) or was.passes_over(id, level, third)
          }
        }
      }
    }
  }

  // The lowest level came last, so this is the node's nearest neighbor.
  prove previous == was.order[was.rank(id) - 1]
  if id == @tail { @tail = previous }
}

// The claims above are written in terms of these definitions, which are never compiled.

// The item that has this id, if any does.
pub spec fn SkipList.stored(self, id: NodeId) -> T? { @nodes.stored(id) }

pub spec fn SkipList.has(self, id: NodeId) -> Bool { @stored(id) is not none }

// Whether every item, other than the one with this id, is as it was.
pub spec fn SkipList.keeps_other_items(self, before: SkipList<T>, id: NodeId) -> Bool {
  every other: NodeId {
    other == id or identical(@stored(other), before.stored(other))
  }
}

// Whether every node has the position and the height that it had, so that gaps are still good.
pub spec fn SkipList.has_same_shape(self, before: SkipList<T>) -> Bool {
  @order == before.order and every id: NodeId { @nodes.levels(id) == before.nodes.levels(id) }
}

pub spec fn SkipList.changed_at(self, id: NodeId) -> Int { @change_times.get(id) else 0 }

pub spec fn SkipList.has_no_change_after(self, now: Int) -> Bool {
  every id: NodeId {
    if @has(id) { @changed_at(id) <= now }
  }
}

// Whether one item last changed at this time, and the others have the times that they had.
pub spec fn SkipList.has_new_time(self, before: SkipList<T>, id: NodeId, now: Int) -> Bool {
  every other: NodeId {
    @changed_at(other) == if other == id { now } else { before.changed_at(other) }
  }
}

// An item's position, counting from 1. It's 0 for the head, and -1 for a node that isn't linked.
pub spec fn SkipList.rank(self, id: NodeId) -> Int { position(@order, id) }

// The head, and then the nodes that have items, in order.
pub spec fn SkipList.ids(self) -> [NodeId] { @order }

// The number of items before a gap.
pub spec fn SkipList.place(self, gap: Gap) -> Int { @rank(gap.previous()) }

// The nodes on either side of a gap. At the ends of the list, that's the head.
pub spec fn Gap.previous(self) -> NodeId { @before[0] }
pub spec fn SkipList.following(self, gap: Gap) -> NodeId { @nodes.next(gap.previous(), 0) }

pub spec fn SkipList.is_gap(self, gap: Gap) -> Bool {
  every level in 0..max_height { @is_last_up_to(@place(gap), gap.before[level], level) }
}

// Whether this is the first item that has a higher rank, or none if there's no such item.
pub spec fn SkipList.is_first_after(self, rank: Int, found: NodeId?) -> Bool {
  (if found is some(id) { @has(id) and rank < @rank(id) }) and every other: NodeId {
    if rank < @rank(other) { found is some(id) and @rank(id) <= @rank(other) }
  }
}

spec fn SkipList.is_on(self, id: NodeId, level: Int) -> Bool {
  @rank(id) >= 0 and level < @nodes.levels(id)
}

// Whether `next` is the first node on a level after `id`, or the head if there's none.
spec fn SkipList.follows(self, id: NodeId, next: NodeId, level: Int) -> Bool {
  opaque
  @is_on(next, level) and (next == head or @rank(id) < @rank(next)) and every other: NodeId {
    if @is_on(other, level) and @rank(id) < @rank(other) {
      next != head and @rank(next) <= @rank(other)
    }
  }
}

// Whether an item is between the two ends of a node's link.
spec fn SkipList.passes_over(self, id: NodeId, level: Int, other: NodeId) -> Bool {
  next = @nodes.next(id, level)
  @is_on(id, level) and @rank(id) < @rank(other) and (next == head or @rank(other) < @rank(next))
}

// The head's stamps aren't kept up on the levels that no other node has reached.
spec fn SkipList.is_stamp_late_enough(self, id: NodeId, level: Int) -> Bool {
  opaque
  level >= @height or every other: NodeId {
    if @passes_over(id, level, other) { @changed_at(other) <= @nodes.stamp_of(id, level) }
  }
}

// Whether these nodes' links have been stamped on the levels below `done`, and that's all.
spec fn is_stamped<T: Owned>(
  now: Nodes<T>,
  was: Nodes<T>,
  ids: [NodeId; max_height],
  done: Int,
  stamp: Int,
) -> Bool {
  now.has_same_nodes(was) and now.has_same_links(was) and every id: NodeId {
    every level in 1..max_height {
      now.stamp_of(id, level)
        == if level < done and id == ids[level] { stamp } else { was.stamp_of(id, level) }
    }
  }
}

// Whether each link that led to a node, on the levels from `done` up, now has the later of its own
// stamp and that node's, and no other stamp has changed.
spec fn are_stamps_merged<T: Owned>(
  now: Nodes<T>,
  was: SkipList<T>,
  id: NodeId,
  done: Int,
) -> Bool {
  every other: NodeId {
    every level in 1..max_height {
      if was.is_on(other, level) {
        own = was.nodes.stamp_of(other, level)
        now.stamp_of(other, level)
          == if level >= done and was.nodes.next(other, level) == id {
            max(own, was.nodes.stamp_of(id, level))
          } else {
            own
          }
      }
    }
  }
}

// Whether a node is the last one on a level that has at most this rank.
spec fn SkipList.is_last_up_to(self, rank: Int, id: NodeId, level: Int) -> Bool {
  @is_on(id, level) and @rank(id) <= rank and every other: NodeId {
    if @is_on(other, level) and @rank(other) <= rank { @rank(other) <= @rank(id) }
  }
}

// Whether a node has been linked into a gap on the levels below `done`, and no other link has
// changed.
spec fn is_spliced_in<T: Owned>(
  now: Nodes<T>,
  was: Nodes<T>,
  id: NodeId,
  gap: Gap,
  done: Int,
) -> Bool {
  (every other: NodeId {
    every level in 0..max_height {
      now.next(other, level)
        == if level < done and other == id {
          was.next(gap.before[level], level)
        } else if level < done and other == gap.before[level] {
          id
        } else {
          was.next(other, level)
        }
    }
  })
    and every other: NodeId {
      top = was.levels(other) - 1
      now.previous(other)
        == if 0 <= top < min(done, max_height) and other == id {
          gap.before[top]
        } else if 0 <= top < min(done, max_height) and other == was.next(gap.before[top], top) {
          id
        } else {
          was.previous(other)
        }
    }
}

// Whether the levels from `done` up now pass over a node, and no other link has changed.
spec fn is_spliced_out<T: Owned>(now: Nodes<T>, was: SkipList<T>, id: NodeId, done: Int) -> Bool {
  (every other: NodeId {
    every level in 0..max_height {
      if was.is_on(other, level) {
        next = was.nodes.next(other, level)
        now.next(other, level)
          == if level >= done and next == id { was.nodes.next(id, level) } else { next }
      }
    }
  })
    and every other: NodeId {
      top = was.nodes.levels(other) - 1
      if was.has(other) {
        if top >= done and was.nodes.previous(other) == id {
          was.is_on(now.previous(other), top) and was.nodes.next(now.previous(other), top) == id
        } else {
          now.previous(other) == was.nodes.previous(other)
        }
      }
    }
}

spec fn is_distinct(ids: [NodeId]) -> Bool {
  every i in 0..ids.size { position(ids, ids[i]) == i }
}

// Where an id first is in a list, or -1.
spec fn position(ids: [NodeId], id: NodeId) -> Int {
  opaque

  claim -1 <= result < ids.size and (result == -1 or ids[result] == id)
  claim every i in 0..ids.size {
    if ids[i] == id { 0 <= result <= i }
  }

  ids.find_where(each => each == id) else -1
}

proof fn positions_after_insertion(ids: [NodeId], at: Int, id: NodeId) {
  require is_distinct(ids), 0 <= at <= ids.size, position(ids, id) == -1

  spec after = ids[..at] + [id] + ids[at..]
  claim every other: NodeId {
    was = position(ids, other)
    position(after, other) == if other == id { at } else if was >= at { was + 1 } else { was }
  }

  claim is_distinct(after)
}

proof fn positions_after_removal(ids: [NodeId], at: Int) {
  require is_distinct(ids), 0 <= at < ids.size
  claim every other: NodeId {
    was = position(ids, other)
    position(ids.without(at), other)
      == if was == at { -1 } else if was > at { was - 1 } else { was }
  }

  claim is_distinct(ids.without(at))
}
