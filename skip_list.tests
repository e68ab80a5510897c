import random
import ./nodes { Level }

fn add(edit list: SkipList<Int>, number: Int) -> NodeId {
  list.insert(list.find_gap(item => item < number), number, now: 0)
}

// The nodes on one level, in the order that its links give.
fn nodes_on(list: SkipList<Int>, level: Level) -> List<NodeId> {
  var ids = List<NodeId>(), at = list.nodes.link(head, level)
  while at != head {
    ids.push(at)
    at = list.nodes.link(at, level)
  }

  ids
}

// Checks that the list has just these items, and that each level links all the nodes that reach it.
fn expect_items(list: SkipList<Int>, items: [Int]) {
  ids = nodes_on(list, 0)
  expect ids.map(id => list.item(id)) == items and list.size == items.size
  expect nodes.used_count(list.nodes) == ids.size
  expect list.first() == ids.first() and list.last() == ids.last()
  for level in 0..max_height {
    linked = nodes_on(list, level)
    expect linked == ids.filter(id => list.nodes.height(id) > level)
    for at, id in linked {
      if list.nodes.height(id) == level + 1 {
        expect list.nodes.back(id) == if at == 0 { head } else { linked[at - 1] }
      }
    }
  }
}

test "it agrees with a sorted list" (seed: Int, numbers: List<Int>, wanted: Int) {
  var list = SkipList<Int>.new(seed)
  for number in numbers { _ = add(edit list, number) }
  expect_items(list, numbers.sorted())

  found = list.after_gap(list.find_gap(item => item < wanted))
  expect found.map(id => list.item(id)) == numbers.filter(number => number >= wanted).min()
  expect list.all(item => item != wanted) == not numbers.has(wanted)
}

test "a list that's tall enough to need upper links is linked on every level" {
  var list = SkipList<Int>.new(each(0..4))
  for n in 0..2000 { _ = add(edit list, n * 7919 % 2000) }
  expect list.height > nodes.inline_level_count() + 1
  expect_items(list, List.filled_by(2000, n => n))
}

test "it stays linked while items come and go" (seed: Int) {
  var list = SkipList<Int>.new(seed), rng = random.new(i128(seed) + 1)
  var added = List<(NodeId, Int)>()
  for _ in 0..4 {
    for _ in 0..100 {
      number = rng.below(500)
      added.push((add(edit list, number), number))
    }

    for _ in 0..rng.below(added.size + 1) {
      (id, number) = added.swap_remove(rng.below(added.size))
      expect list.item(id) == number
      list.remove(id)
    }

    expect_items(list, added.map(pair => pair.1).sorted())
  }
}

// The items that a walk from the head stops at.
fn stops(list: SkipList<Int>, since: Int) -> List<Int> {
  var items = List<Int>(), at = head
  while list.skip_unchanged(at, since) is some(id) {
    items.push(list.item(id))
    at = id
  }

  items
}

test "a walk passes over no item that has changed, while items come and go" (seed: Int) {
  var list = SkipList<Int>.new(seed), rng = random.new(i128(seed) + 1)
  var changed_at = Map<Int, Int>()
  for now in 1..=1000 {
    number = rng.below(500)
    gap = list.find_gap(item => item < number)
    if not changed_at.has(number) {
      _ = list.insert(gap, number, now)
      changed_at[number] = now
    } else if rng.chance(0.3) {
      list.touch(gap, now)
      changed_at[number] = now
    } else {
      list.remove(try list.after_gap(gap))
      _ = changed_at.swap_remove(number)
    }

    if now % 10 == 0 {
      since = now - rng.below(30)
      seen = Set.of(stops(list, since))
      expect changed_at.all((item, time) => time <= since or seen.has(item))
    }
  }
}

test "a steady turnover of items needs no more nodes" {
  var list = SkipList<Int>.new(1)
  for n in 0..1000 { list.remove(add(edit list, n)) }
  expect nodes.slot_count(list.nodes) == 2
}

// Theory gives about 1.5 * log2(size) tests. A list that lost its levels would take thousands.
test "a search tests a logarithmic number of items, whatever order they came in" {
  bits = each(8, 14)
  size = 1 << bits
  stride = each(1, size - 1, 7919)
  var list = SkipList<Int>.new(each(0..2))

  // The items go into nodes that have been used before.
  for id in List.filled_by(size, n => add(edit list, n)) { list.remove(id) }
  for n in 0..size { _ = add(edit list, n * stride % size) }

  var tests = 0
  for wanted in 0..size {
    _ = list.find_gap(item => {
      tests += 1
      item < wanted
    })
  }

  expect tests <= size * 2 * bits
}
