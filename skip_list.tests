fn add(edit list: SkipList<Int>, number: Int) -> NodeId {
  list.insert(list.find_gap(item => item < number), number)
}

// The nodes on one level, in the order that its links give.
fn nodes_on(list: SkipList<Int>, level: Level) -> List<NodeId> {
  var ids = List<NodeId>(), at = list.link(head, level)
  while at != head {
    ids.push(at)
    at = list.link(at, level)
  }

  ids
}

// Checks that the list has just these items, and that each level links all the nodes that reach it.
fn expect_items(list: SkipList<Int>, items: [Int]) {
  ids = nodes_on(list, 0)
  expect ids.map(id => list.item(id)) == items and list.size == items.size
  for level in 1..max_height {
    expect nodes_on(list, level) == ids.filter(id => list.nodes[id].height > level)
  }
}

test "it agrees with a sorted list" (seed: Int, numbers: List<Int>, wanted: Int) {
  var list = SkipList<Int>.new(seed)
  for number in numbers { _ = add(edit list, number) }
  expect_items(list, numbers.sorted())

  found = list.after_gap(list.find_gap(item => item < wanted))
  expect found.map(id => list.item(id)) == numbers.filter(number => number >= wanted).min()
}

test "a list that's tall enough to need upper links is linked on every level" {
  var list = SkipList<Int>.new(each(0..4))
  for n in 0..2000 { _ = add(edit list, n * 7919 % 2000) }
  expect list.height > inline_levels + 1
  expect_items(list, List.filled_by(2000, n => n))
}

test height_from {
  0b1      => 1
  0b10     => 1
  0b100    => 2
  0b1_0000 => 3
  1 << 30  => 16
  0        => 16
}

// Theory gives about 1.5 * log2(size) tests. A list that lost its levels would take thousands.
test "a search tests a logarithmic number of items, whatever order they came in" {
  bits = each(8, 14)
  size = 1 << bits
  stride = each(1, size - 1, 7919)
  var list = SkipList<Int>.new(each(0..2))
  for n in 0..size { _ = add(edit list, n * stride % size) }

  var tests = 0
  for wanted in 0..size {
    _ = list.find_gap(item => {
      tests += 1
      item < wanted
    })
  }

  expect tests <= size * 2 * bits
}
