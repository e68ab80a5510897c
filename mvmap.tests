fn new_map() -> VersionedMap<Text, Int> { VersionedMap<Text, Int>.new(natural_order, seed: 1) }

test "each batch makes one version, even if it changes nothing" {
  var map = new_map()
  expect map.version == 0
  expect map.apply([:put("ant", 1), :put("bee", 2)]) == 1
  expect map.apply([]) == 2
  expect map.apply([:delete("cat")]) == 3
  expect map.version == 3 and map.size == 2
}

test "the last change to a key in a batch wins" {
  var map = new_map()
  map.apply([:put("ant", 1), :put("ant", 2), :put("bee", 3), :delete("bee")])
  expect map.get("ant") == 2 and map.get("bee") is none and map.size == 1
  map.apply([:delete("ant"), :put("ant", 4)])
  expect map.get("ant") == 4 and map.size == 1
}

fn ignoring_case(a: Text, b: Text) -> Int { natural_order(a.lower_ascii(), b.lower_ascii()) }

test "the comparison decides which keys are the same" {
  var map = VersionedMap<Text, Int>.new(ignoring_case, seed: 1)
  map.apply([:put("Ant", 1), :put("ANT", 2)])
  expect map.get("ant") == 2 and map.size == 1
}

unique type Ticket { number: Int }

fn by_number(a: Ticket, b: Ticket) -> Int { natural_order(a.number, b.number) }

test "keys and values needn't be copyable or comparable" {
  var map = VersionedMap<Ticket, Ticket>.new(by_number, seed: 1)
  map.apply([:put(Ticket { number: 1 }, Ticket { number: 10 })])
  expect map.get(Ticket { number: 1 })?.number == 10
}
