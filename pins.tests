type SmallVersion = Int where 0 <= it <= 5

test "a lifetime is pinned just when it has a snapshot's version" (versions: List<SmallVersion>) {
  var pins = Pins.new(1)
  for version in versions { _ = pins.add(version) }
  for first in 0..=6 {
    for end in first..=6 {
      newest = versions.filter(version => first <= version < end).max()
      expect pins.newest_within(Lifetime { first, end }).map(pin => pin.0) == newest
    }
  }
}
