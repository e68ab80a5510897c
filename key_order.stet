// The user's comparison, and what the map's claims ask of it.

pub data KeyOrder<K: Owned> { function: fn(K, K) -> Int }

// Every comparison goes through here, which lets tests count them.
pub fn KeyOrder.compare(self, a: K, b: K) -> Int {
  claim result == @of(a, b)

  @function(a, b)
}

// What the comparison says of two keys. This is opaque so that no proof depends on which it is.
pub spec fn KeyOrder.of(self, a: K, b: K) -> Int {
  opaque
  @function(a, b)
}

// Whether swapping two keys gives the opposite answer, and the answers never go round in a circle.
pub spec fn KeyOrder.is_total(self) -> Bool {
  every a: K {
    every b: K {
      (@of(a, b) < 0) == (@of(b, a) > 0) and every c: K {
        if @of(a, b) <= 0 and @of(b, c) <= 0 { @of(a, c) <= 0 }
      }
    }
  }
}
