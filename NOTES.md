# Notes

## Open questions
- **Is it enough to tell maps apart by their seeds?** SPEC.md doesn't say what happens when a snapshot or a cursor is handed to the wrong map. The package uses no clock or outside randomness, so a map has no identity but its seed. A map refuses the snapshots of a map with another seed, and can't recognize those of a map with the same one, such as its own copy. Such a snapshot can read the wrong map's values, releasing it can unpin someone else's, and its cursor can panic. The alternative is a map that can't be copied and draws its identity from the Random port, which every user would then have to grant.
- **May pruning look at a value once for every snapshot that sees it?** That happens when snapshots are released from newest to oldest with a full `prune()` after each. With 20,000 old values and 4,000 snapshots it takes 3.5 s, against 1 ms from oldest to newest. SPEC.md leaves the pace to the builder, and a batch's own pruning stays within its limit. The alternative is to keep each snapshot's values in a mergeable heap and hand them over together, which would cost more for each value in the common case.
- **Should a NaN key be refused?** SPEC.md doesn't say. A batch that puts one fails with `UnorderedKey`, since storing it would hide other keys. The alternative is for `natural_order` to put NaNs last, but then all keys that hold one would be the same key.

## Rules that must always hold
1. My cursor yields exactly what a copy taken at its snapshot would, whatever is written or pruned meanwhile. So does a lookup.
2. I see all of a batch or none of it, and each batch makes exactly one new version.
3. Pruning never changes the present, or any version that I still have pinned.
4. Once I release a snapshot, reading it is refused for good, and everyone else's snapshots stay as they were.
5. Finding a key takes expected logarithmic time, however many versions of it are kept.
6. Once pruning has caught up, the map keeps nothing that neither the present nor a snapshot can see.

## Other rules that a user would notice
- An empty batch makes a version too, and deleting a key that isn't there is no error.
- When a put's key compares equal to a stored one but is spelled differently, the new version has the put's spelling.
- Under `natural_order`, looking up or deleting a NaN finds nothing, and as a scan's bound it comes before every number. Only putting one is refused.
- A scan whose low bound comes after its high bound yields nothing. The bounds follow the map's comparison.
- A cursor that has reached its end keeps returning none, until its snapshot is released. Then it's refused like any other.
- A negative limit for `prune` is the caller's bug, and panics.
- Room is counted before a batch prunes or deletes anything, and a put needs room even if its key is there. So a full map refuses puts until a batch of deletes or a call of `prune` frees some values.
- The last version is 2^63 - 2. A batch after that panics.
