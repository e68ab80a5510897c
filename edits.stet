// Changes one value where it is. A value that a snapshot sees has to stay as it was, so that one is
// copied to a new revision first. No snapshot sees the copy, so later edits change it in place.

part of mvmap

// Calls `change` once on a key's present value, as one new version, and returns that version. If
// the key isn't there, it returns none, and if there's no room for a copy that it needs, it fails.
// Either way `change` isn't called, and nothing changes. Otherwise it also does a little pruning.
pub fn VersionedMap.edit_value<K: Owned + Copy, V: Owned + Copy>(
  edit self,
  key: K,
  change: fn(edit V),
) -> Version? fails Full {
  gap = @find_gap(@version, key)
  id = try @revision_after(gap, @version, key)
  if @stored_count() == @capacity and @pins.is_pinned(@revisions.item(id).lifetime) { fail Full {} }
  if @version + 1 == open_end { out_of_versions() }

  @version += 1
  renewed = @renew(gap, id)
  change(edit @revisions.item(renewed).value)

  // This comes last, since removing a node would have spoiled the gap.
  @prune(pruning_per_change)
  @version
}

// Gives a key a revision that begins in the new version, with the spelling and the value that it
// has now. Returns that revision's node, which is the same one unless a snapshot sees it.
fn VersionedMap.renew<K: Owned + Copy, V: Owned + Copy>(edit self, gap: Gap, id: NodeId) -> NodeId {
  if @retire(gap, id) {
    retired = @revisions.item(id)
    return @insert(gap, retired.key, retired.value)
  }

  @revisions.item(id).lifetime.first = @version
  @revisions.touch(gap, @version)
  id
}
