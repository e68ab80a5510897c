// Changes one value where it is. A value that a snapshot sees has to stay as it was, so that one is
// copied to a new revision first. No snapshot sees the copy, so later edits change it in place.

part of mvmap

// Calls `change` once on a key's present value, as one new version, and returns that version. If
// the key isn't there, it returns none, and if there's no room for a copy that it needs, it fails.
// Either way `change` isn't called, and nothing changes. Otherwise it also prunes up to two old
// values of any keys, which takes as long as freeing them does.
pub fn VersionedMap.edit_value<K: Owned + Copy, V: Owned + Copy>(
  edit self,
  key: K,
  change: fn(edit V),
) -> Version? fails Full {
  spec found = (old self).entry_in(old @version, key)
  spec is_full = (old self).stored_count() == old @capacity

  claim if @is_ordered() { fails == (is_full and (old self).is_value_pinned(key)) }
  claim if succeeds and @is_ordered() { (result is none) == (found is none) }
  claim if succeeds and result is some(version) {
    version == @version == old @version + 1
  } else {
    identical(self, old self)
  }

  // Whatever the comparison, a key that's equal to every key isn't found in a map of two or more.
  claim if old @size >= 2 and (old self).equals_every_key(key) { succeeds and result is none }

  // The key keeps its spelling, and counts as put by the new version. No other key changes.
  claim if succeeds and @is_ordered() and found is some(entry) {
    @value_in(@version, key) is some(value) and @wrote_only(old self, key, (entry.0, value))
  }

  // No earlier snapshot sees the edit.
  claim @keeps_pinned_versions(old self)

  @edit_revision(try @start_edit(key), change)
  @version
}

// Makes an edit's version, in which the key has a revision of its own that's just like its last
// one, and returns that revision's node.
fn VersionedMap.start_edit<K: Owned + Copy, V: Owned + Copy>(edit self, key: K) -> NodeId?
    fails Full {
  spec found = (old self).entry_in(old @version, key)
  spec is_full = (old self).stored_count() == old @capacity

  claim never panics except [out_of_versions, nodes.out_of_upper_links]
  claim before out_of_versions() { old @version == (1 << 63) - 2 }
  claim terminates
  claim if old @size >= 2 and (old self).equals_every_key(key) { succeeds and result is none }
  claim if @is_ordered() { fails == (is_full and (old self).is_value_pinned(key)) }
  claim if succeeds and @is_ordered() { (result is none) == (found is none) }
  claim if succeeds and result is some(id) {
    @version == old @version + 1 and @is_present_unpinned() and @is_new(id)
  } else {
    identical(self, old self)
  }

  claim if succeeds and @is_ordered() and result is some(id) {
    @node_in(@version, key) == id and @wrote_only(old self, key, found)
  } by {
    keys_are_unique(self, @version)
  }

  claim @keeps_pinned_versions(old self)

  if @detect_wildcard(key) { return none }
  gap = @find_gap(@version, key)
  id = try @revision_after(gap, @version, key)
  if @stored_count() == @capacity and @pins.is_pinned(@revisions.item(id).lifetime) { fail Full {} }

  @start_version()
  renewed = @renew(gap, id)

  // This can't come sooner, since removing a node would spoil the gap.
  @prune_for_writes(1)
  renewed
}

// Gives a key a revision that begins in the new version, with the spelling and the value that it
// has now. Returns that revision's node, which is the same one unless a snapshot sees it.
fn VersionedMap.renew<K: Owned + Copy, V: Owned + Copy>(edit self, gap: Gap, id: NodeId) -> NodeId {
  proved require @is_present_unpinned() and @sees(@version, id)
  proved require @revisions.is_gap(gap) and @revisions.following(gap) == id
  proved require @revisions.size < @capacity or @is_only_in_present(id)
  proved require if @is_ordered() { @is_gap_for(gap, @version, @key_at(id)) }
  claim @keeps_pinned_versions(old self) and @is_new(result)
  claim @has_same_contents(old self, result, id)
  claim if @is_ordered() { @wrote_only(old self, @key_at(result), @entry_at(result)) }

  if not @retire(gap, id) {
    @redate(gap, id)
    return id
  }

  retired = @revisions.item(id)
  @insert(gap, retired.key, retired.value)
}

// Hands the caller's function the value of a revision that began in the new version.
fn VersionedMap.edit_revision(edit self, id: NodeId, editor: fn(edit V)) {
  proved require @is_present_unpinned() and @is_new(id)
  claim @keeps_pinned_versions(old self) and @is_new(id)
  claim identical(@key_at(id), (old self).key_at(id))
  claim if @is_ordered() { @wrote_only(old self, @key_at(id), @entry_at(id)) } by {
    keys_are_unique(self, @version)
    keys_are_unique(old self, @version)
  }

  editor(edit @revisions.item(id).value)
}
