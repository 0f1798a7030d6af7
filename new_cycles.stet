// Finds the cycles among new objects that nothing else refers to.
//
// Counting every write would leave such a cycle's counts above zero, so to give the same counts,
// settling has to keep it too. The search changes no count. It only starts from links that could
// have closed a cycle, and a tree or a list that's built from one end has none of those.

part proofs/new_cycles

import ./fields { Fields }
import ./tags {
  Slot, Tags, had_new_child, had_new_parent, is_new, awaits_back_link, is_suspect, is_visited,
  nowhere,
}

// An object on the search's path, and the next of its fields to follow.
type Visit { object: Slot, next_field: u32 = 0 }

pub type NewCycleFinder {
  suspects: List<Slot> = [],
  path: List<Visit> = [],

  // These take no memory. Each link between new objects leads to a higher rank, or to a suspect.
  ranks: ProofOnly<Ranks> = proof_only(Ranks { ranks: [] }),
  finished: ProofOnly<List<Slot>> = proof_only([]),  // The objects that the search has left.
}

pub fn NewCycleFinder.new() -> NewCycleFinder {
  claim result.is_idle()

  NewCycleFinder {}
}

// Call this for each link from one new object to another. When a cycle's last link is written, all
// of its others are in place, so the source has a new parent and the target has a new child.
internal inline fn NewCycleFinder.note_link(
  edit self,
  edit tags: Tags,
  source: Slot,
  target: Slot,
) {
  proved require @has_valid_marks(tags) and tags.is_newborn(source) and tags.is_newborn(target)
  claim @has_valid_marks(tags) and tags.is_but_for_marks(old tags)
  claim @knows_link(tags, source, target)
  claim every parent: Slot {
    every child: Slot {
      if (old self).knows_link(old tags, parent, child) { @knows_link(tags, parent, child) }
    }
  }

  @ranks = proof_only(@ranks.with_link(tags, source, target))
  could_close = tags.has_flag(target, had_new_child) and tags.has_flag(source, had_new_parent)
  tags.set_marks(source, had_new_child)
  tags.set_marks(target, had_new_parent)
  if could_close or source == target { @suspect(edit tags, target) }
}

fn NewCycleFinder.suspect(edit self, edit tags: Tags, object: Slot) {
  proved require tags.is_newborn(object)

  if tags.has_flag(object, is_suspect) { return }
  tags.set_marks(object, is_suspect)
  @suspects.push(object)
}

// Among the objects that are still new, returns some that are on cycles, with at least one from
// each cycle.
internal inline fn NewCycleFinder.drain(edit self, edit tags: Tags, fields: Fields) -> List<Slot> {
  proved require @is_valid(tags, fields) and fields.has_all_of(tags)
  claim @is_idle() and tags.is_but_for_marks(old tags)
  claim every object in result { tags.is_newborn(object) and holds_itself(fields, object) }
  claim meets_every_cycle(old tags, fields, result)

  var on_cycles = List<Slot>()
  @finished = proof_only([])
  while @suspects.pop() is some(suspect) {
    invariant @path.is_empty()
      and @is_searching(tags, fields, on_cycles)
      and tags.is_but_for_marks(old tags)
    invariant @has_visited_popped(old self, tags)

    @visit(edit tags, suspect)
    while not @path.is_empty() {
      invariant @is_searching(tags, fields, on_cycles) and tags.is_but_for_marks(old tags)

      @step(edit tags, fields, edit on_cycles)
    }
  }

  proof search_is_complete(old self, old tags, self, tags, fields, on_cycles)
  on_cycles
}

// Follows the next link in depth-first order, or backs up if the last object has no more.
inline fn NewCycleFinder.step(
  edit self,
  edit tags: Tags,
  fields: Fields,
  edit on_cycles: List<Slot>,
) {
  proved require not @path.is_empty()
    and @is_searching(tags, fields, on_cycles)
    and fields.has_all_of(tags)
  claim @is_searching(tags, fields, on_cycles) and tags.is_but_for_marks(old tags)
  claim @suspects == old @suspects
  claim every slot: Slot {
    tags.marks(slot).visited or not (old tags).marks(slot).visited
  }

  edit last = @path[@path.size - 1]
  span = fields.span(last.object)
  if last.next_field == span.size {
    tags.clear_marks(last.object, awaits_back_link)
    @finished = proof_only(@finished + [last.object])
    _ = @path.pop()
    return
  }

  target = fields.words[span.start + last.next_field]
  prove target == fields.of(last.object)[last.next_field]
  last.next_field += 1
  if not tags.has_flag(target, is_new) { return }
  if tags.has_flag(target, awaits_back_link) {
    proof back_link_closes_cycle(old @path, tags, fields, target)
    on_cycles.push(target)

    // Otherwise it would be listed again for every field that leads back to it.
    tags.clear_marks(target, awaits_back_link)
  }

  @visit(edit tags, target)
}

fn NewCycleFinder.visit(edit self, edit tags: Tags, object: Slot) {
  if not tags.has_flag(object, is_new) or tags.has_flag(object, is_visited) { return }
  tags.set_marks(object, is_visited | awaits_back_link)
  @path.push(Visit { object })
}
