// Finds the cycles among new objects that nothing else refers to.
//
// Counting every write would leave such a cycle's counts above zero, so to give the same counts,
// settling has to keep it too. The search changes no count. It only starts from links that could
// have closed a cycle, and a tree or a list that's built from one end has none of those.

import ./fields { Fields }
import ./tags {
  Slot, Tags, had_new_child, had_new_parent, is_new, is_on_path, is_suspect, is_visited, nowhere,
}

// An object on the search's path, and the next of its fields to follow.
type Visit { object: Slot, next_field: u32 = 0 }

pub type CycleFinder { suspects: List<Slot> = [], path: List<Visit> = [] }

pub fn CycleFinder.new() -> CycleFinder { CycleFinder {} }

// Call this for each link from one new object to another. When a cycle's last link is written, all
// of its others are in place, so the source has a new parent and the target has a new child.
pub inline fn CycleFinder.note_link(edit self, edit tags: Tags, source: Slot, target: Slot) {
  could_close = tags.has_flag(target, had_new_child) and tags.has_flag(source, had_new_parent)
  tags.set_marks(source, had_new_child)
  tags.set_marks(target, had_new_parent)
  if could_close or source == target { @suspect(edit tags, target) }
}

fn CycleFinder.suspect(edit self, edit tags: Tags, object: Slot) {
  if tags.has_flag(object, is_suspect) { return }
  tags.set_marks(object, is_suspect)
  @suspects.push(object)
}

// Among the objects that are still new, returns some that are on cycles, from which every cycle can
// be reached. The list may have repeats.
pub fn CycleFinder.drain(edit self, edit tags: Tags, fields: Fields) -> List<Slot> {
  var on_cycles = List<Slot>()
  while @suspects.pop() is some(suspect) {
    @visit(edit tags, suspect)
    while @next_link(edit tags, fields) is some(target) {
      if not tags.has_flag(target, is_new) { continue }
      if tags.has_flag(target, is_on_path) { on_cycles.push(target) }
      @visit(edit tags, target)
    }
  }

  on_cycles
}

fn CycleFinder.visit(edit self, edit tags: Tags, object: Slot) {
  if not tags.has_flag(object, is_new) or tags.has_flag(object, is_visited) { return }
  tags.set_marks(object, is_visited | is_on_path)
  @path.push(Visit { object })
}

// Returns the target of the next link in depth-first order, backing up as far as it has to.
fn CycleFinder.next_link(edit self, edit tags: Tags, fields: Fields) -> Slot? {
  while edit @path.last() is some(last) {
    span = fields.span(last.object)
    if last.next_field == span.size {
      tags.clear_marks(last.object, is_on_path)
      _ = @path.pop()
      continue
    }

    target = fields.words[span.start + last.next_field]
    last.next_field += 1
    if target != nowhere { return target }
  }

  none
}
