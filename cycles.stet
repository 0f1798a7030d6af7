// Finds the cycles among new objects that nothing else refers to.
//
// Counting every write would leave such a cycle's counts above zero, so to give the same counts,
// settling has to keep it too. The search changes no count. It only starts from links that could
// have closed a cycle, and a tree or a list that's built from one end has none of those.

import ./blocks { Address, Blocks, nowhere }
import ./flags { had_new_child, had_new_parent, is_new, is_on_path, is_suspect, is_visited }

// An object on the search's path, and the next of its fields to follow.
type Visit { object: Address, next_field: u32 = 0 }

pub type CycleFinder { suspects: List<Address> = [], path: List<Visit> = [] }

pub fn CycleFinder.new() -> CycleFinder { CycleFinder {} }

// Call this for each link from one new object to another. When a cycle's last link is written, all
// of its others are in place, so the source has a new parent and the target has a new child.
pub inline fn CycleFinder.note_link(
  edit self,
  edit blocks: Blocks,
  source: Address,
  target: Address,
) {
  // These are set first, so that an object that refers to itself is a suspect too.
  blocks.set_flags(source, had_new_child)
  blocks.set_flags(target, had_new_parent)
  could_close = blocks.has_flag(source, had_new_parent) and blocks.has_flag(target, had_new_child)
  if could_close and not blocks.has_flag(target, is_suspect) {
    blocks.set_flags(target, is_suspect)
    @suspects.push(target)
  }
}

// Among the objects that are still new, returns some that are on cycles, from which every cycle can
// be reached. The list may have repeats.
pub fn CycleFinder.drain(edit self, edit blocks: Blocks) -> List<Address> {
  var on_cycles = List<Address>()
  while @suspects.pop() is some(suspect) {
    @visit(edit blocks, suspect)
    while @next_link(edit blocks) is some(target) {
      if blocks.has_flag(target, is_on_path) { on_cycles.push(target) }
      @visit(edit blocks, target)
    }
  }

  on_cycles
}

fn CycleFinder.visit(edit self, edit blocks: Blocks, object: Address) {
  if not blocks.has_flag(object, is_new) or blocks.has_flag(object, is_visited) { return }
  blocks.set_flags(object, is_visited | is_on_path)
  @path.push(Visit { object })
}

// Returns the target of the next link in depth-first order, backing up as far as it has to.
fn CycleFinder.next_link(edit self, edit blocks: Blocks) -> Address? {
  while edit @path.last() is some(last) {
    if last.next_field == blocks.field_count(last.object) {
      blocks.clear_flags(last.object, is_on_path)
      _ = @path.pop()
      continue
    }

    target = blocks.field(last.object, last.next_field)
    last.next_field += 1
    if target != nowhere { return target }
  }

  none
}
