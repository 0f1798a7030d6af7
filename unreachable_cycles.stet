// Sorts the unreachable objects into their cycles, so that a user can see what has leaked.

import graph { Graph }
import ./fields { Fields }
import ./tags { Slot, bit_of, page_of }

// Returns each largest group of these objects that all lead to each other through fields. A group
// of one has to refer to itself. The objects have to be in the order of their slots.
internal fn cycles_among(fields: Fields, take objects: List<Slot>) -> List<List<Slot>> {
  proved require every object in objects { fields.has(object) }
  claim every cycle in result {
    every object in cycle { (old objects).has(object) }
  }

  // Those with no fields are on no cycle. Without them, even a full heap fits a Graph's 2^30 nodes.
  objects.retain(object => not fields.targets(object).is_empty())
  links = links_among(fields, objects)
  components = links.strongly_connected_components()
  var cycles = List<List<Slot>>()
  for component in 0..components.count {
    nodes = components.members(component)
    if links.is_on_cycle(components, nodes[0]) { cycles.push(nodes.map(node => objects[node])) }
  }

  cycles
}

// Each object's node is its position in the list. Fields that lead out of the list are left out.
fn links_among(fields: Fields, objects: [Slot]) -> Graph {
  positions = Positions.of(objects)
  Graph.of(objects, (edit links, object) => {
    for target in fields.targets(object) {
      if positions.get(target) is some(node) { links.add(node) }
    }
  })
}

// Finds a slot's position in a sorted list in constant time, with just one entry for each page.
type Positions { pages: List<Page> }

type Page { first: Size, listed: u64 = 0 }

fn Positions.of(slots: [Slot]) -> Positions {
  var pages = List<Page>()
  for position, slot in slots {
    pages.grow_to(page_of(slot) + 1, Page { first: position })
    pages[page_of(slot)].listed |= bit_of(slot)
  }

  Positions { pages }
}

inline fn Positions.get(self, slot: Slot) -> Size? {
  page = try @pages.get(page_of(slot))
  if (page.listed & bit_of(slot)) == 0 { return none }
  page.first + (page.listed & (bit_of(slot) - 1)).count_ones()
}
