// The objects' values. A new object's value waits in a nursery, and only moves to its slot if the
// object survives. So the many that die young are written in order, and dropped all at once.

import ./slots { Birth, class_count }
import ./tags { Slot }

pub type Values<T: Owned> {
  pub readonly settled: List<T?>,         // This is indexed by slot.
  pub readonly nurseries: List<List<T>>,  // Each class has one, in order of birth.
}

pub fn Values.new() -> Values<T> {
  Values { settled: [], nurseries: List.filled_by(class_count, _ => List<T>()) }
}

pub inline fn Values.add(edit self, class: Size, take value: T) { @nurseries[class].push(value) }

pub fn Values.of_new(self, birth: Birth) -> edit T { @nurseries[birth.class][birth.order] }

pub fn Values.of_old(self, slot: Slot) -> edit T? { try @settled[slot] }

// Moves a survivor's value to its slot. That disturbs the later births of its class, so call it for
// the youngest first.
pub inline fn Values.keep(edit self, birth: Birth, slot: Slot) {
  while @settled.size <= slot { @settled.push(none) }
  @settled[slot] = @nurseries[birth.class].swap_remove(birth.order)
}

// Drops the new values that weren't kept.
pub fn Values.drop_new(edit self) {
  for edit nursery in @nurseries { nursery.clear() }
}

pub inline fn Values.drop_old(edit self, slot: Slot) { @settled[slot] = none }
