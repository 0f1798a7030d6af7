// What the heap did, beside what counting every write ("eager" counting) would have done.

pub data Stats {
  // Calls of `write` and `set_root`, including any that stored what was already there.
  writes: Int = 0,
  objects_logged: Int = 0,
  allocated: Int = 0,
  freed: Int = 0,

  // Those of the freed objects that died within their period and were never counted.
  freed_uncounted: Int = 0,

  // Those of the freed objects that a plain settling would have kept. None of these is uncounted.
  collected: Int = 0,

  // The changes that were made to counts.
  increases: Int = 0,
  decreases: Int = 0,

  // The changes that eager counting would have made, including those for the fields of freed
  // objects. It's charged nothing for storing what was already there.
  eager_increases: Int = 0,
  eager_decreases: Int = 0,
}

pub fn Stats.count_changes(self) -> Int { @increases + @decreases }

pub fn Stats.eager_count_changes(self) -> Int { @eager_increases + @eager_decreases }

pub fn Stats.count_changes_avoided(self) -> Int { @eager_count_changes() - @count_changes() }

pub fn Stats.plus(self, other: Stats) -> Stats {
  Stats {
    writes: @writes + other.writes,
    objects_logged: @objects_logged + other.objects_logged,
    allocated: @allocated + other.allocated,
    freed: @freed + other.freed,
    freed_uncounted: @freed_uncounted + other.freed_uncounted,
    collected: @collected + other.collected,
    increases: @increases + other.increases,
    decreases: @decreases + other.decreases,
    eager_increases: @eager_increases + other.eager_increases,
    eager_decreases: @eager_decreases + other.eager_decreases,
  }
}

Stats is Shown {
  fn text(self) -> Text {
    collected = if @collected > 0 { ", {@collected} collected" } else { "" }
    "{@writes} writes, {@objects_logged} logged, {@allocated} allocated, "
      + "{@freed} freed ({@freed_uncounted} uncounted{collected}), "
      + "{@count_changes_avoided()} of {@eager_count_changes()} count changes avoided"
  }
}

// One task's share of the work since it started. An object's logging goes to the task that was the
// first to change it in that period.
pub data TaskStats { writes: Int = 0, objects_logged: Int = 0 }
