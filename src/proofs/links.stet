// What follows from the definition of reaching, by induction on the number of steps.
part of links

proof fn Links.steps_reach(self, from: Str, to: Str, steps: Steps) {
  claim if @reaches_within(from, to, steps.count) { @reaches(from, to) }
}

// A way starts with a link.
pub proof fn Links.first_step(self, from: Str, to: Str) {
  claim @reaches(from, to)
    == (from == to or any next: Text { @has(from, next) and @reaches(next, to) })

  @steps_reach(from, to, Steps { count: 0 })
  prove every steps: Steps {
    every next: Text {
      if @reaches_within(next, to, steps.count - 1) { @reaches(next, to) }
    }
  } by {
    @steps_reach(next, to, Steps { count: steps.count - 1 })
  }

  prove every steps: Steps {
    every next: Text {
      if @has(from, next) and @reaches_within(next, to, steps.count) { @reaches(from, to) }
    }
  } by {
    @steps_reach(from, to, Steps { count: max(steps.count, 0) + 1 })
  }
}

pub proof fn Links.ways_join(self, from: Str, via: Str, to: Str) {
  claim if @reaches(from, via) and @reaches(via, to) { @reaches(from, to) }

  prove every steps: Steps {
    if @reaches_within(from, via, steps.count) and @reaches(via, to) { @reaches(from, to) }
  } by {
    @steps_join(from, via, to, steps.count)
  }
}

proof fn Links.steps_join(self, from: Str, via: Str, to: Str, steps: Int) {
  decreases steps
  claim if @reaches_within(from, via, steps) and @reaches(via, to) { @reaches(from, to) }

  @first_step(from, to)
  if steps > 0 {
    prove every next: Text {
      if @reaches_within(next, via, steps - 1) and @reaches(via, to) { @reaches(next, to) }
    } by {
      @steps_join(next, via, to, steps - 1)
    }
  }
}

// A way ends with a link too.
pub proof fn Links.last_step(self, from: Str, to: Str) {
  claim @reaches(from, to)
    == (from == to or any last: Text { @reaches(from, last) and @has(last, to) })

  @first_step(to, to)
  prove every steps: Steps {
    if @reaches_within(from, to, steps.count) {
      from == to or any last: Text { @reaches(from, last) and @has(last, to) }
    }
  } by {
    @last_of_steps(from, to, steps.count)
  }

  prove every last: Text {
    if @reaches(from, last) and @has(last, to) { @reaches(from, to) }
  } by {
    @ways_join(from, last, to)
  }
}

proof fn Links.last_of_steps(self, from: Str, to: Str, steps: Int) {
  decreases steps
  claim if @reaches_within(from, to, steps) {
    from == to or any last: Text { @reaches(from, last) and @has(last, to) }
  }

  @first_step(from, from)
  if steps > 0 {
    prove every next: Text {
      if @has(from, next) and @reaches_within(next, to, steps - 1) {
        any last: Text { @reaches(from, last) and @has(last, to) }
      }
    } by {
      @last_of_steps(next, to, steps - 1)
    }
  }
}

// No way leads out of a set that no link does.
pub proof fn Links.stays_inside(self, is_inside: fn(Text) -> Bool, from: Str, to: Str) {
  require every a: Text {
    every b: Text {
      if is_inside(a) and @has(a, b) { is_inside(b) }
    }
  }

  claim if is_inside(from) and @reaches(from, to) { is_inside(to) }

  prove every steps: Steps {
    if is_inside(from) and @reaches_within(from, to, steps.count) { is_inside(to) }
  } by {
    @steps_stay_inside(is_inside, from, to, steps.count)
  }
}

proof fn Links.steps_stay_inside(
  self,
  is_inside: fn(Text) -> Bool,
  from: Str,
  to: Str,
  steps: Int,
) {
  require every a: Text {
    every b: Text {
      if is_inside(a) and @has(a, b) { is_inside(b) }
    }
  }

  decreases steps
  claim if is_inside(from) and @reaches_within(from, to, steps) { is_inside(to) }

  if steps > 0 {
    prove every next: Text {
      if is_inside(next) and @reaches_within(next, to, steps - 1) { is_inside(to) }
    } by {
      @steps_stay_inside(is_inside, next, to, steps - 1)
    }
  }
}

// A search that only follows links only finds what they reach.
proof fn Links.found_is_reached(self, found: [Text], from: Str, at: Int) {
  require 0 <= at < found.size
  require every i, name in found {
    name == from or any earlier in 0..i { @has(found[earlier], name) }
  }

  decreases at
  claim @reaches(from, found[at])

  @last_step(from, found[at])
  prove every earlier in 0..at { @reaches(from, found[earlier]) } by {
    @found_is_reached(found, from, earlier)
  }
}

// If the only new link is from `start` to `end`, any new way goes through it.
pub proof fn Links.new_ways(self, before: Links, start: Str, end: Str, from: Str, to: Str) {
  require @is_within(before, start, end)
  claim if @reaches(from, to) {
    before.reaches(from, to)
      or (@has(start, end) and before.reaches(from, start) and before.reaches(end, to))
  }

  prove every steps: Steps {
    if @reaches_within(from, to, steps.count) {
      before.reaches(from, to)
        or (@has(start, end) and before.reaches(from, start) and before.reaches(end, to))
    }
  } by {
    @new_steps(before, start, end, from, to, steps.count)
  }
}

proof fn Links.new_steps(
  self,
  before: Links,
  start: Str,
  end: Str,
  from: Str,
  to: Str,
  steps: Int,
) {
  require @is_within(before, start, end)
  decreases steps

  spec is_explained = before.reaches(from, to)
    or (@has(start, end) and before.reaches(from, start) and before.reaches(end, to))
  claim if @reaches_within(from, to, steps) { is_explained }

  before.first_step(from, to)
  if steps > 0 {
    prove every next: Text {
      if @has(from, next) and @reaches_within(next, to, steps - 1) { is_explained }
    } by {
      @new_steps(before, start, end, next, to, steps - 1)
    }
  }
}

pub spec fn Links.is_within(self, before: Links, start: Str, end: Str) -> Bool {
  every a: Text {
    every b: Text {
      if @has(a, b) { before.has(a, b) or (a == start and b == end) }
    }
  }
}

// A link makes no cycle unless there was a way back from its end.
pub proof fn Links.no_new_cycle(self, before: Links, start: Str, end: Str) {
  require @is_within(before, start, end), before.has_no_cycle()
  require not (@has(start, end) and before.reaches(end, start))
  claim @has_no_cycle()

  prove every a: Text {
    every b: Text { not (@has(a, b) and @reaches(b, a)) }
  } by {
    @new_ways(before, start, end, b, a)
    before.first_step(a, start)
    before.ways_join(end, a, start)
  }
}

// Making one name of two makes no cycle unless there was a way from one to the other.
pub proof fn Links.no_cycle_from_renaming(self, before: Links, from: Str, to: Str) {
  require @is_renamed(before, from, to), before.has_no_cycle()
  require not before.reaches(from, to), not before.reaches(to, from)
  claim @has_no_cycle()

  prove every a: Text {
    every b: Text {
      if before.has(a, b) { not @reaches(renamed(b, from, to), renamed(a, from, to)) }
    }
  } by {
    @renamed_ways(before, from, to, b, a)
    before.first_step(a, from)
    before.first_step(a, to)
    before.ways_join(from, a, to)
    before.ways_join(to, a, from)
    before.ways_join(b, from, a)
    before.ways_join(b, to, a)
  }
}

// Any new way goes through the merged name.
proof fn Links.renamed_ways(self, before: Links, from: Str, to: Str, start: Str, end: Str) {
  require @is_renamed(before, from, to)
  claim if @reaches(renamed(start, from, to), renamed(end, from, to)) {
    before.reaches_if_merged(start, end, from, to)
  }

  prove every a: Text {
    every b: Text {
      if before.has(a, b) and before.reaches_if_merged(start, a, from, to) {
        before.reaches_if_merged(start, b, from, to)
      }
    }
  } by {
    before.last_step(start, b)
  }

  @stays_inside(
    name => before.reaches_if_merged(start, name, from, to),
    renamed(start, from, to),
    renamed(end, from, to),
  )
}

spec fn Links.reaches_if_merged(self, start: Str, end: Str, a: Str, b: Str) -> Bool {
  @reaches(start, end)
    or ((@reaches(start, a) or @reaches(start, b)) and (@reaches(a, end) or @reaches(b, end)))
}
