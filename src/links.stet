// One-way links between names.
part proofs/links

import graph

pub type Links { pub readonly targets: Map<Text, Set<Text>> }
  // A name is dropped with its last link, so links that were removed leave no trace.
  claim every _, names in @targets { not names.is_empty() }

pub fn Links.new() -> Links {
  claim result.targets.is_empty()

  Links { targets: Map() }
}

pub fn Links.has(self, from: Str, to: Str) -> Bool {
  @targets.get(from) is some(names) and names.has(to)
}

pub fn Links.has_any(self, from: Str) -> Bool {
  claim result == any to: Text { @has(from, to) }

  @targets.has(from)
}

// Returns the names that one is linked to, in no particular order.
pub fn Links.of(self, from: Str) -> List<Text> {
  claim every to: Text { result.has(to) == @has(from, to) }

  if @targets.get(from) is some(names) { names.keys() } else { [] }
}

pub fn Links.add(edit self, from: Str, to: Str) {
  claim @is_with(old self, from, to)

  @targets.get_or_insert(from, Set()).add(to)
}

pub fn Links.remove(edit self, from: Str, to: Str) {
  claim every a: Text {
    every b: Text {
      @has(a, b) == ((old self).has(a, b) and not (a == from and b == to))
    }
  }

  edit names = @targets.get(from) else return
  _ = names.swap_remove(to)
  if names.is_empty() { _ = @targets.swap_remove(from) }
}

// Whether `to` is `from`, or links lead there from it.
pub fn Links.search(self, from: Str, to: Str) -> Bool {
  claim result == @reaches(from, to)

  start: List<Text> = [from]
  found = graph.reachable(start, name => @of(name))
  proof @stays_inside(name => found.has(name), from, to)
  prove every at, name in found.keys() { @reaches(from, name) } by {
    @found_is_reached(found.keys(), from, at)
  }

  found.has(to)
}

// Returns each name at either end of a link, after all that it's linked to.
pub fn Links.targets_first(self) -> List<Text> {
  var names = Set<Text>(), all = List<(Text, Text)>()
  for from, targets in @targets {
    names.add(from)
    names.add_all(targets)
    for to in targets { all.push((from, to)) }
  }

  :sorted(order) = graph.dependency_order(names.keys(), all) else panic("the links have no cycle")
  order
}

// Whether these are the links in `before`, and one from `from` to `to`.
pub spec fn Links.is_with(self, before: Links, from: Str, to: Str) -> Bool {
  every a: Text {
    every b: Text { @has(a, b) == (before.has(a, b) or (a == from and b == to)) }
  }
}

// Whether these are the links in `before`, with `to` in place of `from` at both ends.
pub spec fn Links.is_renamed(self, before: Links, from: Str, to: Str) -> Bool {
  every a: Text {
    every b: Text {
      @has(a, b) == any start: Text {
        any end: Text {
          before.has(start, end) and renamed(start, from, to) == a and renamed(end, from, to) == b
        }
      }
    }
  }
}

// What a name becomes when `from` is renamed to `to`.
pub spec fn renamed(name: Str, from: Str, to: Str) -> Str {
  if name == from { to } else { name }
}

pub spec fn Links.has_no_cycle(self) -> Bool {
  every a: Text {
    every b: Text { not (@has(a, b) and @reaches(b, a)) }
  }
}

pub spec fn Links.reaches(self, from: Str, to: Str) -> Bool {
  opaque
  any steps: Steps { @reaches_within(from, to, steps.count) }
}

spec data Steps { count: Int }

spec fn Links.reaches_within(self, from: Str, to: Str, steps: Int) -> Bool {
  decreases steps

  from == to
    or (steps > 0 and any next: Text { @has(from, next) and @reaches_within(next, to, steps - 1) })
}
