// Which items are waiting on which, by their ids. Other files can't write `all`, so nothing can
// make a circle.
import graph

// The item `id` is waiting on the item `other`.
pub data Wait { id: Int, other: Int }

pub type Waits { pub readonly all: Set<Wait> }
  // No item waits on itself, directly or through others.
  claim every wait in @all { not leads(@all, wait.other, wait.id) }

// Whether each of these items waits on the next.
spec fn is_chain(all: Set<Wait>, ids: [Int]) -> Bool {
  every i in 1..ids.size { all.has(Wait { id: ids[i - 1], other: ids[i] }) }
}

// Whether `from` is `to`, or waits on it, directly or through others.
pub spec fn leads(all: Set<Wait>, from: Int, to: Int) -> Bool {
  any ids: List<Int> {
    ids.first() == from and ids.last() == to and is_chain(all, ids)
  }
}

pub fn Waits.new() -> Waits { Waits { all: Set() } }

// The item itself, and all that wait on it, directly or through others. It can't wait on these.
pub fn Waits.leading_to(self, id: Int) -> Set<Int> {
  claim every from: Int { result.has(from) == leads(@all, from, id) }

  waiters = @by_other()
  graph.reachable([id], other => waiters.get(other) else [])
}

// For each item, those that wait on it directly.
fn Waits.by_other(self) -> Map<Int, List<Int>> {
  claim every it: Wait {
    @all.has(it) == (result.get(it.other) is some(ids) and ids.has(it.id))
  }

  var waiters = Map<Int, List<Int>>()
  for wait in @all { waiters.get_or_insert(wait.other, []).push(wait.id) }
  waiters
}

// Returns false if it would close a circle.
pub fn Waits.add(edit self, wait: Wait) -> Bool {
  claim result == not leads(old @all, wait.other, wait.id)
  claim every it: Wait {
    @all.has(it) == ((old @all).has(it) or (result and it == wait))
  }

  claim if not result { identical(self, old self) }

  if @leading_to(wait.id).has(wait.other) { return false }
  @all.add(wait)
  true
}

pub fn Waits.end_those_of(edit self, id: Int) {
  claim every it: Wait { @all.has(it) == ((old @all).has(it) and it.id != id) }

  @all.retain(wait => wait.id != id)
}

pub fn Waits.end_those_on(edit self, other: Int) {
  claim every it: Wait { @all.has(it) == ((old @all).has(it) and it.other != other) }

  @all.retain(wait => wait.other != other)
}
