// Which items are waiting on which, by their ids. Other files can't write `all`, so nothing can
// make a circle.
import graph

// The item `id` is waiting on the item `other`.
pub data Wait { id: Int, other: Int }

pub type Waits { pub readonly all: Set<Wait> }
  // No item waits on itself, directly or through others.
  claim every wait in @all { not leads(@all, wait.other, wait.id) }

spec data Chain { waits: List<Wait> }

// Whether these are real waits that run from the one item to the other, each beginning where the
// last one ended.
spec fn Chain.runs(self, all: Set<Wait>, from: Int, to: Int) -> Bool {
  (@waits.last()?.other else from) == to and every at, wait in @waits {
    all.has(wait) and wait.id == if at == 0 { from } else { @waits[at - 1].other }
  }
}

// Whether `from` is `to`, or waits on it, directly or through others.
pub spec fn leads(all: Set<Wait>, from: Int, to: Int) -> Bool {
  any chain: Chain { chain.runs(all, from, to) }
}

// Whether whatever waits on one of the group is in the group too.
spec fn is_closed(all: Set<Wait>, group: Set<Int>) -> Bool {
  every wait in all { group.has(wait.id) or not group.has(wait.other) }
}

pub fn Waits.new() -> Waits { Waits { all: Set() } }

// The item itself, and all that wait on it, directly or through others. It can't wait on these.
pub fn Waits.leading_to(self, id: Int) -> Set<Int> {
  claim every from: Int { result.has(from) == leads(@all, from, id) }
  claim result.has(id) and is_closed(@all, result)

  waiters = @by_other()
  found = graph.reachable([id], other => waiters.get(other) else [])
  proof found_in_turn(@all, found.keys(), id, found.size)
  prove every from: Int {
    every chain: Chain { found.has(from) or not chain.runs(@all, from, id) }
  } by {
    never_enters(@all, found, chain, from, id)
  }

  found
}

// For each item, those that wait on it directly.
fn Waits.by_other(self) -> Map<Int, List<Int>> {
  claim every it: Wait {
    @all.has(it) == (result.get(it.other) is some(ids) and ids.has(it.id))
  }

  var waiters = Map<Int, List<Int>>()
  for wait in @all {
    invariant every it: Wait {
      (@all.has(it) and not _rest.has(it))
        == (waiters.get(it.other) is some(ids) and ids.has(it.id))
    }

    waiters.get_or_insert(wait.other, []).push(wait.id)
  }

  waiters
}

// Returns false if it would close a circle.
pub fn Waits.add(edit self, wait: Wait) -> Bool {
  claim result == not leads(old @all, wait.other, wait.id)
  claim every it: Wait {
    @all.has(it) == ((old @all).has(it) or (result and it == wait))
  }

  claim if not result { identical(self, old self) }

  circular = @leading_to(wait.id)
  if circular.has(wait.other) { return false }

  @all.add(wait)
  proof makes_no_circle(old @all, @all, wait, circular)
  true
}

pub fn Waits.end_those_of(edit self, id: Int) {
  claim every it: Wait { @all.has(it) == ((old @all).has(it) and it.id != id) }

  @all.retain(wait => wait.id != id)
}

pub fn Waits.end_those_on(edit self, other: Int) {
  claim every it: Wait { @all.has(it) == ((old @all).has(it) and it.other != other) }

  @all.retain(wait => wait.other != other)
}

proof fn chain_leads(all: Set<Wait>, chain: Chain, from: Int, to: Int) {
  require chain.runs(all, from, to)
  claim leads(all, from, to)
}

proof fn leads_through(all: Set<Wait>, wait: Wait, to: Int) {
  require all.has(wait) and leads(all, wait.other, to)
  claim leads(all, wait.id, to)

  prove every chain: Chain {
    if chain.runs(all, wait.other, to) { leads(all, wait.id, to) }
  } by {
    chain_leads(all, Chain { waits: [wait] + chain.waits }, wait.id, to)
  }
}

// A search finds only what leads to its start, since each item waits on one that was found earlier.
proof fn found_in_turn(all: Set<Wait>, found: [Int], start: Int, count: Size) {
  require count <= found.size
  require every at, id in found {
    id == start or any earlier in 0..at { all.has(Wait { id, other: found[earlier] }) }
  }

  claim every at in 0..count { leads(all, found[at], start) }

  if count > 0 {
    found_in_turn(all, found, start, count - 1)
    id = found[count - 1]
    prove every earlier in 0..count - 1 {
      if all.has(Wait { id, other: found[earlier] }) { leads(all, id, start) }
    } by {
      leads_through(all, Wait { id, other: found[earlier] }, start)
    }
  }
}

proof fn never_enters(all: Set<Wait>, group: Set<Int>, chain: Chain, from: Int, to: Int) {
  require is_closed(all, group) and chain.runs(all, from, to)
  claim if group.has(to) {
    group.has(from) and every wait in chain.waits { group.has(wait.other) }
  }

  claim if not group.has(from) {
    every wait in chain.waits { not group.has(wait.id) }
  }

  decreases chain.waits.size

  if chain.waits.last() is some(last) {
    never_enters(all, group, Chain { waits: chain.waits[..chain.waits.size - 1] }, from, last.id)
  }
}

// The new wait leaves a group that no wait enters, so no circle can go through it.
proof fn makes_no_circle(before: Set<Wait>, after: Set<Wait>, added: Wait, group: Set<Int>) {
  require every wait in before { not leads(before, wait.other, wait.id) }
  require every wait: Wait { after.has(wait) == (before.has(wait) or wait == added) }
  require is_closed(before, group) and group.has(added.id) and not group.has(added.other)
  claim every wait in after { not leads(after, wait.other, wait.id) }

  prove every wait in after {
    every chain: Chain { not chain.runs(after, wait.other, wait.id) }
  } by {
    never_enters(after, group, chain, wait.other, wait.id)

    // So any circle has only the old waits, which have none.
    chain_leads(before, chain, wait.other, wait.id)
  }
}

// Waits that have no circle can be added again in any order.
pub proof fn fits_back_in(whole: Waits, part: Waits, wait: Wait) {
  require whole.all.has(wait) and every it in part.all { whole.all.has(it) }
  claim not leads(part.all, wait.other, wait.id)
}
