// A collection is hashed by what it holds, and not by the calls that got it there.
import bitset
import idmap
import random
import sorted
import ./helpers { bytes_of }

fn still_failing(recovered: [Int]) -> idmap.IdMap<Text> {
  var checks = idmap.IdMap<Text>.new()
  ids = ["disk", "dns", "ntp", "ssh"].map(name => checks.add(name))
  for position in recovered { _ = checks.remove(ids[position]) }
  checks
}

test "an alert is grouped whatever order its IdMap lost values in" {
  expect bytes_of(still_failing([2, 3])) == bytes_of(still_failing([3, 2]))
  expect bytes_of(still_failing([0, 1])) == bytes_of(still_failing([1, 0]))
}

type Collection = set | map | sorted_set | sorted_map | bit_set | heap | deque | id_map

// Returns the bytes of a collection that ends up with the numbers in `kept`. The seed chooses the
// order of its calls, wherever that isn't part of what it holds. Those in `gone` come and go.
fn filled(collection: Collection, kept: [u8], gone: [u8], seed: u64) -> List<u8> {
  var rng = random.new(seed), added = kept + gone, removed = copy gone
  rng.shuffle(edit added)
  rng.shuffle(edit removed)
  match collection {
    :set => {
      var set = Set.of(added)
      for n in removed { _ = set.swap_remove(n) }
      bytes_of(set)
    }
    :map => {
      var map = Map.of(added, n => (n, "{n}"))
      for n in removed { _ = map.swap_remove(n) }
      bytes_of(map)
    }
    :sorted_set => {
      var set = sorted.SortedSet.of(added)
      for n in removed { _ = set.remove(n) }
      bytes_of(set)
    }
    :sorted_map => {
      var map = sorted.SortedMap<u8, Text>.new()
      for n in added { _ = map.put(n, "{n}") }
      for n in removed { _ = map.remove(n) }
      bytes_of(map)
    }
    :bit_set => {
      var set = bitset.BitSet.new()
      for n in added { set.add(n) }
      for n in removed { set.remove(n) }
      bytes_of(set)
    }
    :heap => {
      var heap = Heap<u8>()
      for n in added { heap.push(n, (a, b) => a < b) }
      for n in removed { heap.retain(item => item != n, (a, b) => a < b) }
      bytes_of(heap)
    }
    :deque => {
      var deque = Deque<u8>()
      for n in removed + kept { deque.push_back(n) }
      for _ in removed { _ = deque.pop_front() }
      bytes_of(deque)
    }
    :id_map => {
      var map = idmap.IdMap<u8>.new()
      ids = Map.of(kept + gone, n => (n, map.add(n)))
      for n in removed { _ = map.remove(ids[n]) }
      bytes_of(map)
    }
  }
}

test "a collection's bytes depend on all that it holds, and on nothing else" (
  kept: Set<u8>,
  others: Set<u8>,
  seeds: (u64, u64),
) {
  collection = each(Collection.all)
  gone = others.difference(kept).keys()
  expected = filled(collection, kept.keys(), [], seeds.0)
  expect filled(collection, kept.keys(), gone, seeds.1) == expected
  for n in gone {
    expect filled(collection, kept.keys() + [n], [], seeds.0) != expected
  }
}
