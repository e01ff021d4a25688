// Rules 1, 2 and 4 in NOTES.md, for a record that's held in each type that the package accepts.
import fingerprint { Fingerprinted }
import sorted
import ./containers { Both, Container, Custom, Distinct, Hidden, Lent, NonEmpty, held }
import ./helpers { bytes_of, deque_of, holding, pieces, sorted_map_of, texts }

// The volatile field is first, so it's what orders a Probe.
data Probe { attempt: u8, region: u8, port: u8 }
data Reordered { port: u8, region: u8, attempt: u8 }

Probe is Ordered
Reordered is Ordered
Probe is Fingerprinted { attempt as :volatile }
Reordered is Fingerprinted { attempt as :volatile }

fn Probe.reordered(self) -> Reordered {
  Reordered { port: @port, region: @region, attempt: @attempt }
}

const east = Probe { attempt: 1, region: 2, port: 1 }
const west = Probe { attempt: 2, region: 1, port: 2 }

test "the order of a held record's fields doesn't matter" (a: Probe, b: Probe) {
  for container in Container.all {
    expect held(container, a, b) == held(container, a.reordered(), b.reordered())
  }
}

// The new names sort the other way.
data Renamed { attempt: u8, area: u8, socket: u8 }

Renamed is Ordered

Renamed is Fingerprinted {
  attempt as :volatile, area as :formerly("region"), socket as :formerly("port")
}

fn Probe.renamed(self) -> Renamed { Renamed { attempt: @attempt, area: @region, socket: @port } }

test "a held record's fields go by their former names" (a: Probe, b: Probe) {
  for container in Container.all {
    expect held(container, a, b) == held(container, a.renamed(), b.renamed())
  }
}

test "a held record's volatile fields don't matter" (first: u8, second: u8) {
  for container in Container.all {
    expect held(container, Probe { ..east, attempt: first }, Probe { ..west, attempt: second })
      == held(container, east, west)
  }
}

test "neither matters when it changes which record is less" {
  container = each(Container.all)
  later = Probe { ..east, attempt: 3 }
  expect held(container, later, west) == held(container, east, west)
  expect held(container, later, west) == held(container, later.reordered(), west.reordered())
}

test "a held record's other fields do matter" {
  container = each(Container.all)
  expect held(container, Probe { ..east, region: 3 }, west) != held(container, east, west)
  expect held(container, east, Probe { ..west, port: 3 }) != held(container, east, west)
}

test "a SortedSet or a Heap of records is a list of them, sorted by their bytes" {
  first = texts("r", ["port", "n1", "region", "n2"])
  second = texts("r", ["port", "n2", "region", "n1"])
  expected = holding(pieces("l", [first, second]))
  expect held(each(Container.sorted_set, :heap), Probe { ..east, attempt: 3 }, west) == expected
}

// This is one of the other rules in NOTES.md.
test "records that differ only in volatile fields each count, even in a set" {
  container = each(Container.set, :sorted_set, :heap)
  again = Probe { ..east, attempt: 2 }
  expect held(container, east, again) == held(container, again, Probe { ..east, attempt: 3 })
  expect not [bytes_of(Set.of([east])), bytes_of([east])].has(held(container, east, again))
}

// Whether a Heap of the two values has the same bytes, whichever comes first.
fn loses_its_order<T: Fingerprinted>(take items: List<T>) -> Bool {
  var heap = Heap.of(items, (_, _) => false)
  before = heap_bytes(heap)
  var swapped = heap.into_list()
  swapped.reverse()
  before == heap_bytes(Heap.of(swapped, (_, _) => false))
}

fn heap_bytes<T: Fingerprinted>(heap: Heap<T>) -> List<u8> { Fingerprinted.encoded(heap).bytes }

pub type Printed { probe: Probe }

pub Printed is Shown, FromText {
  fn text(self) -> Text { "{@probe.region}" }
  fn read(_text: Str) -> Printed? { none }
}

type Tree = distinct List<Tree>

test "a Heap's order is ignored however deep in its items the records are" {
  probes: List<Probe> = [east, west]
  lists: List<List<Probe>> = [[east], [west]]
  expect loses_its_order(probes.map(probe => (1, probe)))
  expect loses_its_order(probes.map(probe => (probe, 1)))
  expect loses_its_order(probes.map(probe => some(probe)))
  expect loses_its_order(lists) and loses_its_order<[Probe]>([lists[0], lists[1]])
  expect loses_its_order<[Probe; 1]>([[east], [west]])
  expect loses_its_order<read List<Probe>>([lists[0], lists[1]])
  expect loses_its_order(lists.map(items => deque_of(items)))
  expect loses_its_order(lists.map(items => Set.of(items)))
  expect loses_its_order(lists.map(items => Map.of(items, item => (item, 1))))
  expect loses_its_order(lists.map(items => Map.of(items, item => (1, item))))
  expect loses_its_order(probes.map(probe => Both<Probe>.by_position(probe, probe)))
  expect loses_its_order(probes.map(probe => Box<Probe>.of(probe)))
  expect loses_its_order(probes.map(probe => Frozen<Probe>.of(probe)))
  expect loses_its_order(lists.map(items => Distinct<Probe>(items)))
  expect loses_its_order<NonEmpty<Probe>>([[east], [west]])
  expect loses_its_order(lists.map(items => Lent<Probe>(items)))
  expect loses_its_order(lists.map(items => Hidden<Probe>(items)))
  expect loses_its_order(lists.map(items => Custom<Probe>(items)))
  expect loses_its_order(probes.map(probe => Printed { probe }))
  expect loses_its_order(probes.map(probe => MapEntry { key: 1, value: probe }))
  expect loses_its_order(probes.map(probe => sorted_map_of(Map<Int, Probe>.of_pairs([(1, probe)]))))
  expect loses_its_order(lists.map(items => sorted.SortedSet.of(items)))
  expect loses_its_order(lists.map(items => Heap.of(items, (x, y) => x < y)))
  expect loses_its_order([Tree([]), Tree([Tree([])])])
}

// Whether a SortedSet goes by its items' bytes, which put -1 before -2, and not by its own order.
fn is_sorted_by_bytes<T: Fingerprinted + Key + Ordered + Copy>(item: T) -> Bool {
  var set = sorted.SortedSet<(Int, T)>.new()
  for n in [-2, -1] { _ = set.add((n, item)) }
  expected: List<(Int, T)> = [(-1, item), (-2, item)]
  bytes_of(set) == bytes_of(expected)
}

Printed is Ordered

test "so is a SortedSet's" {
  items: List<Probe> = [east]
  expect is_sorted_by_bytes(east) and is_sorted_by_bytes((east, 1))
  expect is_sorted_by_bytes(items) and is_sorted_by_bytes<[Probe]>(items)
  expect is_sorted_by_bytes<[Probe; 1]>([east]) and is_sorted_by_bytes<read List<Probe>>(items)
  expect is_sorted_by_bytes(Box<Probe>.of(east)) and is_sorted_by_bytes(Frozen<Probe>.of(east))
  expect is_sorted_by_bytes(Distinct<Probe>(items)) and is_sorted_by_bytes<NonEmpty<Probe>>(items)
  expect is_sorted_by_bytes(Lent<Probe>(items)) and is_sorted_by_bytes(Hidden<Probe>(items))
  expect is_sorted_by_bytes(Custom<Probe>(items)) and is_sorted_by_bytes(Printed { probe: east })
  expect is_sorted_by_bytes(Tree([]))
}
