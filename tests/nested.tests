// Rules 1, 2 and 4 in NOTES.md, for a record that's held in each type that the package accepts.
import fingerprint { Fingerprinted }
import idmap
import sorted
import ./helpers { bytes_of, deque_of, holding, pieces, sorted_map_of, texts }

// The volatile field is first, so it's what orders a Probe.
data Probe { attempt: u8, region: u8, port: u8 }
data Reordered { port: u8, region: u8, attempt: u8 }

Probe is Ordered
Reordered is Ordered
Probe is Fingerprinted { attempt as :volatile }
Reordered is Fingerprinted { attempt as :volatile }

fn Probe.reordered(self) -> Reordered {
  Reordered { port: @port, region: @region, attempt: @attempt }
}

data Pair<T> { first: T, second: T }
type Both<T> = by_position(T, T) | by_name(first: T, second: T)
type Distinct<T> = distinct List<T>
type NonEmpty<T> = List<T> where it.size > 0
data Borrower<T> { items: read List<T> }
pub type Lent<T> { items: List<T> }
pub type Hidden<T> { items: List<T> }
pub type Custom<T> { items: List<T> }

pub Lent<T: Fingerprinted> is Fingerprinted { may read }

pub Hidden<T: Copy + Owned> is StandIn {
  fn stand_in(self) -> List<T> { copy @items }
  fn from_stand_in(take items: List<T>) -> Hidden<T>? { Hidden { items } }
}

pub Custom<T: Fingerprinted> is Fingerprinted {
  fn encoded(self) -> fingerprint.Encoded { Fingerprinted.encoded(@items) }
}

type Holder =
  | record
  | tuple
  | optional
  | list
  | slice
  | array
  | deque
  | set
  | map_key
  | map_value
  | case_by_position
  | case_by_name
  | box
  | frozen
  | distinct_type
  | refined_type
  | borrow
  | private_fields
  | stand_in
  | own_encoding
  | id_map
  | sorted_map_key
  | sorted_map_value
  | sorted_set
  | heap

// Returns the bytes of an alert that has the two values in the holder.
fn held<T: Fingerprinted + Key + Ordered + Copy + Owned>(holder: Holder, a: T, b: T) -> List<u8> {
  items: List<T> = [a, b]
  match holder {
    :record => bytes_of(Pair { first: a, second: b })
    :tuple => bytes_of((a, b))
    :optional => bytes_of((some(a), some(b)))
    :list => bytes_of(items)
    :slice => bytes_of<[T]>(items)
    :array => bytes_of<[T; 2]>([a, b])
    :deque => bytes_of(deque_of(items))
    :set => bytes_of(Set.of(items))
    :map_key => bytes_of(Map<T, Int>.of_pairs([(a, 1), (b, 2)]))
    :map_value => bytes_of(Map<Int, T>.of_pairs([(1, a), (2, b)]))
    :case_by_position => bytes_of(Both<T>.by_position(a, b))
    :case_by_name => bytes_of(Both<T>.by_name(a, b))
    :box => bytes_of((Box<T>.of(a), Box<T>.of(b)))
    :frozen => bytes_of((Frozen<T>.of(a), Frozen<T>.of(b)))
    :distinct_type => bytes_of(Distinct<T>(items))
    :refined_type => bytes_of<NonEmpty<T>>(items)
    :borrow => bytes_of(Borrower { items })
    :private_fields => bytes_of(Lent { items })
    :stand_in => bytes_of(Hidden { items })
    :own_encoding => bytes_of(Custom { items })
    :id_map => {
      var map = idmap.IdMap<T>.new()
      for item in items { _ = map.add(item) }
      bytes_of(map)
    }
    :sorted_map_key => bytes_of(sorted_map_of(Map<T, Int>.of_pairs([(a, 1), (b, 2)])))
    :sorted_map_value => bytes_of(sorted_map_of(Map<Int, T>.of_pairs([(1, a), (2, b)])))
    :sorted_set => bytes_of(sorted.SortedSet.of(items))
    :heap => bytes_of(Heap.of(items, (x, y) => x < y))
  }
}

const east = Probe { attempt: 1, region: 2, port: 1 }
const west = Probe { attempt: 2, region: 1, port: 2 }

test "the order of a held record's fields doesn't matter" (a: Probe, b: Probe) {
  for holder in Holder.all {
    expect held(holder, a, b) == held(holder, a.reordered(), b.reordered())
  }
}

// The new names sort the other way.
data Renamed { attempt: u8, area: u8, socket: u8 }

Renamed is Ordered

Renamed is Fingerprinted {
  attempt as :volatile, area as :formerly("region"), socket as :formerly("port")
}

fn Probe.renamed(self) -> Renamed { Renamed { attempt: @attempt, area: @region, socket: @port } }

test "a held record's fields go by their former names" (a: Probe, b: Probe) {
  for holder in Holder.all {
    expect held(holder, a, b) == held(holder, a.renamed(), b.renamed())
  }
}

test "a held record's volatile fields don't matter" (first: u8, second: u8) {
  for holder in Holder.all {
    expect held(holder, Probe { ..east, attempt: first }, Probe { ..west, attempt: second })
      == held(holder, east, west)
  }
}

test "neither matters when it changes which record is less" {
  holder = each(Holder.all)
  later = Probe { ..east, attempt: 3 }
  expect held(holder, later, west) == held(holder, east, west)
  expect held(holder, later, west) == held(holder, later.reordered(), west.reordered())
}

test "a held record's other fields do matter" {
  holder = each(Holder.all)
  expect held(holder, Probe { ..east, region: 3 }, west) != held(holder, east, west)
  expect held(holder, east, Probe { ..west, port: 3 }) != held(holder, east, west)
}

test "a SortedSet or a Heap of records is a list of them, sorted by their bytes" {
  first = texts("r", ["port", "n1", "region", "n2"])
  second = texts("r", ["port", "n2", "region", "n1"])
  expected = holding(pieces("l", [first, second]))
  expect held(each(Holder.sorted_set, :heap), Probe { ..east, attempt: 3 }, west) == expected
}

// This is one of the other rules in NOTES.md.
test "records that differ only in volatile fields each count, even in a set" {
  holder = each(Holder.set, :sorted_set, :heap)
  again = Probe { ..east, attempt: 2 }
  expect held(holder, east, again) == held(holder, again, Probe { ..east, attempt: 3 })
  expect not [bytes_of(Set.of([east])), bytes_of([east])].has(held(holder, east, again))
}

// Whether a Heap of the two values has the same bytes, whichever comes first.
fn loses_its_order<T: Fingerprinted>(take items: List<T>) -> Bool {
  var heap = Heap.of(items, (_, _) => false)
  before = heap_bytes(heap)
  var swapped = heap.into_list()
  swapped.reverse()
  before == heap_bytes(Heap.of(swapped, (_, _) => false))
}

fn heap_bytes<T: Fingerprinted>(heap: Heap<T>) -> List<u8> { Fingerprinted.encoded(heap).bytes }

pub type Printed { probe: Probe }

pub Printed is Shown, FromText {
  fn text(self) -> Text { "{@probe.region}" }
  fn read(_text: Str) -> Printed? { none }
}

type Tree = distinct List<Tree>

test "a Heap's order is ignored however deep in its items the records are" {
  probes: List<Probe> = [east, west]
  lists: List<List<Probe>> = [[east], [west]]
  expect loses_its_order(probes.map(probe => (1, probe)))
  expect loses_its_order(probes.map(probe => (probe, 1)))
  expect loses_its_order(probes.map(probe => some(probe)))
  expect loses_its_order(lists) and loses_its_order<[Probe]>([lists[0], lists[1]])
  expect loses_its_order<[Probe; 1]>([[east], [west]])
  expect loses_its_order<read List<Probe>>([lists[0], lists[1]])
  expect loses_its_order(lists.map(items => deque_of(items)))
  expect loses_its_order(lists.map(items => Set.of(items)))
  expect loses_its_order(lists.map(items => Map.of(items, item => (item, 1))))
  expect loses_its_order(lists.map(items => Map.of(items, item => (1, item))))
  expect loses_its_order(probes.map(probe => Both<Probe>.by_position(probe, probe)))
  expect loses_its_order(probes.map(probe => Box<Probe>.of(probe)))
  expect loses_its_order(probes.map(probe => Frozen<Probe>.of(probe)))
  expect loses_its_order(lists.map(items => Distinct<Probe>(items)))
  expect loses_its_order<NonEmpty<Probe>>([[east], [west]])
  expect loses_its_order(lists.map(items => Lent { items }))
  expect loses_its_order(lists.map(items => Hidden { items }))
  expect loses_its_order(lists.map(items => Custom { items }))
  expect loses_its_order(probes.map(probe => Printed { probe }))
  expect loses_its_order(probes.map(probe => MapEntry { key: 1, value: probe }))
  expect loses_its_order(probes.map(probe => sorted_map_of(Map<Int, Probe>.of_pairs([(1, probe)]))))
  expect loses_its_order(lists.map(items => sorted.SortedSet.of(items)))
  expect loses_its_order(lists.map(items => Heap.of(items, (x, y) => x < y)))
  expect loses_its_order([Tree([]), Tree([Tree([])])])
}

// Whether a SortedSet goes by its items' bytes, which put -1 before -2, and not by its own order.
fn is_sorted_by_bytes<T: Fingerprinted + Key + Ordered + Copy>(item: T) -> Bool {
  var set = sorted.SortedSet<(Int, T)>.new()
  for n in [-2, -1] { _ = set.add((n, item)) }
  expected: List<(Int, T)> = [(-1, item), (-2, item)]
  bytes_of(set) == bytes_of(expected)
}

Printed is Ordered
Lent is Ordered
Hidden is Ordered
Custom is Ordered

test "so is a SortedSet's" {
  items: List<Probe> = [east]
  expect is_sorted_by_bytes(east) and is_sorted_by_bytes((east, 1))
  expect is_sorted_by_bytes(items) and is_sorted_by_bytes<[Probe]>(items)
  expect is_sorted_by_bytes<[Probe; 1]>([east]) and is_sorted_by_bytes<read List<Probe>>(items)
  expect is_sorted_by_bytes(Box<Probe>.of(east)) and is_sorted_by_bytes(Frozen<Probe>.of(east))
  expect is_sorted_by_bytes(Distinct<Probe>(items)) and is_sorted_by_bytes<NonEmpty<Probe>>(items)
  expect is_sorted_by_bytes(Lent { items }) and is_sorted_by_bytes(Hidden { items })
  expect is_sorted_by_bytes(Custom { items }) and is_sorted_by_bytes(Printed { probe: east })
  expect is_sorted_by_bytes(Tree([]))
}
