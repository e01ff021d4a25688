// The order that a Heap's items are hashed in, and a SortedSet's.
import addr
import fingerprint { Fingerprinted }
import sorted
import time
import ./containers { Both, Container, Custom, Distinct, Hidden, Lent, NonEmpty, held }
import ./helpers { bytes_of, bytes_under, deque_of, holding, key, pieces, sorted_map_of, texts }
import ./nested { Probe, east, west }

type Usd = Decimal(2)
type Port = Int where 0 <= it <= 65_535
type Pid = distinct Int
type Tree = distinct List<Tree>

pub type Printed { probe: Probe }

Printed is Ordered

pub Printed is Shown, FromText {
  fn text(self) -> Text { "{@probe.region}" }
  fn read(_text: Str) -> Printed? { none }
}

fn timestamp(text: Str) -> time.Timestamp { time.Timestamp.read(text) else panic("it's valid") }

test "a SortedSet and a Heap are lists" {
  expect bytes_of(sorted.SortedSet.of([443, 80])) == holding(texts("l", ["n80", "n443"]))
  expect bytes_of(Heap.of([80, 443, 80].list(), (a, b) => a < b))
    == holding(texts("l", ["n443", "n80", "n80"]))
}

test "a SortedSet or a Heap of records is a list of them, sorted by their bytes" {
  first = texts("r", ["port", "n1", "region", "n2"])
  second = texts("r", ["port", "n2", "region", "n1"])
  expected = holding(pieces("l", [first, second]))
  expect held(each(Container.sorted_set, :heap), Probe { ..east, attempt: 3 }, west) == expected
}

// A Heap is always sorted by its items' bytes.

// Whether a Heap of the items is hashed as a list of them in order of their bytes, whether it
// stores them forward or backward.
fn is_sorted_in_a_heap<T: Fingerprinted + Copy>(items: List<T>) -> Bool {
  expected = holding(pieces("l", items.map(item => item.encoded().bytes).sorted()))
  [items, items.reversed()].all(stored => bytes_of(Heap.of(stored, (_, _) => false)) == expected)
}

test "a Heap is sorted by its items' bytes, whatever sort of value they are" {
  expect is_sorted_in_a_heap<Text>(["a", "b"]) and is_sorted_in_a_heap<Char>(['a', 'b'])
  expect is_sorted_in_a_heap([1, 2]) and is_sorted_in_a_heap([1.0, 2.0])
  expect is_sorted_in_a_heap([true, false]) and is_sorted_in_a_heap([1s, 2s])
  expect is_sorted_in_a_heap([Moment.epoch(), Moment.epoch() + 1s])
  expect is_sorted_in_a_heap<Usd>([1, 2]) and is_sorted_in_a_heap<Port>([1, 2])
  expect is_sorted_in_a_heap([Pid(1), Pid(2)]) and is_sorted_in_a_heap([Box.of(1), Box.of(2)])
  expect is_sorted_in_a_heap<(Port, Text)>([(1, "a"), (2, "b")])
  expect is_sorted_in_a_heap<Port?>([1, none])
  expect is_sorted_in_a_heap<List<Port>>([[1], [2]]) and is_sorted_in_a_heap<[Port; 1]>([[1], [2]])
  expect is_sorted_in_a_heap([Set.of([1]), Set.of([2])])
  expect is_sorted_in_a_heap([deque_of([1]), deque_of([2])])
  expect is_sorted_in_a_heap([Map.of_pairs([(1, 1)]), Map.of_pairs([(2, 2)])])
  expect is_sorted_in_a_heap([sorted.SortedSet.of([1]), sorted.SortedSet.of([2])])
  expect is_sorted_in_a_heap([addr.Addr.v4(1), addr.Addr.v4(2)])
  expect is_sorted_in_a_heap([timestamp("2026-01-09T00:00:00Z"), timestamp("2027-01-01T00:00:00Z")])
}

test "a Heap is sorted by its items' bytes, however deep in them the records are" {
  probes: List<Probe> = [east, west]
  lists: List<List<Probe>> = [[east], [west]]
  expect is_sorted_in_a_heap(probes.map(probe => (1, probe)))
  expect is_sorted_in_a_heap(probes.map(probe => (probe, 1)))
  expect is_sorted_in_a_heap(probes.map(probe => some(probe)))
  expect is_sorted_in_a_heap(lists) and is_sorted_in_a_heap<[Probe]>([lists[0], lists[1]])
  expect is_sorted_in_a_heap<[Probe; 1]>([[east], [west]])
  expect is_sorted_in_a_heap<read List<Probe>>([lists[0], lists[1]])
  expect is_sorted_in_a_heap(lists.map(items => deque_of(items)))
  expect is_sorted_in_a_heap(lists.map(items => Set.of(items)))
  expect is_sorted_in_a_heap(lists.map(items => Map.of(items, item => (item, 1))))
  expect is_sorted_in_a_heap(lists.map(items => Map.of(items, item => (1, item))))
  expect is_sorted_in_a_heap(probes.map(probe => Both<Probe>.by_position(probe, probe)))
  expect is_sorted_in_a_heap(probes.map(probe => Box<Probe>.of(probe)))
  expect is_sorted_in_a_heap(probes.map(probe => Frozen<Probe>.of(probe)))
  expect is_sorted_in_a_heap(lists.map(items => Distinct<Probe>(items)))
  expect is_sorted_in_a_heap<NonEmpty<Probe>>([[east], [west]])
  expect is_sorted_in_a_heap(lists.map(items => Lent<Probe>(items)))
  expect is_sorted_in_a_heap(lists.map(items => Hidden<Probe>(items)))
  expect is_sorted_in_a_heap(lists.map(items => Custom<Probe>(items)))
  expect is_sorted_in_a_heap(probes.map(probe => Printed { probe }))
  expect is_sorted_in_a_heap(probes.map(probe => MapEntry { key: 1, value: probe }))
  expect is_sorted_in_a_heap(lists.map(items => sorted_map_of(Map.of(items, item => (1, item)))))
  expect is_sorted_in_a_heap(lists.map(items => sorted.SortedSet.of(items)))
  expect is_sorted_in_a_heap(lists.map(items => Heap.of(items, (x, y) => x < y)))
  expect is_sorted_in_a_heap([Tree([]), Tree([Tree([])])])
}

data PortsClosed { ports: Heap<Int> }

fn ports_closed(replies: [Int]) -> PortsClosed {
  var ports = Heap<Int>()
  for port in replies { ports.push(port, (a, b) => a < b) }
  PortsClosed { ports }
}

test "an alert is grouped whatever order its Heap was filled in" {
  expect fingerprint.of(ports_closed([22, 80, 443]), key)
    == fingerprint.of(ports_closed([22, 443, 80]), key)
}

data SlowHosts { worst_first: Heap<Text>, latency: Map<Text, Int> }

SlowHosts is Fingerprinted { latency as :volatile }

fn slow_hosts(db1: Int, db2: Int) -> SlowHosts {
  latency = Map<Text, Int>.of_pairs([("db1", db1), ("db2", db2)])
  SlowHosts { worst_first: Heap.of(latency.keys(), (a, b) => latency[a] > latency[b]), latency }
}

test "an alert is grouped even if a volatile field orders its Heap" {
  expect fingerprint.of(slow_hosts(900, 700), key) == fingerprint.of(slow_hosts(700, 900), key)
}

// A SortedSet is only sorted by its items' bytes where its own order might split an alert's
// repeats.

// Whether a SortedSet is hashed in its own order, if that isn't the order of its items' bytes.
fn keeps_its_order<T: Fingerprinted + Key + Ordered + Copy + Owned>(item: T) -> Bool {
  items: List<(Int, T)> = [(-2, item), (-1, item)]
  bytes_of(sorted.SortedSet.of(items)) == bytes_of(items)
}

test "a SortedSet keeps its own order if it has no record from outside std" {
  dates = [time.Date { year: 2026, month: 1, day: 9 }, time.Date { year: 2027, month: 1, day: 1 }]
  expect bytes_of(sorted.SortedSet.of(dates)) == bytes_of(dates)
  expect bytes_of(sorted.SortedSet<Port>.of([443, 80])) == holding(texts("l", ["n80", "n443"]))
  expect keeps_its_order<Text>("a") and keeps_its_order<Char>('a') and keeps_its_order(true)
  expect keeps_its_order(1s) and keeps_its_order(Moment.epoch())
  expect keeps_its_order<Usd>(1) and keeps_its_order<Port>(1)
  expect keeps_its_order(Pid(1)) and keeps_its_order(Box.of(1))
  expect keeps_its_order<List<Port>>([1]) and keeps_its_order<[Port; 1]>([1])
  expect keeps_its_order(timestamp("2026-01-09T00:00:00Z"))
}

// Whether a SortedSet goes by its items' bytes, which put -1 before -2, and not by its own order.
fn is_sorted_by_bytes<T: Fingerprinted + Key + Ordered + Copy>(item: T) -> Bool {
  var set = sorted.SortedSet<(Int, T)>.new()
  for n in [-2, -1] { _ = set.add((n, item)) }
  expected: List<(Int, T)> = [(-1, item), (-2, item)]
  bytes_of(set) == bytes_of(expected)
}

test "a SortedSet is sorted by its items' bytes, however deep in them the records are" {
  items: List<Probe> = [east]
  expect is_sorted_by_bytes(east) and is_sorted_by_bytes((east, 1))
  expect is_sorted_by_bytes(items) and is_sorted_by_bytes<[Probe]>(items)
  expect is_sorted_by_bytes<[Probe; 1]>([east]) and is_sorted_by_bytes<read List<Probe>>(items)
  expect is_sorted_by_bytes(Box<Probe>.of(east)) and is_sorted_by_bytes(Frozen<Probe>.of(east))
  expect is_sorted_by_bytes(Distinct<Probe>(items)) and is_sorted_by_bytes<NonEmpty<Probe>>(items)
  expect is_sorted_by_bytes(Lent<Probe>(items)) and is_sorted_by_bytes(Hidden<Probe>(items))
  expect is_sorted_by_bytes(Custom<Probe>(items)) and is_sorted_by_bytes(Printed { probe: east })
  expect is_sorted_by_bytes(Tree([]))
}

test "a SortedSet that keeps its own order loses it if a part of its items is ignored" {
  expected = holding(pieces("l", [texts("r", ["1", "n80"]), texts("r", ["1", "n443"])]))
  expect held(:sorted_set, (each(1, 3), 80), (2, 443), "ignore value.0") == expected

  day = time.Date { year: 2027, month: 1, day: 7 }
  other = time.Date { year: 2026, month: 2, day: 7 }
  expect held(:sorted_set, day, other, "ignore value.year")
    == held(:sorted_set, day, time.Date { ..other, year: 2028 }, "ignore value.year")
}

test "a SortedSet that no rule reaches keeps its own order" {
  ports = sorted.SortedSet.of([443, 80])
  expect bytes_under("ignore value.1", (ports, 1))
    == holding(pieces("r", ["0", texts("l", ["n80", "n443"])]))
}

test "a rule about a map's labels doesn't reorder a SortedSet in its values" {
  ports = Map<Text, sorted.SortedSet<Int>>.of_pairs([("db1", sorted.SortedSet.of([443, 80]))])
  expect bytes_under("ignore value[db2]", ports) == bytes_of(ports)
}
