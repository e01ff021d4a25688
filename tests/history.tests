// A collection is hashed by what it holds, and not by the calls that got it there.
import fingerprint { Fingerprinted, TeamKey }
import idmap
import ./helpers { bytes_of }

const key = TeamKey.from_bytes([7; 16])

data PortsClosed { ports: Heap<Int> }

fn ports_closed(replies: [Int]) -> PortsClosed {
  var ports = Heap<Int>()
  for port in replies { ports.push(port, (a, b) => a < b) }
  PortsClosed { ports }
}

test "an alert is grouped whatever order its Heap was filled in" {
  expect fingerprint.of(ports_closed([22, 80, 443]), key)
    == fingerprint.of(ports_closed([22, 443, 80]), key)
}

data SlowHosts { worst_first: Heap<Text>, latency: Map<Text, Int> }

SlowHosts is Fingerprinted { latency as :volatile }

fn slow_hosts(db1: Int, db2: Int) -> SlowHosts {
  latency = Map<Text, Int>.of_pairs([("db1", db1), ("db2", db2)])
  SlowHosts { worst_first: Heap.of(latency.keys(), (a, b) => latency[a] > latency[b]), latency }
}

test "an alert is grouped even if a volatile field orders its Heap" {
  expect fingerprint.of(slow_hosts(900, 700), key) == fingerprint.of(slow_hosts(700, 900), key)
}

fn still_failing(recovered: [Int]) -> idmap.IdMap<Text> {
  var checks = idmap.IdMap<Text>.new()
  ids = ["disk", "dns", "ntp", "ssh"].map(name => checks.add(name))
  for position in recovered { _ = checks.remove(ids[position]) }
  checks
}

test "an alert is grouped whatever order its IdMap lost values in" {
  expect bytes_of(still_failing([2, 3])) == bytes_of(still_failing([3, 2]))
  expect bytes_of(still_failing([0, 1])) == bytes_of(still_failing([1, 0]))
}
