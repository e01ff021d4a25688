// Rules 1, 2 and 4 in NOTES.md, for a record that's held in each type that the package accepts.
import fingerprint { Fingerprinted }
import ./containers { Container, held }
import ./helpers { bytes_of }

// The volatile field is first, so it's what orders a Probe.
pub data Probe { attempt: u8, region: u8, port: u8 }
data Reordered { port: u8, region: u8, attempt: u8 }

Probe is Ordered
Reordered is Ordered
Probe is Fingerprinted { attempt as :volatile }
Reordered is Fingerprinted { attempt as :volatile }

fn Probe.reordered(self) -> Reordered {
  Reordered { port: @port, region: @region, attempt: @attempt }
}

pub const east = Probe { attempt: 1, region: 2, port: 1 }
pub const west = Probe { attempt: 2, region: 1, port: 2 }

test "the order of a held record's fields doesn't matter" (a: Probe, b: Probe) {
  for container in Container.all {
    expect held(container, a, b) == held(container, a.reordered(), b.reordered())
  }
}

// The new names sort the other way.
data Renamed { attempt: u8, area: u8, socket: u8 }

Renamed is Ordered

Renamed is Fingerprinted {
  attempt as :volatile, area as :formerly("region"), socket as :formerly("port")
}

fn Probe.renamed(self) -> Renamed { Renamed { attempt: @attempt, area: @region, socket: @port } }

test "a held record's fields go by their former names" (a: Probe, b: Probe) {
  for container in Container.all {
    expect held(container, a, b) == held(container, a.renamed(), b.renamed())
  }
}

test "a held record's volatile fields don't matter" (first: u8, second: u8) {
  for container in Container.all {
    expect held(container, Probe { ..east, attempt: first }, Probe { ..west, attempt: second })
      == held(container, east, west)
  }
}

test "volatile fields and declared order don't matter, even if they order held records" {
  container = each(Container.all)
  later = Probe { ..east, attempt: 3 }
  expect held(container, later, west) == held(container, east, west)
  expect held(container, later, west) == held(container, later.reordered(), west.reordered())
}

test "a held record's fields matter if they aren't volatile" {
  container = each(Container.all)
  expect held(container, Probe { ..east, region: 3 }, west) != held(container, east, west)
  expect held(container, east, Probe { ..west, port: 3 }) != held(container, east, west)
}

// This is one of the other rules in NOTES.md.
test "records that differ only in volatile fields each count, even in a set" {
  container = each(Container.set, :sorted_set, :heap)
  again = Probe { ..east, attempt: 2 }
  expect held(container, east, again) == held(container, again, Probe { ..east, attempt: 3 })
  expect not [bytes_of(Set.of([east])), bytes_of([east])].has(held(container, east, again))
}
