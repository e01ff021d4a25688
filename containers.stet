// A line for each standard type that holds other values. A path passes through all of them.
//
// `encoded_under` repeats `encoded`, so that a value which no rule reaches needs no lookups. A line
// is for one type, so those for a slice, a List, an array and a Deque have to repeat each other.

part of fingerprint

Optional<T: Fingerprinted> is Fingerprinted {
  fn encoded(self) -> Encoded {
    if self is some(value) { encoding.present(value.encoded()) } else { encoding.absent() }
  }

  fn path_target(walk: Walk) -> Target fails Problem { T.path_target(walk) }

  fn encoded_under(self, chosen: Selection) -> Encoded {
    value = self else return encoding.absent()
    encoding.present(value.encoded_under(chosen))
  }
}

Read<T: Fingerprinted> is Fingerprinted {
  sorts_by_bytes = T.sorts_by_bytes
  is_text = T.is_text

  fn encoded(self) -> Encoded { T.encoded(self) }

  fn path_target(walk: Walk) -> Target fails Problem { T.path_target(walk) }

  fn encoded_under(self, chosen: Selection) -> Encoded { T.encoded_under(self, chosen) }
}

Slice<T: Fingerprinted> is Fingerprinted {
  sorts_by_bytes = T.sorts_by_bytes

  fn encoded(self) -> Encoded { encoding.list(@map(item => item.encoded())) }

  fn path_target(walk: Walk) -> Target fails Problem { T.path_target(walk) }

  fn encoded_under(self, chosen: Selection) -> Encoded {
    encoding.list(@map(item => item.encoded_under(chosen)))
  }
}

List<T: Fingerprinted> is Fingerprinted {
  sorts_by_bytes = T.sorts_by_bytes

  fn encoded(self) -> Encoded { encoding.list(@map(item => item.encoded())) }

  fn path_target(walk: Walk) -> Target fails Problem { T.path_target(walk) }

  fn encoded_under(self, chosen: Selection) -> Encoded {
    encoding.list(@map(item => item.encoded_under(chosen)))
  }
}

Array<T: Fingerprinted, n> is Fingerprinted {
  sorts_by_bytes = T.sorts_by_bytes

  fn encoded(self) -> Encoded { encoding.list(@map(item => item.encoded())) }

  fn path_target(walk: Walk) -> Target fails Problem { T.path_target(walk) }

  fn encoded_under(self, chosen: Selection) -> Encoded {
    encoding.list(@map(item => item.encoded_under(chosen)))
  }
}

Deque<T: Fingerprinted> is Fingerprinted {
  fn encoded(self) -> Encoded { encoding.list(@map(item => item.encoded())) }

  fn path_target(walk: Walk) -> Target fails Problem { T.path_target(walk) }

  fn encoded_under(self, chosen: Selection) -> Encoded {
    encoding.list(@map(item => item.encoded_under(chosen)))
  }
}

Set<T: Fingerprinted> is Fingerprinted {
  fn encoded(self) -> Encoded { encoding.set(@map(item => item.encoded())) }

  fn path_target(walk: Walk) -> Target fails Problem { T.path_target(walk) }

  fn encoded_under(self, chosen: Selection) -> Encoded {
    encoding.set(@map(item => item.encoded_under(chosen)))
  }
}

Map<K: Fingerprinted, V: Fingerprinted> is Fingerprinted {
  fn encoded(self) -> Encoded {
    encoding.map(@map((key, value) => encoding.list([key.encoded(), value.encoded()])))
  }

  fn path_target(walk: Walk) -> Target fails Problem {
    if walk.names.is_empty() { Target { may_have_labels: K.is_text } } else { V.path_target(walk) }
  }

  fn encoded_under(self, chosen: Selection) -> Encoded { encoding.map(kept_entries(self, chosen)) }
}

// This is apart from `encoded_under` so that proved.stet can make a claim about its list.
internal fn kept_entries<K: Fingerprinted + Key, V: Fingerprinted>(
  map: Map<K, V>,
  chosen: Selection,
) -> List<Encoded> {
  for_values = chosen.for_map_values()
  map.filter_map((key, value) => {
    name = key.encoded()
    if K.is_text and not chosen.labels.keeps(name.contents()) { return none }
    kept = if for_values is some(inner) { value.encoded_under(inner) } else { value.encoded() }
    encoding.list([name, kept])
  })
}

// Its stand-in is a Map. Without this line, a path couldn't enter it.
sorted.SortedMap<K: Fingerprinted + Key + Ordered + Copy + Owned, V: Fingerprinted + Copy + Owned> is Fingerprinted {
  fn encoded(self) -> Encoded { @stand_in().encoded() }

  fn path_target(walk: Walk) -> Target fails Problem { Map<K, V>.path_target(walk) }

  fn encoded_under(self, chosen: Selection) -> Encoded { @stand_in().encoded_under(chosen) }
}

sorted.SortedSet<T: Fingerprinted + Key + Ordered + Copy> is Fingerprinted {
  // Always sorting by bytes would be simpler, but would change fingerprints that teams already
  // have, as for a SortedSet of ports.
  fn encoded(self) -> Encoded {
    items = @keys().map(item => item.encoded())
    encoding.list(if T.sorts_by_bytes { items.sorted() } else { items })
  }

  fn path_target(walk: Walk) -> Target fails Problem { T.path_target(walk) }

  // The set's own order could depend on what's left out, as it could on a volatile field.
  fn encoded_under(self, chosen: Selection) -> Encoded {
    encoding.list(@keys().map(item => item.encoded_under(chosen)).sorted())
  }
}

// The order that it stores its items in depends on the order that they were pushed in.
Heap<T: Fingerprinted> is Fingerprinted {
  fn encoded(self) -> Encoded {
    encoding.list(@unordered().map(item => item.encoded()).sorted())
  }

  fn path_target(walk: Walk) -> Target fails Problem { T.path_target(walk) }

  fn encoded_under(self, chosen: Selection) -> Encoded {
    encoding.list(@unordered().map(item => item.encoded_under(chosen)).sorted())
  }
}

// Its stand-in shows what was removed, and in which order. This is what that would be if nothing
// had been, so the list of free slots is always empty.
idmap.IdMap<T: Fingerprinted> is Fingerprinted {
  fn encoded(self) -> Encoded { encoded_id_map(self, value => value.encoded()) }

  fn path_target(walk: Walk) -> Target fails Problem { T.path_target(walk) }

  fn encoded_under(self, chosen: Selection) -> Encoded {
    encoded_id_map(self, value => value.encoded_under(chosen))
  }
}

fn encoded_id_map<T: Fingerprinted>(map: idmap.IdMap<T>, encode: fn(T) -> Encoded) -> Encoded {
  var entries = List<(u64, Encoded)>()
  for position, value in map.values {
    id = map.id_at(position)
    entries.push((id.number(), pair(Fingerprinted.encoded(id), encode(value))))
  }

  entries.sort_by(((number, _)) => number)
  pair(encoding.list(entries.map(((_, entry)) => entry)), encoding.list([]))
}

// Returns what a tuple of the two values would be encoded as.
fn pair(first: Encoded, second: Encoded) -> Encoded {
  encoding.record([Field { name: "0", value: first }, Field { name: "1", value: second }])
}
