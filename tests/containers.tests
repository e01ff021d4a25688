// Each way that an alert can hold other values. To test a new one, add a row and an arm to `held`.
import fingerprint { Fingerprinted }
import sorted
import ./helpers { bytes_of, bytes_under, deque_of, id_map_of, sorted_map_of }

data Pair<T> { first: T, second: T }
pub type Both<T> = by_position(T, T) | by_name(first: T, second: T)
pub type Distinct<T> = distinct List<T>
pub type NonEmpty<T> = List<T> where it.size > 0
data Borrower<T> { items: read List<T> }

// These three have a private field, and differ in how they let it be hashed.
pub type Lent<T> { items: List<T> }
pub type Hidden<T> { items: List<T> }
pub type Custom<T> { items: List<T> }

pub fn Lent.new(take items: List<T>) -> Lent<T> { Lent { items } }
pub fn Hidden.new(take items: List<T>) -> Hidden<T> { Hidden { items } }
pub fn Custom.new(take items: List<T>) -> Custom<T> { Custom { items } }

Lent is Ordered
Hidden is Ordered
Custom is Ordered

pub Lent<T: Fingerprinted> is Fingerprinted { may read }

pub Hidden<T: Copy + Owned> is StandIn {
  fn stand_in(self) -> List<T> { copy @items }
  fn from_stand_in(take items: List<T>) -> Hidden<T>? { Hidden { items } }
}

pub Custom<T: Fingerprinted> is Fingerprinted {
  fn encoded(self) -> fingerprint.Encoded { Fingerprinted.encoded(@items) }
}

// A path passes through a container if it needs no name to get to what that holds.
pub table Container | passes_paths: Bool {
  record            | false
  tuple             | false
  optional          | true
  list              | true
  slice             | true
  array             | true
  deque             | true
  set               | true
  map_key           | false
  map_value         | true
  case_by_position  | false
  case_by_name      | false
  boxed_items       | true
  boxed_list        | true
  frozen_items      | true
  frozen_list       | true
  distinct_type     | true
  refined_type      | true
  borrow            | true
  borrowed_field    | false
  private_fields    | false
  stand_in          | false
  own_encoding      | false
  id_map            | true
  sorted_map_key    | false
  sorted_map_value  | true
  sorted_set        | true
  heap              | true
}

// Returns the bytes of an alert whose one field has the two values in the container. If there are
// rules, it's hashed under them.
pub fn held<T: Fingerprinted + Key + Ordered + Copy + Owned>(
  container: Container,
  a: T,
  b: T,
  rules: Str? = none,
) -> List<u8> {
  items: List<T> = [a, b]
  match container {
    :record => hashed(rules, Pair { first: a, second: b })
    :tuple => hashed(rules, (a, b))
    :optional => hashed<List<T?>>(rules, [a, none, b])
    :list => hashed(rules, items)
    :slice => hashed<[T]>(rules, items)
    :array => hashed<[T; 2]>(rules, [a, b])
    :deque => hashed(rules, deque_of(items))
    :set => hashed(rules, Set.of(items))
    :map_key => hashed(rules, Map<T, Int>.of_pairs([(a, 1), (b, 2)]))
    :map_value => hashed(rules, Map<Int, T>.of_pairs([(1, a), (2, b)]))
    :case_by_position => hashed(rules, Both<T>.by_position(a, b))
    :case_by_name => hashed(rules, Both<T>.by_name(a, b))
    :boxed_items => hashed(rules, [Box<T>.of(a), Box<T>.of(b)])
    :boxed_list => hashed(rules, Box.of(items))
    :frozen_items => hashed(rules, [Frozen<T>.of(a), Frozen<T>.of(b)])
    :frozen_list => hashed(rules, Frozen.of(items))
    :distinct_type => hashed(rules, Distinct<T>(items))
    :refined_type => hashed<NonEmpty<T>>(rules, items)
    :borrow => hashed<read List<T>>(rules, items)
    :borrowed_field => hashed(rules, Borrower { items })
    :private_fields => hashed(rules, Lent { items })
    :stand_in => hashed(rules, Hidden { items })
    :own_encoding => hashed(rules, Custom { items })
    :id_map => hashed(rules, id_map_of(items))
    :sorted_map_key => hashed(rules, sorted_map_of(Map<T, Int>.of_pairs([(a, 1), (b, 2)])))
    :sorted_map_value => hashed(rules, sorted_map_of(Map<Int, T>.of_pairs([(1, a), (2, b)])))
    :sorted_set => hashed(rules, sorted.SortedSet.of(items))
    :heap => hashed(rules, Heap.of(items, (x, y) => x < y))
  }
}

fn hashed<T: Fingerprinted>(rules: Str?, take value: T) -> List<u8> {
  if rules is some(text) { bytes_under(text, value) } else { bytes_of(value) }
}
