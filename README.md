# fingerprint
A Stet package that derives an alert's 64-bit grouping fingerprint from the fields of any record type, so that a flapping disk check sends one page and not fifty. The order of the fields doesn't matter, volatile fields are left out, and an absent optional field differs from an empty one. Your team's configuration can leave out more, with a [grouping](#choosing-what-counts-in-a-group), and a field can be [renamed](#renaming-a-field-or-a-case) without starting new groups.

Add it to your program with `stet add DIR monitoring/fingerprint`, where DIR is this folder. It needs no permissions.

**Keep to one copy of this package in a program.** One copy can't see an alert's line for another, so its volatile marks, former names and kind are lost with no warning, and every firing may page.
- Add it under exactly that name, both in the program and in every package of shared alerts, and never list it after `--with-its`.
- Your package.stet should have one entry for it. If there's another, such as `ops/fingerprint` or `monitoring/fingerprint_1`, add and import `monitoring/fingerprint` in its place, and then `stet remove` the other.

```stet
import monitoring/fingerprint { Fingerprinted, TeamKey }
import settings

data DiskFull { host: Text, mount: Text?, fired_at: Moment, used_percent: F64 }

DiskFull is Fingerprinted { fired_at as :volatile, used_percent as :volatile }

fn main() {
  secret = settings.secret("FINGERPRINT_KEY") else fail settings.invalid("FINGERPRINT_KEY", "isn't set")
  key = TeamKey.from_hex(secret.expose())

  first = DiskFull { host: "db1", mount: "/var", fired_at: Clock.now(), used_percent: 91.0 }
  again = DiskFull { ..first, fired_at: Clock.now() + 1m, used_percent: 97.5 }
  Console.print("{fingerprint.of(first, key) == fingerprint.of(again, key)}")  // true
}
```

Make a key once, as with `openssl rand -hex 16`, and keep it secret in your team's configuration. A new key changes every fingerprint. demo/main.stet is a whole program, which you can try with:

    FINGERPRINT_KEY=000102030405060708090a0b0c0d0e0f stet run demo/main.stet

| Call | What it does |
|-|-|
| `fingerprint.of(alert, key)` | Returns the fingerprint, a `u64`. `.hex(16)` writes it as text |
| `fingerprint.hashed_bytes(alert)` | Returns the bytes that are hashed, to see why two alerts weren't grouped |
| `Grouping<Alert>.read(text)` | Reads a grouping for that type, or fails with `InvalidGrouping`, which has a `line` and a `problem` |
| `grouping.of(alert, key)`, `grouping.hashed_bytes(alert)` | The same as the first two, for what the grouping leaves in |
| `TeamKey.from_hex(text)` | Reads 32 hex digits, or fails with `InvalidKey` |
| `TeamKey.from_bytes(bytes)` | Makes a key from 16 bytes |

## Describing an alert
A `data` record works as it is, unless it [hides a field](#when-a-record-hides-a-field). To say more about it, or about a record or a variant inside it, write `T is Fingerprinted { … }` in its module, with any of these:

| In the braces | What it does |
|-|-|
| `fired_at as :volatile` | Leaves the field out |
| `skip callback` | The same, for a field whose type can't be hashed, such as a function or a secret |
| `node as :formerly("host")` | Hashes a renamed field or case under its [former name](#renaming-a-field-or-a-case) |
| `kind = "disk_full"` | Names the alert's kind (below) |
| `may read` | Lets the package read private fields. Begin the line with `pub` if other modules fingerprint the type |
| `fn encoded(self) -> fingerprint.Encoded { Fingerprinted.encoded(@name.lower_ascii()) }` | Hashes another value in the type's place. This needs `pub` in the same way, and an alert with private fields still needs `may read` |

**Alerts of different kinds aren't grouped,** even if they have the same fields. By default, the kind is the type's full name, such as `./src/alerts.DiskFull`, so renaming the type or moving its file starts new groups. Give it a `kind` to keep its fingerprints through that, or to share them with another type or program. In any programs, types with the same kind are grouped by their fields alone, whether it's given or is their full name.

A default kind also has the name that a shared package was added under, as in `team/alerts/alerts.Down`, and the compiler's spelling of a generic type's arguments. Those can differ in another program or a later Stet, so **shared alerts and generic ones should give a kind.**

Two types can come to share a kind without your meaning it:
- The default kind doesn't name the program. If two programs use one key and each has a `./src/main.Timeout`, give those types kinds of their own.
- Only the outermost type's kind counts. If `Alert<T>` gives `kind = "alert"`, an `Alert<DiskFull>` and an `Alert<HostDown>` with the same fields are grouped. To keep them apart, write `Alert<T: Fingerprinted> is Fingerprinted { kind = T.kind.map(inner => "alert/" + inner) }`, **with a different word in place of `alert` for each generic type,** such as `firing` and `resolved`. If it has several arguments, put in the kind of each. Where T gives no kind, the alert has its default one, which names both types, so give each T a kind too.

**Put outside data in a Text,** and not in a Path, a Host or a Url. A value such as `a/b` in `"/mnt/{name}"` makes one invalid. All invalid Paths are hashed alike, as are all invalid Hosts and all invalid Urls, so their alerts are joined.

### When a record hides a field
**If Stet hides any of a record's fields from this package, none of them is read, not even the public ones.** Inside an alert, the record is then hashed as its text if it's `FromText`, or else as its stand-in, with no warning. Alerts that differ only in what that leaves out are joined. If it has neither, the build stops.

To make its fields count, write `T is Fingerprinted { … }` in its module, with each of these that applies:

| A field is hidden if it's | In the braces |
|-|-|
| Skipped for another trait, such as another library's | Nothing, since `Target is Fingerprinted {}` is enough |
| Secret | `skip token`, for each secret field |
| Private | `may read` |

**That starts new groups** for a type that was hashed as its text or its stand-in, even if lending its private fields is all that you do.

## Choosing what counts in a group
A label that keeps changing, such as a pod's name, starts a new group each time. A *grouping* lets whoever is on call leave it out, without changing the alert's type. Read one for each type when your program starts:

```stet
import monitoring/fingerprint { Grouping, TeamKey }

data Crash { cluster: Text, labels: Map<Text, Text> }

fn main() {
  key = TeamKey.from_hex("000102030405060708090a0b0c0d0e0f")
  grouping = Grouping<Crash>.read("ignore labels[pod, trace_*]")  // from your configuration

  first = Crash { cluster: "eu1", labels: Map.of_pairs([("service", "api"), ("pod", "api-7f9")]) }
  again = Crash { cluster: "eu1", labels: Map.of_pairs([("service", "api"), ("pod", "api-c22")]) }
  Console.print("{grouping.of(first, key) == grouping.of(again, key)}")  // true
}
```

**Changing a grouping can start new groups,** so alerts that are already open may page once more. An alert's bytes are those it would have with the ignored fields marked volatile and the left-out labels never put in. So one that no rule touches keeps the fingerprint that `fingerprint.of` gives it. The demo reads its grouping from `CRASH_GROUPING`, and uses `ignore labels[pod]` if that's unset or empty.

| Rule | What it leaves out |
|-|-|
| `ignore mount` | The field, as if it were volatile |
| `ignore labels[pod, trace_*]` | Those labels of the map |
| `only labels[service, team]` | The map's other labels |

Each line has one rule, and their order doesn't matter. Several `only` lines for one map add up, and `ignore` wins over `only`. Blank lines, lines that begin with `#`, whitespace around words, brackets and commas, and a byte order mark that begins the text are ignored. Lines may end in CR LF.

**Labels** are the entries of a Map or a SortedMap whose keys are texts. Names match byte for byte, and a final `*` matches any ending, even none. A name isn't empty, and has no whitespace, comma, square bracket or other `*`. Nor may it have a quotation mark (`"`, `'`, a backtick or `“ ” ‘ ’`), a control character, or an invisible one that Unicode calls default ignorable, such as a zero-width space.

A label that an alert lacks is no error, so a misspelled name isn't noticed. **In an `only`, a misspelled name joins different alerts:** under `only labels[servcie]`, every service's crashes are one group, and only the first pages.

**A path** reaches inside an alert, as in `source.labels[pod]` or `cause.disk.0.mount`. Its names are those that are hashed: fields and a variant's cases, by their former names if they give any, and `0`, `1` for unnamed parts.
- It passes through optionals, wrappers, a collection's items and a map's values, and applies to each. Items that then look alike still count one by one.
- Labels belong to the first map after the last name.
- A rule touches only its own path, even if the same type appears elsewhere.
- Any other type that's hashed by its text, its stand-in or its own `encoded` can be ignored whole, but not entered.

**Mistakes** show when the grouping is read, as in "line 3: the alert's type has no lables at that place in the path". Reading fails at the first line that:
- has none of the three forms, or a bad label name;
- has a path that the type doesn't, or that ends at a case;
- has a new name in place of a former one, and then the message gives the name to use;
- gives labels where there's no map with text keys, unless that's at or inside a skipped field;
- says `only` of a map that is, or is inside, a volatile or skipped field.

An `ignore` of something that's already left out does nothing. A skipped field's type can't be seen, so the parts and labels that an `ignore` names inside one only have to be well formed.

A label is looked up once among a map's whole names, but compared with each name that ends in `*`. In a type that contains itself, a path of some hundreds of thousands of names runs out of stack. An alert that's nested 20,000 levels deep takes seconds to hash.

## Renaming a field or a case
Names are hashed, so renaming a field or a variant's case starts new groups, unless its type gives the former name. Here the `Crash` above has had both of its fields renamed, and its fingerprints and its grouping are as they were:

```stet
import monitoring/fingerprint { Fingerprinted, Grouping, TeamKey }

data Crash { site: Text, attrs: Map<Text, Text> }

Crash is Fingerprinted { site as :formerly("cluster"), attrs as :formerly("labels") }

fn main() {
  key = TeamKey.from_hex("000102030405060708090a0b0c0d0e0f")
  grouping = Grouping<Crash>.read("ignore labels[pod, trace_*]")  // `attrs` would be a mistake

  crash = Crash { site: "eu1", attrs: Map.of_pairs([("service", "api"), ("pod", "api-7f9")]) }
  Console.print(grouping.of(crash, key).hex(16))  // the same as before the renaming
}
```

A case gives its former name in the same way, as in `Cause is Fingerprinted { local as :formerly("disk") }`. That name is used wherever the type appears in an alert. If you rename it again, keep the first name.
- A former name is one or more ASCII letters, digits or underscores, and may be the present name. Any other stops the build, and so do two fields or cases that would be hashed under one name.
- A record can take a tuple's place, with `near as :formerly("0"), far as :formerly("1")`. **In a SortedSet's items, that can still start a new group,** since records are [sorted by their bytes](#the-bytes-that-are-hashed) and tuples keep the set's own order. So it does in a generic alert's argument, if the alert has its default kind.
- A volatile or skipped field can't give a former name, and needs none to keep its fingerprints. But if you rename one, change any grouping that names it.
- The parts that a case holds can't give one either, so renaming `code` in `exited(code: u8)` starts new groups.

## What's proved, and what's tested
The package has two halves. One reads an alert's fields and the values inside them, and the other joins what was read into the [bytes that are hashed](#the-bytes-that-are-hashed). The joining is proved for any input. The reading is proved for simple values and a few sample types. **For your own record and variant types, the reading is only tested.**

**Proved of the joining** (encoding.stet), where values count as the same if they have the same bytes:
- The same fields in any order give the same bytes.
- Different fields, or a different kind, never give the same bytes.
- An absent optional differs from every present one. Two present ones match only if their values do.
- Two cases of a variant match only if their names and their values do.
- Two lists match only if they have the same items in the same order. Two sets, or two maps, match exactly when they have the same items or entries, in any order.
- Each sort of value, such as a text, an integer or a list, begins with its own tag.

**Proved of simple values** (proved.stet):
- Two Texts, Strs, Bools, Durations, Moments or MonotonicTimes have the same bytes exactly when they're equal. So do two integers, of any widths.
- Two F64s have the same bytes exactly when they're equal, or both NaN.
- Two Heaps of the same Ints have the same bytes, whatever order they're stored in.

**Proved of a sample alert** (proved.stet), which has a text, an optional text and two volatile fields:
- Changing its volatile fields, or declaring its fields in another order, keeps its fingerprint.
- Changing either of the other fields changes its bytes, even from absent to empty.
- Under any grouping, both of those hold for the fields that are left in, and changing an ignored field keeps the fingerprint.
- Ignoring the optional text is the same as marking it volatile. A grouping that ignores neither text changes nothing.
- Renaming the two texts, and giving their former names, keeps its bytes, with or without a grouping. With no grouping, it's also proved that different alerts stay apart.

**Proved of sample values inside an alert** (proved.stet):
- For a record with three private fields, one of them volatile, the other two both count. The volatile one and the declared order don't.
- That's still so in a List or a Heap of those records. The items' order counts in the List and not in the Heap. A Deque of them has the bytes of the same List.
- The volatile field and the declared order don't count when that record is in a field, an optional, a tuple, a case, a Box or a Frozen.
- A variant of two cases keeps its bytes when one is renamed and gives its former name, with or without a grouping.
- A record of two texts, formerly `0` and `1`, has the bytes of the tuple.

**Proved of reading one label's name** (rule.stet):
- A name that has a quotation mark, a control character or a default ignorable one is refused. That every name in a grouping is read this way, and that good ones are accepted, is only tested, with each Unicode character.

**Proved of choosing labels** (selection.stet), for a map with up to two `only` rules and one `ignore`:
- A label is chosen exactly when it matches an `only`, if there is one, and doesn't match the `ignore`.
- A Map from Text to Text has the bytes that it would have with just the chosen labels (proved.stet).

**Only tested:**
- Reading a grouping's text, finding its mistakes, and taking each rule to the place that its path names, in any order of lines and after a renaming. Every proof about groupings takes that as done.
- That an `ignore` at or inside a skipped field is read, and changes nothing.
- That any other map's bytes have just the chosen labels, and all that a grouping does inside an optional, a wrapper, a collection, a case or an inner record. Random rules and alerts are compared with a slow model (tests/model.tests).
- Reading the fields, marks, former names and kind of any type but the samples, with up to 300 fields. That different types have different default kinds.
- That nothing is lost on the way to the joining, beyond the samples: each item of a collection, each key and value of a map, a case's name and parts, an optional's value, and an inner record's fields.
- That a record's volatile fields and declared order don't count when it's in a slice, an array, a Set, a Map, a SortedSet, a SortedMap, an IdMap, a refined or distinct type, a borrow, a stand-in or a type's own `encoded`.
- That the order in which items came and went doesn't count in any set or map, or in a Heap of other items than those above.
- The bytes of a Char, Url, Path, Host, Decimal or F32, and of a type that's hashed as its text. Which records hide a field, and that a line makes their fields count.
- That fingerprints stay the same. Each row of the format below is compared byte for byte, and some whole fingerprints with ones that were worked out separately.
- Reading a key, and that the fingerprint is SipHash-2-4 of the bytes.
- That the build stops if a variant's case is marked volatile, if a former name is malformed, if two fields or cases would be hashed under one name, or if private fields are used without `may read` (test/wrong_marks.sh, test/hidden_fields.sh).
- That the advice on generic alerts, taken from this page, keeps wrappers and arguments apart (test/generic_alerts.sh), and that a shared alert keeps its marks with one copy of this package (test/shared_alerts.sh).

No rule relies on a check at run time. Nothing checks what your own code puts in an alert. If you sort a List by a volatile field, that field can change the fingerprint. So it can if you copy it into a type's text, its stand-in or its own `encoded`.

Different bytes can still hash to the same 64 bits by chance. Among a million groups, the odds that any two do are about 1 in 37 million.

## The bytes that are hashed
The fingerprint is SipHash-2-4 of the alert's kind, as a piece, and then its value. A *piece* is some bytes after their length, which takes eight bytes, big-endian. A *value* is a tag and its contents. Sorting is by bytes. A field's or a case's name is its former name, if it gives one.

| Value | Tag | Contents |
|-|-|-|
| Record or tuple | `r` | For each field that isn't volatile or ignored, sorted by name, a piece for its name and one for its value. Parts with no names are called `0`, `1` and so on |
| Variant | `v` | A piece for the case's name, and one for a record of what it holds |
| Optional | `-` or `+` | Nothing if it's absent, and otherwise its value |
| Text, Str, Char, Url, Path, Host | `t` | UTF-8 |
| Integer, Decimal | `n` | Decimal digits, with no trailing zeros after a point |
| Float | `f` | The bits of an F64, big-endian. Both zeros are 0, and every NaN is `0x7ff8000000000000` |
| Bool | `b` | `1` or `0` |
| Duration, Moment, MonotonicTime | `d`, `m`, `o` | Microseconds in decimal: its length, since 1970, or since `distant_past()` |
| List, slice, array, Deque | `l` | A piece for each item |
| Heap | `l` | A piece for each item, sorted |
| SortedSet | `l` | A piece for each item, in the set's own order. But they're sorted if their type is or holds a record from outside std, or a type that gives its own `encoded`, or if a grouping leaves out a part of them |
| Set | `s` | A piece for each item, sorted |
| Map, SortedMap | `k` | A piece for each entry, sorted. An entry is a list of its key and its value |
| IdMap | `r` | A tuple of two lists. The first has a tuple of each id and its value, in order of `Id.number`, and the second is empty |

A refined or distinct type, a Box, a Frozen or a borrow is hashed as what it holds. A type that [hides a field](#when-a-record-hides-a-field) is hashed as its text if it's `FromText`, or else as its stand-in.
