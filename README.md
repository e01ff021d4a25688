# fingerprint
This Stet package helps a monitoring program send one page for a flapping disk check, and not fifty. You declare each alert as an ordinary record, and mark the fields that change on every firing as *volatile*. The package hashes the other fields into a 64-bit *fingerprint*, under your team's key. Alerts with the same fingerprint are one *group*, which needs only one page. The order of the fields doesn't matter, and an absent optional field differs from an empty one.

## A first program
Run these commands in this folder. They make a program beside it, and add the package, which needs no permissions.

```sh
package=$PWD
stet new ../pager tool empty
cd ../pager
stet add "$package" monitoring/fingerprint
```

Put this in the new program's src/main.stet:

```stet
import monitoring/fingerprint { Fingerprinted, TeamKey }
import settings

data DiskFull { host: Text, mount: Text?, fired_at: Moment, used_percent: F64 }

DiskFull is Fingerprinted {
  kind = "disk_full"
  fired_at as :volatile, used_percent as :volatile
}

fn main() {
  secret = settings.secret("FINGERPRINT_KEY") else fail settings.invalid("FINGERPRINT_KEY", "isn't set")
  key = TeamKey.from_hex(secret.expose())

  first = DiskFull { host: "db1", mount: "/var", fired_at: Clock.now(), used_percent: 91.0 }
  again = DiskFull { ..first, fired_at: Clock.now() + 1m, used_percent: 97.5 }
  other = DiskFull { ..first, host: "db2" }
  for alert in [first, again, other] {
    Console.print("{fingerprint.of(alert, key).hex(16)} {alert.host} is {alert.used_percent}% full")
  }
}
```

Then run it with a key:

```sh
FINGERPRINT_KEY=000102030405060708090a0b0c0d0e0f stet run src/main.stet
```

The two firings on db1 share a fingerprint, and db2 has its own:

```text
fe943fa29b8acf45 db1 is 91% full
fe943fa29b8acf45 db1 is 97.5% full
46d396003fe43958 db2 is 91% full
```

For real use, make a key once, as with `openssl rand -hex 16`, and keep it secret in your team's configuration. Read [what can go wrong](#what-can-go-wrong) before you rely on the pages. demo/main.stet is a longer program, which runs from this folder in the same way.

| Call | What it does |
|-|-|
| `fingerprint.of(alert, key)` | Returns the fingerprint, a `u64`. `.hex(16)` writes it as text |
| `fingerprint.hashed_bytes(alert)` | Returns the bytes that are hashed, to see why two alerts weren't grouped |
| `Grouping<Alert>.read(text)` | Reads a grouping for that type, or fails with `InvalidGrouping`, which has a `line` and a `problem` |
| `grouping.of(alert, key)`, `grouping.hashed_bytes(alert)` | The same as the first two, for what the grouping leaves in |
| `TeamKey.from_hex(text)` | Reads 32 hex digits, or fails with `InvalidKey` |
| `TeamKey.from_bytes(bytes)` | Makes a key from 16 bytes |

## Describing an alert
A `data` record works as it is, unless it [hides a field](#when-a-record-hides-a-field). To say more about it, or about a record or a variant inside it, write `T is Fingerprinted { … }` in its module, with any of these:

| In the braces | What it does |
|-|-|
| `fired_at as :volatile` | Leaves the field out |
| `skip callback` | The same, for a field whose type can't be hashed, such as a function or a secret |
| `node as :formerly("host")` | Hashes a renamed field or case under its [former name](#renaming-a-field-or-a-case) |
| `kind = "disk_full"` | Names the alert's kind (below) |
| `may read` | Lets the package read private fields. Begin the line with `pub` if other modules fingerprint the type |
| `fn encoded(self) -> fingerprint.Encoded { Fingerprinted.encoded(@name.lower_ascii()) }` | Hashes another value in the type's place. This needs `pub` in the same way, and an alert with private fields still needs `may read` |

Alerts of different *kinds* aren't grouped, even if they have the same fields. In any programs, types with the same kind are grouped by their fields alone. By default, the kind is the type's full name, such as `./src/alerts.DiskFull`. Give it a `kind` to keep its fingerprints when it's renamed or moved, or to share them with another type or program.

Only the outermost type's kind counts, so a generic alert should make its kind from its argument's. Write `Alert<T: Fingerprinted> is Fingerprinted { kind = T.kind.map(inner => "alert/" + inner) }`, with a different word in place of `alert` for each generic type, such as `firing` and `resolved`. If it has several arguments, put in the kind of each. Where T gives no kind, the alert has its default one, which names both types, so give each T a kind too.

### When a record hides a field
If Stet hides any of a record's fields from this package, none of them is read, not even the public ones. Inside an alert, the record is then hashed as its text if it's `FromText`, or else as its stand-in. If it has neither, the build stops.

To make its fields count, write `T is Fingerprinted { … }` in its module, with each of these that applies:

| A field is hidden if it's | In the braces |
|-|-|
| Skipped for another trait, such as another library's | Nothing, since `Target is Fingerprinted {}` is enough |
| Secret | `skip token`, for each secret field |
| Private | `may read` |

## Choosing what counts in a group
A label that keeps changing, such as a pod's name, starts a new group each time. A *grouping* lets whoever is on call leave it out, without changing the alert's type. Read one for each type when your program starts:

```stet
import monitoring/fingerprint { Fingerprinted, Grouping, TeamKey }

data Crash { cluster: Text, labels: Map<Text, Text> }

Crash is Fingerprinted { kind = "pod_crash" }

fn main() {
  key = TeamKey.from_hex("000102030405060708090a0b0c0d0e0f")
  grouping = Grouping<Crash>.read("ignore labels[pod, trace_*]")  // from your configuration

  for pod in ["api-7f9", "api-c22"] {
    crash = Crash { cluster: "eu1", labels: Map.of_pairs([("service", "api"), ("pod", pod)]) }
    Console.print("{grouping.of(crash, key).hex(16)} {pod}")
  }
}
```

```text
fd585b0ad6095d41 api-7f9
fd585b0ad6095d41 api-c22
```

An alert's bytes are then those it would have with the ignored fields marked volatile and the left-out labels never put in. So one that no rule touches keeps the fingerprint that `fingerprint.of` gives it. The demo reads its grouping from `CRASH_GROUPING`, and uses `ignore labels[pod]` if that's unset or empty.

| Rule | What it leaves out |
|-|-|
| `ignore mount` | The field, as if it were volatile |
| `ignore labels[pod, trace_*]` | Those labels of the map |
| `only labels[service, team]` | The map's other labels |

Each line has one rule, and their order doesn't matter. Several `only` lines for one map add up, and `ignore` wins over `only`. Blank lines, lines that begin with `#`, whitespace around words, brackets and commas, and a byte order mark that begins the text are ignored. Lines may end in CR LF.

*Labels* are the entries of a Map or a SortedMap whose keys are texts. Names match byte for byte, and a final `*` matches any ending, even none. A name isn't empty, and has no whitespace, comma, square bracket or other `*`. Nor may it have a quotation mark (`"`, `'`, a backtick or `“ ” ‘ ’`), a control character, or an invisible one that Unicode calls default ignorable, such as a zero-width space.

A *path* reaches inside an alert, as in `source.labels[pod]` or `cause.disk.0.mount`. Its names are those that are hashed: fields and a variant's cases, by their former names if they give any, and `0`, `1` for unnamed parts.
- It passes through optionals, wrappers, a collection's items and a map's values, and applies to each. Items that then look alike still count one by one.
- Labels belong to the first map after the last name.
- A rule touches only its own path, even if the same type appears elsewhere.
- Any other type that's hashed by its text, its stand-in or its own `encoded` can be ignored whole, but not entered.

Mistakes show when the grouping is read, and never when an alert arrives. One such message is "line 3: the alert's type has no lables at that place in the path". Reading fails at the first line that:
- has none of the three forms, or a bad label name;
- has a path that the type doesn't, or that ends at a case;
- has a new name in place of a former one, and then the message gives the name to use;
- gives labels where there's no map with text keys, unless that's at or inside a skipped field;
- says `only` of a map that is, or is inside, a volatile or skipped field.

An `ignore` of something that's already left out does nothing. A skipped field's type can't be seen, so the parts and labels that an `ignore` names inside one only have to be well formed.

## Renaming a field or a case
Names are hashed, so a type has to give a renamed field's former name to keep its groups. If both fields of the `Crash` above are renamed like this, its fingerprints and its grouping stay as they were:

```stet
data Crash { site: Text, attrs: Map<Text, Text> }

Crash is Fingerprinted {
  kind = "pod_crash"
  site as :formerly("cluster"), attrs as :formerly("labels")
}
```

A variant's case does the same, as in `Cause is Fingerprinted { local as :formerly("disk") }`. That name is used wherever the type appears in an alert. If you rename it again, keep the first name.
- A former name is one or more ASCII letters, digits or underscores, and may be the present name. Any other stops the build, and so do two fields or cases that would be hashed under one name.
- A record can take a tuple's place, with `near as :formerly("0"), far as :formerly("1")`.
- A volatile or skipped field can't give a former name, and needs none to keep its fingerprints. But if you rename one, change any grouping that names it.

## What can go wrong
Nothing warns you of any of these.

### Ways to lose a page
Each of these joins different alerts in one group, so that only the first pages.
- A label's name is misspelled in an `only`. A label that an alert lacks is no error, so under `only labels[servcie]`, every service's crashes are one group.
- Two programs use one key, and each has a `./src/main.Timeout` with the default kind, which doesn't name the program. Give those types kinds of their own.
- A generic `Alert<T>` gives `kind = "alert"`, which joins an `Alert<DiskFull>` and an `Alert<HostDown>` with the same fields. Two wrappers that both give just `T.kind` are joined too. Follow the [advice on generic alerts](#describing-an-alert).
- A record [hides a field](#when-a-record-hides-a-field), and two alerts differ only in what its text or its stand-in leaves out. A type's own `encoded` can leave out too much in the same way.
- Outside data makes a Path, a Host or a Url invalid, as `a/b` does in `"/mnt/{name}"`. All invalid Paths are hashed alike, as are all invalid Hosts and all invalid Urls. Put outside data in a Text.
- Different bytes hash to the same 64 bits by chance. Among a million groups, the odds that any two do are about 1 in 37 million.

### Ways to page on every firing
- Your own code lets a volatile field change another, as when it sorts a List by one, or copies one into a type's text, its stand-in or its own `encoded`.
- A program has two copies of this package. One copy can't see an alert's line for the other, so its volatile marks, former names and kind are lost.

To keep to one copy, add it under exactly the name `monitoring/fingerprint`, both in the program and in every package of shared alerts, and never list it after `--with-its`. Your package.stet should have one entry for it. If there's another, such as `ops/fingerprint` or `monitoring/fingerprint_1`, add and import `monitoring/fingerprint` in its place, and then `stet remove` the other.

### Ways to start new groups
After each of these changes, alerts that are already open may page once more.
- You change the key, a grouping or a kind.
- You rename or move a type that has its default kind. That kind also has the name that a shared package was added under, as in `team/alerts/alerts.Down`, and the compiler's spelling of a generic type's arguments. Those can differ in another program or a later Stet, so shared alerts and generic ones should give a kind.
- You add or remove a field that isn't volatile, even an optional one that's absent, or you make a field optional.
- You rename a field or a case without giving its former name. The parts that a case holds can't give one, so renaming `code` in `exited(code: u8)` always starts new groups.
- You make the fields count of a type that was hashed as its text or its stand-in, even if all that you add is `may read`.
- You put a record in a tuple's place in a SortedSet's items, since records are [sorted by their bytes](#the-bytes-that-are-hashed) and tuples keep the set's own order. The same goes for a generic alert's argument, if the alert has its default kind.
- You remove a value from an IdMap and add it again, since its id counts.

### Limits on size
A label is looked up once among a map's whole names, but compared with each name that ends in `*`. In a type that contains itself, a path of some hundreds of thousands of names runs out of stack. An alert that's nested 20,000 levels deep takes seconds to hash.

## What's proved, and what's tested
The package has two halves. One *reads* an alert's fields and the values inside them, and the other *joins* what was read into the [bytes that are hashed](#the-bytes-that-are-hashed). The joining is proved for any input (encoding.stet). The reading is proved for simple values and a few sample types (proved.stet), so for your own records and variants it's only tested. The sample alert has a text, an optional text and two volatile fields.

| The rule that you rely on | How far it's proved |
|-|-|
| The order of the fields doesn't matter. | It's proved of the joining, and of the sample alert. |
| Volatile fields don't matter. | It's proved of the sample alert. |
| Different fields never give the same bytes, even if one is absent and the other empty. | It's proved of the joining, and of the sample alert. |
| Different kinds never give the same bytes. | It's proved of the joining. That types have different default kinds is only tested. |
| A grouping leaves out just what it names. | It's proved that the sample alert's ignored fields don't matter, and that the others all do, in any order. A Map from Text to Text is proved to have the bytes of just its chosen labels. Reading the grouping's text, and following its paths, is only tested. |
| A former name keeps the groups. | It's proved of the sample alert and a sample variant, with or without a grouping. |
| A label with a quotation mark or an unseen character is refused. | It's proved of reading one name (rule.stet). That every name is read that way, and that good ones are accepted, is only tested. |
| Fingerprints stay the same in later versions. | It's only tested, byte for byte, with each row of the format. |

These are proved too:
- In the joining, two optionals, cases or lists match only if what they hold does, and cases only if their names do. Two sets or two maps match exactly when they have the same contents, in any order. Each sort of value has its own tag.
- Two Texts, Strs, Bools, integers, F64s or times of one sort have the same bytes exactly when they're equal, except that all NaNs match.
- Of a sample record's private fields, just those that aren't volatile count, in any declared order. That's still so in a List, a Deque or a Heap, and the items' order counts in all but the Heap. Its volatile field and declared order don't count in a field, an optional, a tuple, a case, a Box or a Frozen either.
- Ignoring the sample alert's optional text is the same as marking it volatile. With no grouping, renaming its fields never joins different alerts, and a sample record has the bytes of the tuple that it replaces.
- Under up to two `only` rules and one `ignore`, a label is chosen exactly when it matches an `only`, if there is one, and not the `ignore` (selection.stet).

All the rest is only tested:
- Tests try other types' fields, marks and kinds, records in every sort of container, collections that were filled in different orders, and types that hide a field.
- Tests find a grouping's mistakes, and compare random rules and alerts with a slow model (tests/model.tests). That covers other maps' labels, skipped fields, and all that a grouping does deeper inside an alert.
- Tests read keys, and check that the fingerprint is SipHash-2-4 of the bytes.
- The scripts in test/ check that wrong marks stop the build. They also run this page's programs, and try its advice on generic alerts and on keeping to one copy.

No rule relies on a check at run time. To check all of this, run `stet prove --thorough` and then `stet test --thorough --scripts` in this folder.

## The bytes that are hashed
The fingerprint is SipHash-2-4 of the alert's kind, as a piece, and then its value. A *piece* is some bytes after their length, which takes eight bytes, big-endian. A *value* is a tag and its contents. Sorting is by bytes. A field's or a case's name is its former name, if it gives one.

| Value | Tag | Contents |
|-|-|-|
| Record or tuple | `r` | For each field that isn't volatile or ignored, sorted by name, a piece for its name and one for its value. Parts with no names are called `0`, `1` and so on |
| Variant | `v` | A piece for the case's name, and one for a record of what it holds |
| Optional | `-` or `+` | Nothing if it's absent, and otherwise its value |
| Text, Str, Char, Url, Path, Host | `t` | UTF-8 |
| Integer, Decimal | `n` | Decimal digits, with no trailing zeros after a point |
| Float | `f` | The bits of an F64, big-endian. Both zeros are 0, and every NaN is `0x7ff8000000000000` |
| Bool | `b` | `1` or `0` |
| Duration, Moment, MonotonicTime | `d`, `m`, `o` | Microseconds in decimal: its length, since 1970, or since `distant_past()` |
| List, slice, array, Deque | `l` | A piece for each item |
| Heap | `l` | A piece for each item, sorted |
| SortedSet | `l` | A piece for each item, in the set's own order. But they're sorted if a grouping leaves out a part of them, or if their type is or holds a record from outside std, a generic record, a type that contains itself or one that gives its own `encoded` |
| Set | `s` | A piece for each item, sorted |
| Map, SortedMap | `k` | A piece for each entry, sorted. An entry is a list of its key and its value |
| IdMap | `r` | A tuple of two lists. The first has a tuple of each id and its value, in order of `Id.number`, and the second is empty |

A refined or distinct type, a Box, a Frozen or a borrow is hashed as what it holds. A type that [hides a field](#when-a-record-hides-a-field) is hashed as its text if it's `FromText`, or else as its stand-in.
