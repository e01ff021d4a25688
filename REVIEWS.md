# Reviews

## 2027-01-07, second review, at 49ee7f8
One more bug was found. It needs a rare type, but it can lose a page. The code is as it was at the first review, below, so that one's bug is still open too.

### Bug: a `skip` for another library makes a `data` record be hashed as its text
**Input.** Under the key `000102030405060708090a0b0c0d0e0f`, fingerprint a `Down` for `db1` at port 80, and one at port 443:

```stet
import server/row_ids

data Target { host: Text, port: Int = 443 }

Target is Shown, FromText {
  fn text(self) -> Text { @host }
  fn read(host: Str) -> Target? { Target { host } }
}

Target is row_ids.Searchable { skip host }

data Down { target: Target }

Down is Fingerprinted { kind = "down" }
```

**The right answer.** They're `6de0130c6702daea` and `f0f34d3720ed4ec0`, as they are without the `Searchable` line. NOTES.md says that "a type whose fields are public is hashed by them, even if it has a text form", and rule 4 that different fields never give the same bytes. Stopping the build would be safe too, and that's what happens to a `data` record with such a `skip` and no text form.

**What it did.** It's built with no warning, and both are `03f3bf7af1128db1`, since only the text `db1` is hashed. `ignore target.port`, which was read before, fails with "the alert's type has no port at that place in the path". If the text has every field, no alerts are joined, but the record is still hashed as that text, so adding the line starts new groups. A `skip` for a trait of the program's own does the same. Json, Bytes, Csv, Xml and sql.Row can't cause it, since they refuse a `skip` on such a type. Adding `Target is Fingerprinted {}` brings back the right answers.

### For the owner to decide
Each was seen, and isn't counted as a bug.
1. **With two copies of this package in a program, marks are dropped with no warning.** Say that a package of shared alerts imports `monitoring/fingerprint`, and has a `DiskFull { host, used }` of kind `disk_full`, whose `used` is volatile. A program that added this package as `ops/fingerprint` gets `af1e68a353f963e1` for `db1` with `used` at 91, and `589b56cc44e33166` at 97, so every firing pages. So does one that added the shared alerts by `--with-its monitoring/fingerprint`, when they came with an older version. With one copy, both are `f7a6f62d604f338f`. To Stet the copies have two traits, and a `data` record meets the other one with no line, so `stet check` and `stet release` pass. Should README.md warn of it, or should an alert need a line?
2. **A shared package's default kinds have the name that it was added under.** One type is `team/alerts/alerts.Down` in one program and `ops/alerts/alerts.Down` in another, so they aren't grouped. README.md says only that renaming a type or moving its file changes the kind.
3. **A generic alert's default kind has the compiler's own spelling of its arguments,** such as `std/prelude.Map<text,int>` or `tuple<int,text>`. Rule 6 then depends on later versions of Stet keeping that. Only one version could be tried.
4. **A `data` record with a `secret` field is hashed as its stand-in, if it has one.** So its other public fields count only if the stand-in has them. That may be wanted, but NOTES.md gives no such exception.
5. **Adding `may read` to a type that's hashed as its text starts new groups,** since it's then hashed by its fields. README.md doesn't say so.
6. **An invisible character in an `only` label joins different alerts.** Under `only labels[service]` with a zero-width space after `service`, the crashes of `api` and `web` are one group. It's the first review's mistyped label, but nobody can see this one.

### What else was tried, and held
- Other targets: all 186 tests pass as JavaScript and as Wasm, so the fixed fingerprints are the same there.
- Callers: a program that adds the package can be released. Alerts from a package that came with an older version keep their marks if the program keeps its one copy. One grouping gave the same answer to 200 tasks, and to 200,000 calls on threads.
- Names: fields, methods and a table's column that are called `kind` or `encoded`, and marks on a field called `kind`.
- Kinds: arguments that are Decimals, refined types, arrays, borrows, sizes or functions all differed.
- Values: read-only fields, and variants and distinct types that have a text form. Timestamps, cron schedules, networks, and BitSets that were reached in different ways.
- Groupings: `[*]`, empty lists and names, paths to a map's keys or past a tuple's end, rules inside a volatile record, and paths through several refined types in a type that contains itself.
- The build stops at a `skip` on a case, a refined record as an alert, a private record that's fingerprinted from another module, and a TeamKey that's printed or put in an alert. Variants and optionals can't be in a SortedSet, so a former name can't reorder one.
- Size: a variant of 3,000 cases is built in 7 s. A list of ten million bytes takes 0.6 s, and a text of 100 MB 0.15 s.

## 2027-01-07, at 5823c98
One bug was found: a grouping that should be read is refused.

### Bug: a grouping that ignores a label of a skipped field is refused
**Input.** Call `Grouping<Crash>.read("ignore annotations[runbook]")` for this type:

```stet
data Crash { cluster: Text, labels: Map<Text, Text>, annotations: Map<Text, Text> }

Crash is Fingerprinted {
  kind = "pod_crash"
  skip annotations
}
```

**The right answer.** The grouping is read, and changes nothing. A crash in `eu1` with the label service=api is then `fd585b0ad6095d41` under the key `000102030405060708090a0b0c0d0e0f`, as it is with `annotations as :volatile`. The owner's decision in NOTES.md says of a skipped field that "any `ignore` at or inside it is allowed and does nothing". README.md says that what an `ignore` names inside one isn't checked.

**What it did.** Reading fails with "line 1: the path doesn't lead to a map with text keys, so it has no labels", though this map has text keys. So does `ignore ctx.labels[pod]` if `ctx` is skipped, and `ignore hooks[retry]` for a skipped map of functions. Without labels, `ignore annotations` and `ignore annotations.x.y` are read. A team that skips a field which its configuration names this way loses the whole grouping, and a program that reads it as README.md shows doesn't start.

### For the owner to decide
Each was seen, and isn't counted as a bug. The first four can lose a page, with no warning.
1. **A mistyped `only` joins different alerts.** Under `only labels["service"]` or `only labels[servcie]`, no label is kept, so the crashes of `api` and `web` are one group. README.md says that a misspelled label isn't noticed, but not what that costs. Should quotes in a name be refused?
2. **README.md's `kind = T.kind` joins two wrappers that both use it.** If `DiskFull` gives a kind, `Firing<DiskFull>` and `Resolved<DiskFull>` with the same fields have one fingerprint. If it gives none, they differ.
3. **All invalid Paths are hashed alike, and so are all invalid Hosts, and all invalid Urls.** Ordinary data makes them: `"/mnt/{name}"` for `a/b` and `c/d`, or `"{name}.example.com"` for `db1.eu` and `db2.eu`. NOTES.md mentions only Paths, and README.md none.
4. **A former name can take over a rule that was meant for a volatile field.** With `pod as :volatile, pod_name as :formerly("pod")`, `ignore pod` leaves out `pod_name`. NOTES.md gives this rule.
5. **A record in a tuple's place can start a new group in two ways.** One is NOTES.md's open question: a SortedSet of `("db10", 1)` and `("db2", 1)` changes. The other isn't written down: a generic alert's default kind names its arguments, so `Alert<(Text, Int)>` and `Alert<Ends>` differ, whatever former names `Ends` gives. For the same reason, such an argument can't be renamed or moved, though a decision in NOTES.md says that a record inside an alert can.
6. **A map has no labels if its key is a `distinct Text` with its own `encoded`,** such as one that lowers its case. `ignore labels[pod]` is refused. NOTES.md says that a distinct Text counts, and gives no exception.
7. **An IdMap's value that's removed and added again starts a new group,** as NOTES.md says. So a flapping check that's kept in one pages each time.
8. **Very deep input is slow, or stops the program.** A chain of causes takes 5 ms at 1,000 levels, 3 s at 20,000 and 2 minutes at 100,000. A path of 50,000 names is read, and one of a million runs out of stack, as README.md warns. No real alert or grouping should be that deep.

### What else was tried, and held
All of it ran from separate programs that had added the package.
- Former names: swapped fields and cases, a table's cases, a generic variant, a case formerly `0`, and the message for a new name. The build stops at two marks on one field, and at a mark on a distinct, refined or text-hashed type.
- Groupings: 25 odd texts, with a byte order mark, a lone CR, Unicode spaces, comments after a rule, and labels with dots, `#` or accents. Also maps in maps, other types of key, fields with a `where`, and types that contain themselves.
- Kinds: 14 generic and tuple alerts all differed. A default kind, also of another package's type, was the same from other folders, through a link, and in both sorts of build.
- Values: Decimals, F16 zeros, extreme integers and times, paths and file names that aren't UTF-8, public and private records that have a text form, and malformed keys.
- Size: a million labels, or a million tied items in a Heap or a SortedSet, take under 0.3 s. A million labels under 1,000 names that end in `*` take 3 s.
- README.md's three programs and the demo ran as described.
