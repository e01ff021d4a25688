# Reviews

## 2027-01-07, at 5823c98
One bug was found: a grouping that should be read is refused.

### Bug: a grouping that ignores a label of a skipped field is refused
**Input.** Call `Grouping<Crash>.read("ignore annotations[runbook]")` for this type:

```stet
data Crash { cluster: Text, labels: Map<Text, Text>, annotations: Map<Text, Text> }

Crash is Fingerprinted {
  kind = "pod_crash"
  skip annotations
}
```

**The right answer.** The grouping is read, and changes nothing. A crash in `eu1` with the label service=api is then `fd585b0ad6095d41` under the key `000102030405060708090a0b0c0d0e0f`, as it is with `annotations as :volatile`. The owner's decision in NOTES.md says of a skipped field that "any `ignore` at or inside it is allowed and does nothing". README.md says that what an `ignore` names inside one isn't checked.

**What it did.** Reading fails with "line 1: the path doesn't lead to a map with text keys, so it has no labels", though this map has text keys. So does `ignore ctx.labels[pod]` if `ctx` is skipped, and `ignore hooks[retry]` for a skipped map of functions. Without labels, `ignore annotations` and `ignore annotations.x.y` are read. A team that skips a field which its configuration names this way loses the whole grouping, and a program that reads it as README.md shows doesn't start.

### For the owner to decide
Each was seen, and isn't counted as a bug. The first four can lose a page, with no warning.
1. **A mistyped `only` joins different alerts.** Under `only labels["service"]` or `only labels[servcie]`, no label is kept, so the crashes of `api` and `web` are one group. README.md says that a misspelled label isn't noticed, but not what that costs. Should quotes in a name be refused?
2. **README.md's `kind = T.kind` joins two wrappers that both use it.** If `DiskFull` gives a kind, `Firing<DiskFull>` and `Resolved<DiskFull>` with the same fields have one fingerprint. If it gives none, they differ.
3. **All invalid Paths are hashed alike, and so are all invalid Hosts, and all invalid Urls.** Ordinary data makes them: `"/mnt/{name}"` for `a/b` and `c/d`, or `"{name}.example.com"` for `db1.eu` and `db2.eu`. NOTES.md mentions only Paths, and README.md none.
4. **A former name can take over a rule that was meant for a volatile field.** With `pod as :volatile, pod_name as :formerly("pod")`, `ignore pod` leaves out `pod_name`. NOTES.md gives this rule.
5. **A record in a tuple's place can start a new group in two ways.** One is NOTES.md's open question: a SortedSet of `("db10", 1)` and `("db2", 1)` changes. The other isn't written down: a generic alert's default kind names its arguments, so `Alert<(Text, Int)>` and `Alert<Ends>` differ, whatever former names `Ends` gives. For the same reason, such an argument can't be renamed or moved, though a decision in NOTES.md says that a record inside an alert can.
6. **A map has no labels if its key is a `distinct Text` with its own `encoded`,** such as one that lowers its case. `ignore labels[pod]` is refused. NOTES.md says that a distinct Text counts, and gives no exception.
7. **An IdMap's value that's removed and added again starts a new group,** as NOTES.md says. So a flapping check that's kept in one pages each time.
8. **Very deep input is slow, or stops the program.** A chain of causes takes 5 ms at 1,000 levels, 3 s at 20,000 and 2 minutes at 100,000. A path of 50,000 names is read, and one of a million runs out of stack, as README.md warns. No real alert or grouping should be that deep.

### What else was tried, and held
All of it ran from separate programs that had added the package.
- Former names: swapped fields and cases, a table's cases, a generic variant, a case formerly `0`, and the message for a new name. The build stops at two marks on one field, and at a mark on a distinct, refined or text-hashed type.
- Groupings: 25 odd texts, with a byte order mark, a lone CR, Unicode spaces, comments after a rule, and labels with dots, `#` or accents. Also maps in maps, other types of key, fields with a `where`, and types that contain themselves.
- Kinds: 14 generic and tuple alerts all differed. A default kind, also of another package's type, was the same from other folders, through a link, and in both sorts of build.
- Values: Decimals, F16 zeros, extreme integers and times, paths and file names that aren't UTF-8, public and private records that have a text form, and malformed keys.
- Size: a million labels, or a million tied items in a Heap or a SortedSet, take under 0.3 s. A million labels under 1,000 names that end in `*` take 3 s.
- README.md's three programs and the demo ran as described.
