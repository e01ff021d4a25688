# Notes

## Open questions about the spec
**Do two different alert types with the same fields share a fingerprint?** SPEC.md says both that "different alert types never collide by accident" and that "two records with the same non-volatile field names and values have the same fingerprint". For `DiskFull { host }` and `HostDown { host }`, only one can hold. Grouping those two would lose a page, so they're kept apart: each alert has a *kind*, which is hashed with its fields, and the second sentence holds among alerts of one kind. The kind is the type's full name, unless the type gives one of its own. Types that give the same kind are grouped by their fields alone.

**Should every alert have to give its kind?** It doesn't have to, since the spec asks for ordinary record types. But the default kind can't name the program, so two programs that share a key and each declare a `./src/main.Timeout` with the same fields have those alerts grouped, and one loses its page. Requiring a kind would make the teams choose, and stop the build of every alert that has none.

**Should the kind of a record inside an alert count?** It doesn't, so that such a type can be renamed or moved. But if a generic `Alert<T>` gives one kind for every T, then alerts whose Ts have the same fields are grouped, even if those give different kinds. Counting the kinds that inner records give would keep those apart, and change the fingerprints of the alerts that hold them.

**May a fingerprint change between versions, where the old one split an alert from its repeats?** Rule 6 says no, but the spec gives rules 1 and 2, and says that the same values have the same fingerprint, so those win. An alert may start a new group once after an upgrade if it has a Heap of two or more items, a SortedSet of two or more that README.md says are sorted by their bytes, or an IdMap that a value was removed from. Every other alert keeps its fingerprints.

**Do two items of a set count as one if they differ only in volatile fields?** They count as two, as they would in a list. So if a change to a volatile field makes two items or two keys equal, the collection loses one, and its fingerprint changes. That's taken to be a change of more than volatile fields, and it can send a second page. Counting them as one would prevent that, but would group an alert about two such items with an alert about one.

## Rules that must always hold
1. Reordering the fields in my alert's declaration never changes its fingerprint.
2. Changing only volatile fields never changes the fingerprint.
3. An optional field that's absent is never hashed as one that's present, even if that's empty.
4. Two different sets of fields never produce the same bytes to hash.
5. Alerts of different types in one program never produce the same bytes to hash, unless I give them the same kind.
6. The same alert and key give the same fingerprint in every run, and in later versions of this package.

## Other rules
- Only the outermost record's kind counts. The type names of the values inside it don't.
- A record inside an alert has its own volatile fields. Marking a variant's case as volatile stops the build.
- A type that's hashed by its text, its stand-in or its own `encoded` decides what goes in that. Rules 1, 2 and 4 hold for what it gives, and the package can't tell if it left out a field or copied in a volatile one.
- A library's stand-in may show how a value was reached. Two `math.ExactSum`s with the same total can have different fingerprints, so put the sum's `value()` in an alert.
- Adding or removing a volatile field keeps a type's fingerprints. Adding, removing or renaming any other field changes them, even if it's optional and absent. So does making a field optional.
- Text is compared byte for byte, with no change of case and no Unicode normalization.
- A Path goes by its `display()`, so every invalid Path is hashed alike.
- A Heap goes by its items, and not by the function that orders them.
- An IdMap's ids count, so a value that's removed and added again changes the fingerprint.
- A type whose fields are public is hashed by them, even if it has a text form, as a date, an IP address and a UUID do.
- A key's hex digits may be in either case, and may have whitespace around them. The error for a bad key doesn't repeat it.
