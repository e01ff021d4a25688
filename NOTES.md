# Notes

## Open questions about the spec
None.

## Rules that must always hold
1. Reordering the fields in my alert's declaration never changes its fingerprint.
2. Changing only volatile fields never changes the fingerprint.
3. An optional field that's absent is never hashed as one that's present, even if that's empty.
4. Two different sets of fields never produce the same bytes to hash.
5. In any programs, alerts of two types never produce the same bytes to hash, unless the types have the same kind, whether I gave it or it's their full name.
6. The same alert and key give the same fingerprint in every run, and in later versions of this package, with no grouping and under any that can still be read.
7. Under a grouping, my alert's bytes are exactly those it would have with the ignored fields marked volatile and the left-out labels never put in. So an alert that no rule touches keeps its fingerprint.
8. Rules 1 to 6 hold under every grouping, for all that it leaves in.
9. If I only rename fields or cases, and give their former names, every alert has exactly the bytes that it had before, with no grouping and under any that could be read before.
10. A grouping with a quotation mark or an invisible character in a label's name is never read.
11. A well-formed `ignore` at or inside a skipped field is always read, and never changes a fingerprint.

## Decisions
The owner has settled these.
- **Different alert types with the same fields aren't grouped,** since that would lose a page. SPEC.md's "two records with the same non-volatile field names and values have the same fingerprint" holds among alerts of one *kind*.
- **An alert needn't give its kind.** The default is its type's full name, which doesn't name the program. So two programs that share a key, and each declare a `./src/main.Timeout` with the same fields, have those alerts grouped. It does have the name that a shared package was added under, and the compiler's spelling of a generic type's arguments, so rule 6 holds for it only while those stay the same.
- **The kind of a record inside an alert doesn't count,** so such a type can be renamed or moved, unless it's a generic alert's argument and that alert's kind names it, as the default does. If a generic `Alert<T>` gives one kind for every T, alerts whose Ts have the same fields are grouped. A kind that's given is hashed as it's given, so two wrappers that both give just `T.kind` are grouped too.
- **A record that takes a tuple's place may start a new group once,** even with the former names `0` and `1`, since that's more than a renaming (rule 9). It can in a SortedSet's items, where tuples keep the set's own order and records are sorted by their bytes (rule 1). It does as the argument of a generic alert with a default kind. Keeping the tuple keeps the groups.
- **Rules 1 and 2 win over rule 6, where an old version split an alert from its repeats.** An alert may start a new group once after an upgrade from such a version if it has a Heap of two or more items, a SortedSet of two or more that README.md says are sorted by their bytes, or an IdMap that a value was removed from.
- **Two items of a set count as two, even if they differ only in volatile fields.** If a change to a volatile field makes two items or two keys equal, the collection loses one, and its fingerprint changes.
- **A program has to keep to one copy of this package.** To a second copy, an alert that's marked for the first looks like a plain record, and those have to work. So it's hashed as one, and the rules above are about the marks and kinds that a copy can see.
- **A grouping's rule may reach into a skipped field.** The package can't see that field's type, and all of it is left out already. So any `ignore` at or inside it is allowed and does nothing, and any `only` fails.
- **A map has labels if its keys are a Text or a Str,** or a refined or distinct type, a Box, a Frozen or a borrow of one. Other keys don't count, even if they're hashed as text, as a Char, a Url, a Path and a Host are. Nor does a distinct Text that gives its own `encoded`.

## Other rules
- Only the outermost record's kind counts. The type names of the values inside it don't, unless that kind has them.
- A record inside an alert has its own volatile fields. Marking a variant's case as volatile stops the build.
- A type that's hashed by its text, its stand-in or its own `encoded` decides what goes in that. Rules 1, 2 and 4 hold for what it gives, and the package can't tell if it left out a field or copied in a volatile one.
- A library's stand-in may show how a value was reached. Two `math.ExactSum`s with the same total can have different fingerprints, so put the sum's `value()` in an alert.
- Adding or removing a volatile field keeps a type's fingerprints. Adding or removing any other field changes them, even if it's optional and absent. So does making a field optional, or renaming it without giving its former name.
- Two fields of a record, or two cases of a variant, can't be hashed under one name, since different alerts would then have the same bytes (rule 4). That stops the build. They may swap names.
- A former name may be the present name of a volatile or skipped field. In a path, it then means the field that's hashed, so rule 9 applies there and rule 11 doesn't.
- A volatile or skipped field can't give a former name, nor can a case's part. A grouping that names one has to change when it's renamed.
- Text is compared byte for byte, with no change of case and no Unicode normalization.
- A Path goes by its `display()`. An invalid Path, Host or Url has lost the text that it was made from, so for rule 4 all invalid Paths are one value, and so are all invalid Hosts and all invalid Urls.
- A Heap goes by its items, and not by the function that orders them.
- An IdMap's ids count, so a value that's removed and added again changes the fingerprint.
- A record is hashed by its fields unless Stet hides one of them from the package, and then by its text or its stand-in. So a date, an IP address and a UUID go by their fields, though they have a text form. The package can't tell whether a field was hidden for being private, secret or skipped for another trait, so it refuses none of those.
- A key's hex digits may be in either case, and may have whitespace around them. The error for a bad key doesn't repeat it.
- A grouping's mistakes show when it's read, with the first bad line's number, and never when an alert arrives.
- In a grouping, whitespace is Unicode's, so a no-break space counts. A path has none around its dots. A comment may be indented, but can't follow a rule.
- A control character that's also whitespace, such as a tab, is ignored around a label's name, and reported as whitespace inside one.
- `only` is allowed for a map that another line ignores, and the `ignore` wins.
- A path never enters a map's keys. If the first map after its last name has other keys than texts, giving labels is a mistake, even if that map's values have labels.
- To a path, an IdMap is a collection of its values, and not a map. Its ids always count.
- If a grouping leaves out a part of a SortedSet's items, they're sorted by their bytes, since the set's own order could depend on that part.
- Leaving out an unnamed part doesn't renumber the others.
