# Notes

## Open questions about the spec
None.

## Rules that must always hold
These are about what the package can see. So they need a program to have one copy of it, and if a type is hashed by its text, its stand-in or its own `encoded`, they hold for what that gives.

1. Reordering the fields in my alert's declaration never changes its fingerprint.
2. Changing only volatile fields never changes the fingerprint, even in a record inside the alert.
3. An optional field that's absent is never hashed as one that's present, even if that's empty.
4. Two different sets of fields never produce the same bytes to hash.
5. Alerts of different kinds never produce the same bytes to hash, in any programs, since that would lose a page. So SPEC.md's "two records with the same non-volatile field names and values have the same fingerprint" holds among alerts of one kind. The kind is exactly what the outermost type gives, or else that type's full name. A type inside the alert can be renamed or moved, unless the kind names it.
6. The same alert, kind, key and grouping give the same fingerprint in every run, and in later versions of this package that can still read the grouping. Rules 1 and 2 win over this one. So an alert may start a new group once after an upgrade from a version that split it from its repeats. That's so if it has a Heap of two or more items, a SortedSet of two or more that README.md says are sorted by their bytes, or an IdMap that a value was removed from.
7. Under a grouping, my alert's bytes are exactly those it would have with the ignored fields marked volatile and the left-out labels never put in. So an alert that no rule touches keeps its fingerprint, and rules 1 to 6 hold for all that's left in.
8. If I only rename fields or cases, and give their former names, every alert has exactly the bytes that it had before, with no grouping and under any that could be read before. So if a former name is also the present name of a volatile or skipped field, a path means the field that's hashed. Putting a record in a tuple's place is more than a renaming.
9. A grouping with a quotation mark or an invisible character in a label's name is never read.
10. A well-formed `ignore` at or inside a skipped field is always read, and never changes a fingerprint, and an `only` there always fails. Rule 8 says which field is meant if another has its name as a former one.

## Other rules
About values:
- Adding or removing a volatile field keeps a type's fingerprints.
- Two fields of a record, or two cases of a variant, may swap names by giving their former ones.
- Two items of a set count as two, even if they differ only in volatile fields. If a change to a volatile field makes two items or two keys equal, the collection loses one, and its fingerprint changes.
- Text is compared byte for byte, with no change of case and no Unicode normalization.
- A Path goes by its `display()`.
- A Heap goes by its items, and not by the function that orders them.
- A date, an IP address and a UUID go by their fields, though they have a text form.
- A library's stand-in may show how a value was reached. Two `math.ExactSum`s with the same total can have different fingerprints, so put the sum's `value()` in an alert.

About keys:
- A key's hex digits may be in either case, and may have whitespace around them. The error for a bad key doesn't repeat it.

About groupings:
- Whitespace is Unicode's, so a no-break space counts. A path has none around its dots. A comment may be indented, but can't follow a rule.
- A control character that's also whitespace, such as a tab, is ignored around a label's name, and reported as whitespace inside one.
- A map has labels if its keys are a Text or a Str, or a refined or distinct type, a Box, a Frozen or a borrow of one. Other keys don't count, even if they're hashed as text, as a Char, a Url, a Path and a Host are. Nor does a distinct Text that gives its own `encoded`.
- A path never enters a map's keys. If the first map after its last name has other keys than texts, giving labels is a mistake, even if that map's values have labels.
- To a path, an IdMap is a collection of its values, and not a map. No grouping leaves out its ids.
- `only` is allowed for a map that another line ignores, and the `ignore` wins.
- Leaving out an unnamed part doesn't renumber the others.
