# Notes

## Open questions about the spec
**Do two different alert types with the same fields share a fingerprint?** SPEC.md says both that "different alert types never collide by accident" and that "two records with the same non-volatile field names and values have the same fingerprint". For `DiskFull { host }` and `HostDown { host }`, only one can hold. Grouping those two would lose a page, so they're kept apart: each alert has a *kind*, which is hashed with its fields, and the second sentence holds among alerts of one kind. The kind is the type's full name, unless the type gives one of its own. Types that give the same kind are grouped by their fields alone.

## Rules that must always hold
1. Reordering the fields in my alert's declaration never changes its fingerprint.
2. Changing only volatile fields never changes the fingerprint.
3. An optional field that's absent is never hashed as one that's present, even if that's empty.
4. Two different sets of fields never produce the same bytes to hash.
5. Alerts of different types never produce the same bytes to hash, unless I give them the same kind.
6. The same alert and key give the same fingerprint in every run, and in later versions of this package.
