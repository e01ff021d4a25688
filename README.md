# fingerprint
A Stet package that derives an alert's 64-bit grouping fingerprint from the fields of any record type.

## The bytes that are hashed
The fingerprint is SipHash-2-4 of the alert's kind, as a piece, and then its value. A *piece* is some bytes after their length, which takes eight bytes, big-endian. A *value* is a tag and its contents. Sorting is by bytes.

| Value | Tag | Contents |
|-|-|-|
| Record or tuple | `r` | For each field that isn't volatile, sorted by name, a piece for its name and one for its value. Parts with no names are called `0`, `1` and so on |
| Variant | `v` | A piece for the case's name, and one for a record of what it holds |
| Optional | `-` or `+` | Nothing if it's absent, and otherwise its value |
| Text, Str, Char, Url, Path, Host | `t` | UTF-8 |
| Integer, Decimal | `n` | Decimal digits, with no trailing zeros after a point |
| Float | `f` | The bits of an F64, big-endian. Both zeros are 0, and every NaN is `0x7ff8000000000000` |
| Bool | `b` | `1` or `0` |
| Duration, Moment, MonotonicTime | `d`, `m`, `o` | Microseconds in decimal: its length, since 1970, or since `distant_past()` |
| List, slice, array, Deque | `l` | A piece for each item |
| Set | `s` | A piece for each item, sorted |
| Map | `k` | A piece for each entry, sorted. An entry is a list of its key and its value |

A refined or distinct type, a Box, a Frozen or a borrow is hashed as what it holds. A type that hides its fields is hashed as its text if it's `FromText`, or else as its stand-in.
