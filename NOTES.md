# Notes

## Open questions about the spec
- **Should `'123'H` be accepted as an OCTET STRING?** X.680 pads it with a zero, which would turn a
  15-digit IMSI into another number without a word. It's refused, and so is a `'…'B` that isn't
  whole octets.
- **Should a limit with `...`, such as `(1..8, ...)`, let any value through?** A later version of the
  type may allow more, but a typing mistake is likelier. Only the values that are listed pass.
- **May a value of one record type stand for another that looks the same?** X.680 allows it. Here a
  record, a choice or an enumeration only fits the definition that it was written for, under any
  alias.

## Rules that must always hold
1. The declared type alone decides whether my braces hold a record, a list or named bits.
2. My digit strings keep every digit, leading zeros included.
3. My bit strings keep their meaning: the same bits are set, and where the length counts, it stays.
4. Omitting defaults and then restoring them gives me the same value.
5. A reference gives me the value that I named, and it has to fit the place where I use it.
6. A profile that breaks its type is never printed, and I'm told the file, line and column.
7. What's printed reads back under the same types, and normalizing it again changes nothing.
