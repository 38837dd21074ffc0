# Notes

## Open questions about the spec
- **Should `'123'H` be accepted as an OCTET STRING?** X.680 pads it with a zero, which would turn a
  15-digit IMSI into another number without a word. It's refused, and so is a `'…'B` that isn't
  whole octets.
- **Should a limit with `...`, such as `(1..8, ...)`, let any value through?** A later version of the
  type may allow more, but a typing mistake is likelier. Only the values that are listed pass.
- **May a value of one record type stand for another that looks the same?** X.680 allows it. Here a
  record, a choice or an enumeration only fits the definition that it was written for, under any
  alias.
- **Should there be a limit on how large a value may grow through references?** Forty lines that each
  name the line before twice make a value of 2^40 parts. Printing it or using it as a DEFAULT runs
  out of memory, and crossing it to another list type takes hours. The spec gives no limit, so
  there's none. One would give a located error, and matters if files come from strangers.
- **Should a value that's named like a root arc be an error?** After `iso OBJECT IDENTIFIER ::=
  { 2 5 }`, `{ iso 3 }` is still `{ 1 3 }`, without a word. It could be refused as ambiguous.

## Rules that must always hold
1. The declared type alone decides whether my braces hold a record, a list or named bits.
2. My digit strings keep every digit, leading zeros included.
3. My bit strings keep their meaning: the same bits are set, and where the length counts, it stays.
4. Omitting defaults and then restoring them gives me the same value.
5. A reference gives me the value that I named, and it has to fit the place where I use it.
6. A profile that breaks its type is never printed, and I'm told the file, line and column.
7. What's printed reads back under the same types, and normalizing it again changes nothing.

## Other rules
Names and references
- All files share one set of names, whatever their modules import, and order doesn't matter. A name
  that's defined twice is an error, as is a type, a value or a DEFAULT that's defined as itself.
- A type's own named numbers and enumeration items hide values of the same name.
- A reference may cross to another type of the same kind, if it meets that type's limits. Any string
  type may stand for another. Named bits only cross to a type with the same names and numbers.

Values
- A SEQUENCE's fields have to be in their declared order, and a SET's needn't be. A field after
  `...` is required unless it's OPTIONAL or has a DEFAULT.
- An INTEGER may have any size, but no leading zeros. A digit string has to be in quotes.
- Where a type names its bits, trailing zeros mean nothing, and a value meets a SIZE if adding zeros
  would make it. In any other bit string, the length is part of the value.
- Hex digits may be in lower case.
- As in X.680, a `--` comment ends at the next `--`. So `-- sms, -- data` still sets `data`.
- A string that runs over lines loses each break and the blanks around it. If anything touches its
  last `"` but a comment or one of `,` `}` `)` `|` `^` `..`, it's taken to lack its closing quote.
- A string's SIZE counts Unicode code points.
- An object identifier has at least two arcs. Only its first may be a bare name, such as `iso`,
  unless the name is a value that's defined. As the first arc, a root's name hides such a value.
- Types and values nest at most 500 levels, counting what references and defaults bring in.

The normal form
- Values are printed in the order of the input, or once for each `--value` in its order. A field or
  an item has a line to itself, and comments are dropped.
- A SET's fields are printed in declared order. A SET OF keeps its written order, and equals its
  default only in the same order.
- A number that has a name is printed by name. Named bits are printed by name, in bit order.
- If a bit without a name is set, they're printed as `'…'B`, padded to the least SIZE that fits,
  unless that's above 4,096 bits.
- Octets, and plain bit strings of whole octets, are printed in upper-case hex.

Errors
- Syntax is checked first, then type names, then constraints, then values. An error in one stage
  stops those after it.
- Each definition reports its first syntax error, and each field or item its first other error. A
  value that uses a wrong one gets no error for that.
- After a syntax error, checking goes on at the next line that holds all that's before a `::=`. So a
  definition that starts in the middle of a line, or has more than one line before its `::=`, may
  get no error, or a false one, until the earlier mistake is mended.
- Files are UTF-8. Lines and columns count from 1, columns in characters. List items count from 0.
