# Notes

## Rules that must always hold
1. The declared type alone decides whether my braces hold a record, a list or named bits.
2. My digit strings keep every digit, leading zeros included.
3. My bit strings keep their meaning: the same bits are set, and where the length counts, it stays.
4. Omitting defaults and then restoring them gives me the same value. A set's order is no part of it.
5. A reference gives me the value that I named, and it has to fit the place where I use it.
6. A profile that breaks its type is never printed, and I'm told the file, line and column.
7. What's printed reads back under the same types, and normalizing it again changes nothing.
8. A change alters only what its path names. The base and the rest of my profile stay as they were.
9. What `diff` prints gives me the same profiles, whether I read it with the base as I wrote it or in
   either normal form. It never names a position in a SET OF.
10. Thousands of variants of one profile don't each store a copy of a large field that they leave
    unchanged.
11. Profiles that differ only in the order of a set's items have the same normal form, unless one
    keeps its written order for the sake of rule 4, 7 or 9.
12. Sorting loses no item, adds none and alters none.
13. `--defaults omit` is obeyed for every value whose text wouldn't then depend on itself, including
    an ordinary one that a DEFAULT names.

## Other rules

### Names and references
- All files share one set of names, whatever their modules import, and order doesn't matter. A name
  that's defined twice is an error, as is a type, a value or a DEFAULT that's defined as itself.
- A type's own named numbers and enumeration items hide values of the same name. So does a root's
  name as a first arc: `{ iso 3 }` is `{ 1 3 }` even if `iso` is defined.
- A record, a choice or an enumeration fits only its own definition, under any alias. Any other value
  may cross to another type of its kind, if it meets that type's limits. Any string type may stand
  for another. Named bits only cross to a type with the same names and numbers.

### Values and limits
- A SEQUENCE's fields have to be in their declared order, and a SET's needn't be. A field after
  `...` is required unless it's OPTIONAL or has a DEFAULT.
- A limit with `...`, such as `(1..8, ...)`, passes only the values that it lists.
- An INTEGER may have any size, but no leading zeros. A digit string has to be in quotes.
- Where a type names its bits, trailing zeros mean nothing. In any other bit string, the length is
  part of the value.
- Hex digits may be in lower case.
- Partial octets are refused: `'123'H` isn't an OCTET STRING, nor is a `'…'B` that isn't whole octets.
- A string's SIZE counts Unicode code points.
- An object identifier has at least two arcs. Only its first may be a bare name, such as `iso`,
  unless the name is a value that's defined.
- The limit on nesting counts the levels that references, defaults and paths bring in.

### Changes
- `WITH { … }` follows a name only once. That base has to fit the place before it's changed, even if
  the changes would mend it. Limits then apply to the result.
- A path may end at an absent OPTIONAL field, but not go through one. It goes through an omitted
  DEFAULT as if that were spelled out, and names only the alternative that the base has.
- `ABSENT` is allowed on an OPTIONAL field that's already absent. It's an error on a required field,
  an alternative or an item that the base doesn't have.
- Positions have no sign or leading zeros, and added ones leave no gap. An item is added without the
  name that a type may give its items.

### The normal form
- Values are printed in the order of the input, or once for each `--value` in its order. A field or
  an item has a line to itself, a SET's fields are in declared order, and comments are dropped.
- In sorting, an item's text is compared as it's laid out in lines, so `{}` comes after braces that
  hold something. Only an item that's itself an INTEGER goes by value, and not one inside a choice.
- A number that has a name is printed by name.
- Named bits are printed by name, in bit order. If a bit without a name is set, they're printed as
  `'…'B`, padded to the least SIZE that fits, unless that's above 4,096 bits.
- Octets, and plain bit strings of whole octets, are printed in upper-case hex.

### Output that has to read back
- **A printed value keeps its written order** if one of its sets may be changed by position when the
  output is read back, since sorting it would give other profiles. Such input is never refused.
  - The change may be in a DEFAULT, as in `DEFAULT x WITH { [0] ABSENT }`, in `diff`'s base if that
    isn't printed, or in an unprinted value that either is made from. Adding items doesn't count.
  - The rule covers the printed values that the changed value is made from. It also covers those that
    it may get a set from by way of a DEFAULT: one of any field of such a printed value, or one that
    an unprinted value on the way would leave out under `--defaults omit`.
  - Each is printed in full, and its sets equal a default only in the same order.
  - No value keeps its order if the DEFAULTs, the base and the printed values that they're made from
    are all written in sorted order.
- **A value whose text would depend on itself** is printed in full with its defaults spelled out, by
  either command and in either style. Under `T ::= SET { kids SEQUENCE OF T DEFAULT { leaf } }`, those
  would be `base T ::= {}` and `leaf T ::= base WITH { … }`. A base that isn't printed counts both as
  it's written and with its defaults omitted.

### The diff command
- Changes go inside a record by field, a SEQUENCE OF by position and a choice of the same
  alternative, as if the base were a reference with its defaults spelled out. Whatever else differs is
  printed whole, and a value of any other kind is printed in full, apart from a set that equals the
  base. `ABSENT` is printed only for an OPTIONAL field or an item that just the base has. Changes are
  in declared order and by rising position.

### Errors
- Syntax is checked first, then type names, then constraints, then values, and then the name of
  `diff`'s base. An error in one stage stops those after it.
- Each definition reports its first syntax error, and each field or item its first other error. A
  value that uses a wrong one gets no error for that, but changes to a wrong base are still checked
  against the type.
- After a syntax error, checking goes on at the next line that holds all that's before a `::=`. So a
  definition that starts in the middle of a line, or has more than one line before its `::=`, may
  get no error, or a false one, until the earlier mistake is mended.
- Words that are left over after a value, as in `x T ::= y With { a 2 }`, are taken to start a
  definition that's never finished, and the error is at the first of them.
- A string that runs over lines is taken to lack its closing quote if anything touches its last `"`
  but a comment or one of `,` `}` `)` `|` `^` `..`.
- In changes, a wrong path or `ABSENT` is located at the path's start, and a gap at the first position
  after it. The same path twice, or one inside another, is located at the later one. A list that ends
  up outside its SIZE is located at the base's name.
- Files are UTF-8. Lines and columns count from 1, columns in characters. List items count from 0.
