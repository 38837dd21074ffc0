# Notes

## Rules that must always hold
1. The declared type alone decides whether my braces hold a record, a list or named bits.
2. My digit strings keep every digit, leading zeros included.
3. My bit strings keep their meaning: the same bits are set, and where the length counts, it stays.
4. Omitting defaults and then restoring them gives me the same value. A set's order is no part of it.
5. A reference gives me the value that I named, and it has to fit the place where I use it.
6. A profile that breaks its type is never printed, and I'm told the file, line and column.
7. What's printed reads back under the same types, and normalizing it again changes nothing.
8. A change alters only what its path names. The base and the rest of my profile stay as they were.
9. What `diff` prints gives me the same profiles, whether I read it with the base as I wrote it or in
   either normal form.
10. Thousands of variants of one profile don't each store a copy of a large field that they leave
    unchanged.
11. Profiles that differ only in the order of a set's items have the same normal form.
12. Sorting loses no item, adds none and alters none.
13. `--defaults omit` is obeyed for every value whose text wouldn't then depend on itself, including
    an ordinary one that a DEFAULT names.
14. `diff` never names a position in a SET OF.

## Other rules
Decided by the owner
- Partial octets are refused: `'123'H` isn't an OCTET STRING, nor is a `'…'B` that isn't whole octets.
- A limit with `...`, such as `(1..8, ...)`, passes only the values that it lists.
- A record, a choice or an enumeration fits only its own definition, under any alias.
- As a first arc, a root's name hides a value: `{ iso 3 }` is `{ 1 3 }` even if `iso` is defined.
- A value's growth through references has no limit. README.md warns of it.
- A value whose text would depend on itself under `--defaults omit` is printed in full, with its
  defaults spelled out. Under `T ::= SET { kids SEQUENCE OF T DEFAULT { leaf } }`, those would be
  `base T ::= {}` and `leaf T ::= base WITH { … }`.

Names and references
- All files share one set of names, whatever their modules import, and order doesn't matter. A name
  that's defined twice is an error, as is a type, a value or a DEFAULT that's defined as itself.
- A type's own named numbers and enumeration items hide values of the same name.
- A reference may cross to another type of the same kind, if it meets that type's limits. Any string
  type may stand for another. Named bits only cross to a type with the same names and numbers.

Values
- A SEQUENCE's fields have to be in their declared order, and a SET's needn't be. A field after
  `...` is required unless it's OPTIONAL or has a DEFAULT.
- An INTEGER may have any size, but no leading zeros. A digit string has to be in quotes.
- Where a type names its bits, trailing zeros mean nothing, and a value meets a SIZE if adding zeros
  would make it. In any other bit string, the length is part of the value.
- Hex digits may be in lower case.
- As in X.680, a `--` comment ends at the next `--`. So `-- sms, -- data` still sets `data`.
- A string that runs over lines loses each break and the blanks around it. If anything touches its
  last `"` but a comment or one of `,` `}` `)` `|` `^` `..`, it's taken to lack its closing quote.
- A string's SIZE counts Unicode code points.
- An object identifier has at least two arcs. Only its first may be a bare name, such as `iso`,
  unless the name is a value that's defined.
- Types and values nest at most 500 levels, counting what references, defaults and paths bring in.

Changes
- `WITH { … }` follows the name of a record, a list or a choice, once. That base has to fit the place
  before it's changed, even if the changes would mend it. Limits then apply to the result.
- A path may end at an absent OPTIONAL field, but not go through one. It goes through an omitted
  DEFAULT as if that were spelled out, and names only the alternative that the base has.
- `ABSENT` removes an OPTIONAL field, if present, or an existing item, and returns a DEFAULT field to
  its default. Anywhere else it's an error.
- Positions are the base's, and have no sign or leading zeros. Those past its end add whole items,
  without the name that a type may give its items. A gap is an error at the first position after it.
- Changes come in any order. The same path twice, or one inside another, is an error at the later.
- A wrong path or `ABSENT` is located at the path's start, and a list that ends up outside its SIZE
  at the base's name. If the base is wrong, its changes are still checked against the type.

The normal form
- Values are printed in the order of the input, or once for each `--value` in its order. A field or
  an item has a line to itself, and comments are dropped.
- A SET's fields are printed in declared order. A SET OF equals its default in any order, if it has
  each item as many times.
- **A printed value keeps its written order** if one of its sets may be changed by position when the
  output is read back, since sorting it would give other profiles. It's never refused for that, so
  rules 4, 7 and 9 come before rule 11.
  - The change may be in a DEFAULT, as in `DEFAULT x WITH { [0] ABSENT }`, in `diff`'s base if that
    isn't printed, or in an unprinted value that either is made from. Adding items doesn't count.
  - The rule covers the printed values that the change is made from, and those in a DEFAULT that such
    a value's field has, or that an unprinted one could leave out.
  - Each is printed in full, and its sets equal a default only in the same order.
  - No value keeps its order if the DEFAULTs, the base and the printed values that they're made from
    are all written in sorted order.
- An item's text is compared as it's laid out in lines, so `{}` comes after braces that hold
  something. Only an item that's itself an INTEGER goes by value, and not one inside a choice.
- A number that has a name is printed by name. Named bits are printed by name, in bit order.
- If a bit without a name is set, they're printed as `'…'B`, padded to the least SIZE that fits,
  unless that's above 4,096 bits.
- Octets, and plain bit strings of whole octets, are printed in upper-case hex.

The diff command
- It prints the values that `normalize` would. A record, a list or a choice that the base would fit
  as a reference is printed as changes, unless it's the base, a choice of another alternative or a
  SET OF that differs.
- Values are compared with defaults spelled out: records by field, a SEQUENCE OF by position, and
  choices of the same alternative. Whatever else differs is printed whole, in the `--defaults` style.
- A value whose changes would depend on itself is printed in full with its defaults spelled out, in
  either style. A base that isn't printed counts both as it's written and with its defaults omitted.
- `ABSENT` is printed only for an OPTIONAL field or an item that just the base has.
- Changes are in declared order and by rising position. The exit code is 0 whether or not there are
  any, and 2 for a missing or unknown base. Errors in the input come before an unknown base.

Errors
- Syntax is checked first, then type names, then constraints, then values. An error in one stage
  stops those after it.
- Each definition reports its first syntax error, and each field or item its first other error. A
  value that uses a wrong one gets no error for that.
- After a syntax error, checking goes on at the next line that holds all that's before a `::=`. So a
  definition that starts in the middle of a line, or has more than one line before its `::=`, may
  get no error, or a false one, until the earlier mistake is mended.
- Words that are left over after a value, as in `x T ::= y With { a 2 }`, are taken to start a
  definition that's never finished, and the error is at the first of them.
- Files are UTF-8. Lines and columns count from 1, columns in characters. List items count from 0.
