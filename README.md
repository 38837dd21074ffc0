# subcheck

Checks handwritten subscriber profiles in ASN.1 value notation against their type definitions, and
prints them in one normal form. The declared type decides whether braces hold a record, a list,
named bits or an object identifier.

Build it with `stet build -o subcheck`.

    ./subcheck check -t examples/types.asn examples/profiles.asn
    ./subcheck normalize -t examples/types.asn examples/profiles.asn
    ./subcheck normalize -t examples/types.asn --defaults omit --value alice examples/profiles.asn

- `check` prints only errors. `normalize` also prints the values in its operands, with references
  resolved. Defaults are spelled out, or left out with `--defaults omit`.
- `-t FILE` adds a file whose values can be used but aren't printed. Any file may hold both types
  and values, but types are never printed. An operand of `-` is standard input.
- `--value NAME` prints just that value. It and `-t` can be repeated.

Errors go to standard error, and then no profile is printed:

    $ ./subcheck check -t examples/types.asn examples/mistakes.asn
    examples/mistakes.asn:2:8: carol.imsi: Imsi allows SIZE (6..15), found 16 characters
    examples/mistakes.asn:3:21: carol.services: Services has no bit 'fax'
    examples/mistakes.asn:4:33: carol.apns[0].qci: INTEGER allows (1..255), found 256
    examples/mistakes.asn:4:40: carol.apns[1]: expected fields in braces for Apn, found 'enterprise', which isn't defined

Nothing marks the end of a definition, so one that's unfinished runs into the next. If a syntax error
comes after that, and the next definition reads further by itself, the unfinished one gets the error,
at its start. **That needs the next one to begin its line,** with all that's before its `::=` on that
line. Otherwise, or if the two happen to read as valid notation together, the error may be on the
later line.

The exit code is 0 if all is well, 1 for errors in the input, 2 for a wrong command line or a file
that can't be read, and 3 if output was lost.

## Sets

Both `normalize` and `diff` print the items of a SET OF sorted, at any depth. A SEQUENCE OF keeps its
written order.

- INTEGER items go by rising value, even those that are printed by name.
- All other items go by their text in normal form with defaults spelled out, byte by byte. So
  `"001010"` comes before `"00102"`, and `--defaults` doesn't affect the order. An item's own sets are
  sorted first.
- Equal items are all kept. A set equals its DEFAULT in any order.
- You may write the items in any order. Positions in `WITH` and in errors count them as written.

So normalizing a profile can move its items. If others change its sets by position, normalize them in
the same run. A value keeps its written order if a DEFAULT changes it that way, or if `diff`'s base
does and isn't printed. NOTES.md has the details.

## Changes

Wherever the name of a record, a list or a choice may stand, changes may follow it. `WITH` is our
extension of ASN.1, so other tools won't read it. `normalize` prints such a profile in full.

    dave Profile ::= alice WITH { imsi "001010000000004", apns[1].qci 5 }

    erin Profile ::= dave WITH {
      services { data },
      apns[0] ABSENT,  -- positions are dave's, so the next is still [2]
      apns[2] ims WITH { name "sos" }
    }

- A change is a path and a value. A path is fields and alternatives joined by dots, and `[n]` for an
  item, from 0. Changes come in any order, and can't overlap.
- `ABSENT` removes an OPTIONAL field or an item, and returns a DEFAULT field to its default.
- Positions are those of the base, whatever is removed. Those past its end add whole items.

`diff --base NAME` takes the files and options of `normalize`, and prints the same values as changes
to that one. It compares them by meaning, and a SEQUENCE OF position by position:

    $ ./subcheck diff --base alice -t examples/types.asn -t examples/profiles.asn \
        --defaults omit examples/variants.asn
    dave Profile ::= alice WITH {
      imsi "001010000000004",
      apns[1].qci signalling
    }

    erin Profile ::= alice WITH {
      imsi "001010000000004",
      services { data },
      apns[0].name "internet",
      apns[1].name "sos",
      apns[1].qci signalling
    }

The base itself is printed in full. So is any value that it wouldn't fit, and any that reading the
base would need, since its changes would depend on themselves. `--defaults` affects only what's
printed whole. The exit code is 0 whether or not profiles differ, and 2 for a missing or unknown base.

`diff` never names a position in a SET OF. A set that differs from the base's is printed whole and
sorted, as one change, and one that has the same items, each as many times, gives no change. A value
that's itself a set is printed in full if it differs, and otherwise as `base WITH {}`. So you can read
the output with the base as you wrote it, or in either normal form.

## The subset

- **Types:** BOOLEAN, NULL, INTEGER with named numbers, ENUMERATED, BIT STRING with named bits, OCTET
  STRING, OBJECT IDENTIFIER, NumericString, PrintableString, VisibleString, IA5String, UTF8String,
  SEQUENCE and SET with OPTIONAL and DEFAULT, SEQUENCE OF, SET OF and CHOICE. Types may recurse.
- **Constraints:** integer ranges, SIZE and FROM, with `|`, `^`, MIN, MAX and named bounds.
- **Passed over:** comments, module headers, IMPORTS, EXPORTS, tags and the extension marker `...`.
- **Refused:** the rest, such as REAL, times, classes, parameterized types, COMPONENTS OF,
  WITH COMPONENTS, CONTAINING and `[[ ]]`.

NOTES.md has the finer rules.

## What's proved

The proofs start from the parsed input, and hold for any run that finishes. They're about values, and
not about the text as a whole: **that what's printed reads back as the same profiles is only tested,**
for both commands and for each form of the base.

src/meaning.stet and src/change_meaning.stet say what notation means, src/validity.stet when a value
belongs to a type, and src/set_meaning.stet what sorting does and when two values are the same.

- **The declared type decides what braces hold.** Every accepted value is what its notation means
  under its type, at any depth: a record has just the fields that were written, a list has its items
  in order, and named bits have just the bits that were named. Which arcs an object identifier gets
  is only tested.
- **Every accepted value belongs to its type,** whether it's written out, is a DEFAULT, has changes
  or is reached by a reference, however many other places name it. No required field is missing, a
  string has only its type's characters, and each part is inside every range, SIZE and FROM. An alias
  has the shape and all the limits of the type that it names. Working out a limit's bounds from its
  text is only tested.
- **The test of limits is exact:** it refuses a value just when that's outside one. Named bits pass
  just when adding zeros would make them fit.
- **A reference gives the value that it names.** Only trailing zeros can go, under a type that names
  its bits. Converting named bits only succeeds if the new type gives each of their names the same
  number. That every reference to them is converted is only tested.
- **A change alters only what its path names.** In an accepted variant, each path has its new value or
  is absent, and every other part is the base's, with items in their order and added ones after them.
  The base still has the value that it was written with. Parsing paths, and noticing that two of them
  overlap, are only tested.
- **Sorting loses no item, adds none and alters none,** at any depth, and moves only the items of a
  SET OF. That holds for DEFAULTs too.
- **A profile that's printed in full has its sets in order:** numbers by value, and other items by
  their text. The exception is a profile that keeps its written order (see Sets).
  Finding those profiles is only tested, as is the order of a set that comes from a DEFAULT or is
  printed in a change. That any order of a set's items gives the same text is only tested too.
- **`diff`'s comparison finds no changes only if its two values are the same,** once their defaults
  are spelled out and but for the order of their sets. That covers the answers that it keeps for
  shared lists. The rest of `diff` is only tested: that it compares the right two values, finds no
  changes between equal ones, prints the right changes for the others, and names no position in a set.
- **Digit strings keep their leading zeros.** A quoted string of digits is the same from its token to
  its value, and from its value to its text. Octets keep every hex or binary digit, and are printed
  with two hex digits each. A number with a leading zero is never accepted as an INTEGER's value.
  Taking white space and line breaks out from between digits is only tested.
- **Bit strings keep their meaning.** Binary digits, hex digits and names set just the bits that they
  stand for, and the digits or names that are chosen for printing stand for the same bits. The length
  stays unless the type names its bits. Bit strings with the same length and bits compare equal, as
  a field and its default are compared. Joining the names in braces, and how many zeros are added
  to named bits that are printed as digits, are only tested.
- **Omitting defaults and then restoring them gives the same value,** for every value that
  `normalize` prints, but for the order of its sets. Every DEFAULT that it needs is there, and
  belongs to its field's type. Restoring fills in every absent default and changes nothing else, and
  omitting leaves no field that equals its default. Both always finish, and can't panic unless the
  stack runs out. A pass before omitting drops fields that mean the same as their DEFAULT, and keeps
  the value's meaning. That it finishes, and that a set equals its DEFAULT in any order, are only
  tested.
- **`--defaults omit` is obeyed unless a profile's text would then depend on itself,** through its
  base or a DEFAULT that it leaves out. A base that isn't printed counts both as it's written and
  with its defaults omitted. Just being named by a DEFAULT isn't enough. That's proved for
  profiles that are printed in full, and only tested for the values in `diff`'s changes. Finding every
  such loop, and following one through definitions that aren't printed, are only tested too.
- **A profile that breaks its type is never printed.** No profile is printed until the check has
  passed, and the printer only gets values that belong to their types. It can't panic on one, unless
  the stack runs out or its count of the depth overflows. That the check gets every file, and fails
  on every syntax error, is only tested.

## What's checked as it runs

Nesting is held to 500 levels, which is what protects the stack. Only a named value is printed. Ids
of types and values are in range, a bit or a number isn't named twice in a type's table, and a
DEFAULT is sorted after those that it leaves out. A bug that broke one of the last four would stop
the program with exit code 101.

## What's only tested

- Splitting text into tokens, parsing types, constraints, braces and changes, and which definition
  a name or a field's DEFAULT is given to.
- That a valid profile is accepted. Apart from the tests of limits and characters, the proofs would
  allow refusing one.
- Error messages and their file, line and column, the exit codes, which values are printed, and
  which of them as changes.
- The text that's printed for a number, a boolean, an enumeration's item, an object identifier or a
  string that isn't all digits.
- Putting the parts' texts together with their names and braces.
- That a large value is stored once, however many profiles name it or leave it unchanged. A variant
  that changes an item of a list has its own list of pointers to the items, about 32 bytes each.
- That a large list which profiles share isn't checked or compared again for each of them.

A model makes up random types of every kind, with limits spread over aliases, defaults, changes, and
references that cross to other types. Both normal forms and what `diff` prints are compared with it
and read back, with the base in each form. It also plants one mistake, such as a value just outside a
limit, which has to get one error at the right line, column and path. Scripts run 100,000 profiles,
20,000 variants of a large one, 50,000 or more that share a list, a set of 200,000 items and the
deepest nesting through the built program. It hasn't been compared with another ASN.1 tool.

Nothing limits how far references expand. If they double at each step, then normalizing them or
using them as a DEFAULT can run out of memory. Sorting a set holds the text of all its items with
their defaults spelled out, even if those are then omitted, and `diff` sorts a set again for each
profile that changes it or writes it in another order. A long string is checked again at each
reference that takes it to a narrower type.
