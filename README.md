# subcheck

`subcheck` is for telecom engineers who write test subscriber profiles by hand, in ASN.1 value
notation. It checks each profile against its type and tells you where any mistake is. It then prints
the profiles in one normal form, so that you can compare them line by line.

## A first example

The file examples/first.asn has a type and one profile. Build the program with
`stet build -o subcheck`, and normalize that file:

    $ cat examples/first.asn
    Subscriber ::= SEQUENCE {
      imsi     NumericString (SIZE (6..15)),
      services BIT STRING { voice(0), sms(1), data(2) },
      barred   SET OF NumericString,
      qci      INTEGER (1..255) DEFAULT 9
    }

    ann Subscriber ::= { imsi "001010000000001", services { sms, voice }, barred { "26201", "00102" } }

    $ ./subcheck normalize examples/first.asn
    ann Subscriber ::= {
      imsi "001010000000001",
      services { voice, sms },
      barred {
        "00102",
        "26201"
      },
      qci 9
    }

The declared type decides what each pair of braces holds. Here they hold a record, named bits and a
set. The bits and the set have been put in order, the default for `qci` is spelled out, and the
digit strings have kept their leading zeros.

## Running it

There are three commands. `check` prints only errors. `normalize` also prints the values in its
files, with their references resolved. `diff` prints them as changes to one profile, as
[Changes](#changes) explains.

    ./subcheck check -t examples/types.asn examples/profiles.asn
    ./subcheck normalize -t examples/types.asn examples/profiles.asn
    ./subcheck normalize -t examples/types.asn --defaults omit --value alice examples/profiles.asn

- `-t FILE` adds a file whose types and values can be used but aren't printed. You can repeat it.
- `--defaults omit` leaves out each field that has its default value.
- `--value NAME` prints just that value. You can repeat it too.
- A `-` in place of a file of profiles reads standard input.

Any file may hold both types and values, but types are never printed. **So keep your types in a file
of their own.** Otherwise the output can't be read back: alone it has no types, and beside the
original file it defines each value twice. Replacing such a file with its normal form loses its types.

Errors go to standard error, and then no profile is printed:

    $ ./subcheck check -t examples/types.asn examples/mistakes.asn
    examples/mistakes.asn:2:8: carol.imsi: Imsi allows SIZE (6..15), found 16 characters
    examples/mistakes.asn:3:21: carol.services: Services has no bit 'fax'
    examples/mistakes.asn:4:33: carol.apns[0].qci: INTEGER allows (1..255), found 256
    examples/mistakes.asn:4:40: carol.apns[1]: expected fields in braces for Apn, found 'enterprise', which isn't defined

Nothing marks the end of a definition, so one that's unfinished runs into the next. If a syntax error
comes after that, and the next definition reads further by itself, the unfinished one gets the error,
at its start. **That needs the next one to begin its line,** with all that's before its `::=` on that
line. Otherwise, or if the two happen to read as valid notation together, the error may be on the
later line.

The exit code is 0 if all is well, 1 for errors in the input, 2 for a wrong command line or a file
that can't be read, and 3 if output was lost.

## Sets

Both `normalize` and `diff` print the items of a SET OF sorted, at any depth. A SEQUENCE OF stays in
the order that you wrote.

- INTEGER items go by rising value, even those that are printed by name.
- All other items go by their text in normal form with defaults spelled out, byte by byte. So
  `"001010"` comes before `"00102"`, and `--defaults` doesn't affect the order. An item's own sets are
  sorted first.
- Equal items are all kept. A set equals its DEFAULT in any order, if it has each item as many times.
- You may write the items in any order. Positions in `WITH` and in errors count them as written.

**Normalizing a profile can move its items.** If other profiles change its sets by position, normalize
them all in the same run. Otherwise they will change other items afterwards, and you won't get an
error. In a few cases a value keeps its written order instead, and NOTES.md gives the rule.

## Changes

Wherever the name of a record, a list or a choice may stand, changes may follow it. `WITH` is our
extension of ASN.1, so other tools won't read it. `normalize` prints such a profile in full.

    dave Profile ::= alice WITH { imsi "001010000000004", apns[1].qci 5 }

    erin Profile ::= dave WITH {
      services { data },
      apns[0] ABSENT,  -- positions are dave's, so the next is still [2]
      apns[2] ims WITH { name "sos" }
    }

- A change is a path and a value. A path is fields and alternatives joined by dots, and `[n]` for an
  item, from 0. Changes come in any order, and can't overlap.
- `ABSENT` removes an OPTIONAL field or an item, and returns a DEFAULT field to its default.
- Positions are those of the base, whatever is removed. Those past its end add whole items.

`diff --base NAME` takes the files and options of `normalize`, and prints the same values as changes
to that one. It compares them by meaning, and a SEQUENCE OF position by position:

    $ ./subcheck diff --base alice -t examples/types.asn -t examples/profiles.asn \
        --defaults omit examples/variants.asn
    dave Profile ::= alice WITH {
      imsi "001010000000004",
      apns[1].qci signalling
    }

    erin Profile ::= alice WITH {
      imsi "001010000000004",
      services { data },
      apns[0].name "internet",
      apns[1].name "sos",
      apns[1].qci signalling
    }

The base itself is printed in full. So is any value that it wouldn't fit, and any that reading the
base would need, since its changes would depend on themselves. `--defaults` affects only what's
printed whole. The exit code is 0 whether or not profiles differ, and 2 for a missing or unknown base.

`diff` never names a position in a SET OF. A set that differs from the base's is printed whole and
sorted, as one change, and one that has the same items, each as many times, gives no change. A value
that's itself a set is printed in full if it differs, and otherwise as `base WITH {}`. So you can read
the output with the base as you wrote it, or in either normal form.

## The subset of ASN.1

- **It reads these types,** which may recurse: BOOLEAN, NULL, INTEGER with named numbers, ENUMERATED,
  BIT STRING with named bits, OCTET STRING, OBJECT IDENTIFIER, NumericString, PrintableString,
  VisibleString, IA5String, UTF8String, SEQUENCE and SET with OPTIONAL and DEFAULT, SEQUENCE OF, SET OF
  and CHOICE.
- **It checks** integer ranges, SIZE and FROM, with `|`, `^`, MIN, MAX and named bounds.
- **It passes over** comments, module headers, IMPORTS, EXPORTS, tags and the extension marker `...`.
- **It refuses** the rest, such as REAL, times, classes, parameterized types, COMPONENTS OF,
  WITH COMPONENTS, CONTAINING and `[[ ]]`.

NOTES.md has the finer rules. Two of X.680's can surprise you, and neither gets a warning. A `--`
comment ends at the next `--`, so the line `-- sms, -- data` still sets `data`. A string that runs over
lines loses each break and the blanks around it, so wrapping it between two words joins them.

## Limits

- Types and values nest at most 500 levels deep.
- Nothing limits how far references expand. If they double at each step, then normalizing them or
  using them as a DEFAULT can run out of memory.
- Sorting a set holds the text of all its items with their defaults spelled out, even if those are
  then omitted. That can take gigabytes if thousands of items each leave out a large DEFAULT.
- A variant that changes or adds an item of a list has its own list of pointers to all the items,
  about 32 bytes each. So 10,000 such variants of a list of 10,000 items take about 3 GB.
- `diff` sorts a set again for each profile that changes it or writes it in another order.
- A long string is checked again at each reference that takes it to a narrower type.

## What's proved

The compiler proves each statement in this section. The proofs start from the parsed input, and hold
for any run that finishes. They're about values, and not about the printed text as a whole. The next
two sections say what they leave out.

- **The declared type decides what braces hold.** Every accepted value is what its notation means
  under its type, at any depth. A record has just the fields that were written, a list has its items
  in order, and named bits have just the bits that were named.
- **Every accepted value belongs to its type,** whether it's written out, is a DEFAULT, has changes
  or is reached by a reference, however many other places name it. No required field is missing, a
  string has only its type's characters, and each part is inside every range, SIZE and FROM. An alias
  has the shape and all the limits of the type that it names.
- **A limit refuses a value just when the value is outside it.** Named bits pass just when adding
  zeros would make them fit.
- **A reference gives the value that it names.** Only trailing zeros can go, under a type that names
  its bits. Converting named bits only succeeds if the new type gives each name the same number.
- **A change alters only what its path names.** In an accepted variant, each path has its new value or
  is absent, and every other part is the base's, with items in their order and added ones after them.
  The base still has the value that it was written with.
- **Sorting loses no item, adds none and alters none,** at any depth, and moves only the items of a
  SET OF. That holds for DEFAULTs too.
- **A profile that's printed in full has its own sets in order,** unless it keeps its written order.
  Numbers go by value, and other items by their text.
- **`diff`'s comparison finds no changes only if its two values are the same,** once their defaults
  are spelled out and but for the order of their sets. That covers the answers that it keeps for
  shared lists.
- **Digit strings keep their leading zeros.** A quoted string of digits is the same from its token to
  its value, and from its value to its text. Octets keep every hex or binary digit, and are printed
  with two hex digits each. A number with a leading zero is never accepted as an INTEGER's value.
- **Bit strings keep their meaning.** Binary digits, hex digits and names set just the bits that they
  stand for, and the digits or names that are chosen for printing stand for the same bits. The length
  stays unless the type names its bits. Bit strings with the same length and bits compare equal.
- **Omitting defaults and then restoring them gives the same value,** but for the order of its sets,
  for every value that `normalize` prints. Every DEFAULT that it needs is there, and belongs to its
  field's type. Restoring fills in every absent default and changes nothing else, and omitting leaves
  no field that equals its default. Omitting and restoring always finish.
- **A profile that's printed in full obeys `--defaults omit` unless its text would then depend on
  itself,** through its base or a DEFAULT that it leaves out. A base that isn't printed counts both as
  it's written and with its defaults omitted. Just being named by a DEFAULT isn't enough.
- **A profile that breaks its type is never printed.** No profile is printed until the check has
  passed, and the printer only gets values that belong to their types. Omitting, restoring and laying
  out such a value can't panic, unless the stack runs out or the count of its depth overflows.

These files define the terms that the proofs use. src/meaning.stet and src/change_meaning.stet say
what notation means, src/validity.stet when a value belongs to a type, src/set_meaning.stet what
sorting does, and src/sameness.stet when two values are the same.

## What's checked as it runs

The limit on nesting is what protects the stack, and deeper input gets an error. The program also
checks that only a named value is printed, that ids of types and values are in range, that a bit or a
number isn't named twice in a type's table, and that a DEFAULT is sorted after those that it leaves
out. A bug that broke one of those four would stop it with exit code 101.

## What's only tested

Nothing in this section is proved. Above all, **it's only tested that what's printed reads back as the
same profiles,** for both commands and for each form of the base. The tests also cover these jobs.

- **Parsing.** They cover splitting text into tokens, taking white space out from between digits, and
  parsing types, constraints, braces and paths. They also cover working out a limit's bounds and an
  object identifier's arcs, noticing that two paths overlap, and finding the definition that a name or
  a field's DEFAULT stands for.
- **Accepting and refusing.** They show that a valid profile is accepted. Apart from its limits and
  characters, the proofs would allow refusing one. They also show that the check gets every file,
  fails on every syntax error, and converts named bits at every reference to them.
- **Reporting.** They cover error messages with their file, line and column, the exit codes, which
  values are printed, and which of those as changes.
- **The printed text.** They cover the text of a number, a boolean, an enumeration's item, an object
  identifier and a string that isn't all digits. They also cover how many zeros are added to named
  bits that are printed as digits, and how the parts' texts are joined with their names and braces.
- **Sets.** They show that any order of a set's items gives the same text, and that a set equals its
  DEFAULT in any order. They cover the order of a set that comes from a DEFAULT or is printed in a
  change, and finding the values that keep their written order.
- **`diff`.** They show that it compares the right two values, finds no changes between equal ones,
  prints the right changes for the others, and names no position in a set. They also show that the
  values in its changes obey `--defaults omit`.
- **Text that would depend on itself.** They cover finding every such value, and what the definitions
  that aren't printed depend on.
- **Large shared values.** They show that one is stored once, however many profiles name it or leave
  it unchanged, and that a shared list isn't checked or compared again for each of them.

A model makes up random types of every kind, with limits spread over aliases, defaults, changes, and
references that cross to other types. Both normal forms and what `diff` prints are compared with it
and read back, with the base in each form. It also plants one mistake, such as a value just outside a
limit, which has to get one error at the right line, column and path. Scripts run 100,000 profiles,
20,000 variants of a large one, 50,000 or more that share a list, a set of 200,000 items and the
deepest nesting through the built program. It hasn't been compared with another ASN.1 tool.

To run the proofs and the tests, use `stet prove --thorough` and `stet test --thorough --scripts`.
