# subcheck

Checks handwritten subscriber profiles in ASN.1 value notation against their type definitions, and
prints them in one normal form. The declared type decides whether braces hold a record, a list,
named bits or an object identifier.

Build it with `stet build -o subcheck`.

    ./subcheck check -t examples/types.asn examples/profiles.asn
    ./subcheck normalize -t examples/types.asn examples/profiles.asn
    ./subcheck normalize -t examples/types.asn --defaults omit --value alice examples/profiles.asn

- `check` prints only errors. `normalize` also prints the values in its operands, with references
  resolved. Defaults are spelled out, or left out with `--defaults omit`.
- `-t FILE` adds a file whose values can be used but aren't printed. Any file may hold both types
  and values, but types are never printed. `-` is standard input.
- `--value NAME` prints just that value. It and `-t` can be repeated.

Errors go to standard error, and then no profile is printed:

    $ ./subcheck check -t examples/types.asn examples/mistakes.asn
    examples/mistakes.asn:2:8: carol.imsi: Imsi allows SIZE (6..15), found 16 characters
    examples/mistakes.asn:3:21: carol.services: Services has no bit 'fax'
    examples/mistakes.asn:4:33: carol.apns[0].qci: INTEGER allows (1..255), found 256
    examples/mistakes.asn:4:40: carol.apns[1]: expected fields in braces for Apn, found 'enterprise', which isn't defined

The exit code is 0 if all is well, 1 for errors in the input, 2 for a wrong command line or a file
that can't be read, and 3 if output was lost.

## The subset

- **Types:** BOOLEAN, NULL, INTEGER with named numbers, ENUMERATED, BIT STRING with named bits, OCTET
  STRING, OBJECT IDENTIFIER, NumericString, PrintableString, VisibleString, IA5String, UTF8String,
  SEQUENCE and SET with OPTIONAL and DEFAULT, SEQUENCE OF, SET OF and CHOICE. Types may recurse.
- **Constraints:** integer ranges, SIZE and FROM, with `|`, `^`, MIN, MAX and named bounds.
- **Passed over:** comments, module headers, IMPORTS, EXPORTS, tags and the extension marker `...`.
- **Refused:** the rest, such as REAL, times, classes, parameterized types, COMPONENTS OF,
  WITH COMPONENTS, CONTAINING and `[[ ]]`.

NOTES.md has the finer rules.

## What's proved

These are about values once they've been parsed, and hold for every call that returns.

- Omitting defaults and then restoring them gives the same value, at any depth. Restoring fills in
  every absent default and changes nothing else, and omitting leaves no field that equals its default.
- Binary digits that are read into a bit string are written back the same. Dropping the trailing
  zeros of named bits leaves the same bits set.
- A number or a size passes its limits exactly when it's in a range of each one. Named bits get the
  least size that holds them and that the limits allow, if there is one. Working out the limits, and
  measuring a value and applying them to it, are only tested.

## What's only tested

Parsing, what braces mean under each type, leading zeros, hex digits and bit names, references, which
DEFAULT a field has, error positions and printing. Both normal forms are compared with a model on
random types and values, and are read back, which tests the round trip through text. Scripts run
100,000 profiles and the deepest nesting through the built program. It hasn't been compared with
another ASN.1 tool.
