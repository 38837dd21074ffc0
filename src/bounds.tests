import ./helpers { problems_in, problems_with }

expect problems_with("INTEGER (0..top) top T ::= nine nine INTEGER ::= 9", "10")
  == ["1: v: T allows (0..9), found 10"]

expect problems_with(`U (low..high) U ::= INTEGER { low(1), high(2) }`, "3")
  == ["1: v: T allows (1..2), found 3"]

expect problems_with(`IA5String (FROM (keys)) keys IA5String ::= "*#"`, `"#1"`)
  == [`1: v: T allows FROM ("*" | "#"), found "1"`]

expect problems_in("A ::= INTEGER (2..1)") == ["1:16: the range 2..1 is empty"]
expect problems_in("A ::= INTEGER (SIZE (1))") == ["1:16: SIZE can't be used with INTEGER"]

expect problems_in("A ::= OCTET STRING (1)")
  == ["1:21: a range of values can't be used with OCTET STRING"]

expect problems_in("A ::= SET SIZE (-1) OF NULL") == ["1:17: a size can't be negative"]
expect problems_in("A ::= INTEGER (x)") == ["1:16: 'x' isn't defined"]
expect problems_in("A ::= INTEGER (x) x A ::= x") == ["1:16: x is defined in terms of itself"]

expect problems_in(`A ::= INTEGER (x) x NumericString ::= "1"`)
  == [`1:16: expected a number, found a "..." string`]

expect problems_in(`A ::= IA5String (FROM ("a".."yz"))`)
  == ["1:29: each end of a range has to be one character"]

expect problems_in("A ::= IA5String (FROM (1))")
  == [`1:24: expected a "..." string, found the number 1`]

test "an enumeration's item is no bound, even if a number has the same name" {
  expect problems_in(`A ::= INTEGER (x) x ENUMERATED { on } ::= on on INTEGER ::= 1`)
    == ["1:16: expected a number, found 'on'"]
}
