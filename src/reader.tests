import ./helpers { problems_with }

const pair = `SEQUENCE { a INTEGER, b INTEGER OPTIONAL }`
const either = `CHOICE { a INTEGER, b NULL }`

expect problems_with(pair, `{ a 1 }`) == []
expect problems_with(pair, `{ b 1 }`) == ["1: v: the field 'a' is missing"]
expect problems_with(pair, `{ a 1, c 2 }`) == ["8: v: T has no field 'c'"]
expect problems_with(pair, `{ a 1, a 2 }`) == ["8: v: the field 'a' is given twice"]
expect problems_with(pair, `{ b 1, a 2 }`) == ["8: v: the field 'a' has to come before 'b'"]
expect problems_with(pair, `{ a }`) == ["3: v: the field 'a' has no value"]
expect problems_with(pair, `{ a 1, 2 }`) == ["8: v: expected a field of T, found the number 2"]
expect problems_with(pair, "1") == ["1: v: expected fields in braces for T, found the number 1"]
expect problems_with(`SET { a NULL, b NULL }`, `{ b NULL, a NULL }`) == []

expect problems_with(`SET { a NULL, b NULL }`, `{ a NULL b NULL }`)
  == ["10: v.a: expected ',' before 'b'"]

expect problems_with(either, "a : 1") == []
expect problems_with(either, "c : 1") == ["1: v: T has no alternative 'c'; expected one of (a, b)"]
expect problems_with(either, "b : 1") == ["5: v.b: expected NULL for NULL, found the number 1"]

expect problems_with(either, `{ a 1 }`)
  == ["1: v: expected 'alternative : value' for T, found braces"]

expect problems_with("SET OF {either}", `{ a 1 }`) == ["5: v[0]: expected ':' before the number 1"]

expect problems_with("SEQUENCE OF n INTEGER", `{ n 1, 2 }`) == []

expect problems_with("SEQUENCE OF INTEGER", `{ n 1 }`)
  == ["5: v[0]: expected ',' before the number 1"]

test "every wrong part is reported, with its path" {
  expect problems_with("SEQUENCE OF {pair}", `{ { a TRUE, b NULL }, { a 1 }, {} }`) == [
    "7: v[0].a: expected a number for INTEGER, found TRUE",
    "15: v[0].b: expected a number for INTEGER, found NULL",
    "32: v[2]: the field 'a' is missing",
  ]
}

expect problems_with("SET OF NULL", "a : NULL")
  == ["1: v: expected a list in braces for T, found the choice 'a : ...'"]

expect problems_with("OBJECT IDENTIFIER", "'2A'H")
  == ["1: v: expected arcs in braces for T, found a '...'H string"]
