import ./helpers { normal_form, problems_with }

const oid =
  `OBJECT IDENTIFIER base T ::= { joint-iso-itu-t organizations(23) 143 } two INTEGER ::= 2`

expect normal_form(oid, "base") == `{ 2 23 143 }`
expect normal_form(oid, `{ base 1 two }`) == `{ 2 23 143 1 2 }`
expect normal_form(oid, `{ iso 39 }`) == `{ 1 39 }`
expect normal_form(oid, `{ two 40 }`) == `{ 2 40 }`
expect normal_form("SEQUENCE OF OBJECT IDENTIFIER", `{ {0 1}, {1 2} }`) == `{ { 0 1 }, { 1 2 } }`

expect problems_with(oid, `{ 1, 2 }`) == ["6: v: arcs aren't separated by commas"]

expect problems_with(oid, each(`{}`, `{ 1 }`))
  == ["1: v: an object identifier needs at least two arcs"]

expect problems_with(oid, `{ 3 1 }`) == ["1: v: the first arc has to be 0, 1 or 2"]
expect problems_with(oid, `{ 1 40 }`) == ["1: v: under 0 or 1, the second arc can't be above 39"]
expect problems_with(oid, `{ 1 2 -3 }`) == ["1: v: an arc can't be negative"]
expect problems_with(oid, `{ 1 base }`) == ["5: v: 'base' can't be an arc here"]
expect problems_with(oid, `{ 1 iso }`) == ["5: v: 'iso' isn't defined"]
expect problems_with(oid, `{ 1 NULL }`) == ["5: v: expected an arc, found NULL"]
expect problems_with(oid, `{ v 1 }`) == ["3: v: v is defined in terms of itself"]

test "as the first arc, a root's name hides a value" {
  expect normal_form("{oid} iso INTEGER ::= 2", `{ iso iso }`) == `{ 1 2 }`
}
