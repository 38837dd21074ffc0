import ./helpers { normal_form, problems_with }

test "a number fits exactly when it's in a range of every constraint" {
  n = each(-3..=12)
  fits = problems_with("U (MIN..2 | 5 | 7..MAX) U ::= INTEGER (-1..8, ..., 10)", "{n}").is_empty()
  expect fits == [-1, 0, 1, 2, 5, 7, 8, 10].has(n)
}

test "each kind of size is counted in its own units" {
  size = each(0..=4)
  (declared, written) = each(
    ("OCTET STRING (SIZE (2..3))", "'{"00".repeat(size)}'H"),
    ("BIT STRING (SIZE (2..3))", "'{"0".repeat(size)}'B"),
    ("UTF8String (SIZE (2..3))", "\"{"é".repeat(size)}\""),
    ("SET SIZE (2..3) OF NULL", "\{{List.filled(size, "NULL").join(",")}}"),
  )

  expect problems_with(declared, written).is_empty() == (size is 2 | 3)
}

expect problems_with("INTEGER (0..18446744073709551615)", "18446744073709551616")
  == ["1: v: T allows (0..18446744073709551615), found 18446744073709551616"]

expect problems_with("OCTET STRING (SIZE (16 | 32))", "'00'H")
  == ["1: v: T allows SIZE (16 | 32), found 1 octet"]

expect problems_with(`NumericString (FROM ("0".."9"))`, `"0 1"`)
  == [`1: v: T allows FROM ("0".."9"), found " "`]

test "named bits fit if zeros at the end would make them" {
  flags = `BIT STRING { a(0), z(8) } (SIZE (4 | 8))`
  expect normal_form(flags, each(`{ a }`, "'1'B", "'8000'H")) == `{ a }`
  expect normal_form(flags, "'01'B") == "'0100'B"
  expect normal_form(flags, "'00001'B") == "'00001000'B"
  expect problems_with(flags, `{ z }`) == ["1: v: T allows SIZE (4 | 8), found 9 bits"]
  expect normal_form(`BIT STRING { a(0) } (SIZE (99999999999999999999))`, "'010'B") == "'01'B"
}

test "a reference has to meet the limits where it's used" {
  expect problems_with("INTEGER (0..9) x INTEGER ::= 10", "x")
    == ["1: v: T allows (0..9), found 10"]
  expect problems_with(`U (SIZE (2)) U ::= SET OF NULL x U ::= {}`, "x")
    == ["1: v: T allows SIZE (2), found 0 items"]
  expect problems_with(`SET OF INTEGER (0..9) x SET OF INTEGER ::= { 1, 10 }`, "x")
    == ["1: v: INTEGER allows (0..9), found 10"]
}
