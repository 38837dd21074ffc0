import ./helpers { problems_with }

expect problems_with("BOOLEAN", "1") == ["1: v: expected TRUE or FALSE for T, found the number 1"]
expect problems_with("NULL", `{}`) == ["1: v: expected NULL for T, found braces"]
expect problems_with("INTEGER", `"1"`) == [`1: v: expected a number for T, found a "..." string`]

expect problems_with(`ENUMERATED { on, off }`, "of")
  == ["1: v: expected one of (on, off) for T, found 'of', which isn't defined"]

expect problems_with(`ENUMERATED { on(1) }`, "1")
  == ["1: v: expected one of (on) for T, found the number 1"]

test "digits never lose a leading zero to a number" {
  expect problems_with("INTEGER", each("007", "-01", "00"))
    == ["1: v: a number can't have leading zeros; digits that keep them need a string type"]
  expect problems_with("NumericString", "00101")
    == [`1: v: expected a "..." string for T, found the number 00101`]
}

test "octets are never padded" {
  expect problems_with("OCTET STRING", "'001'H") == ["1: v: 3 hex digits can't fill whole octets"]
  expect problems_with("OCTET STRING", "'1'B") == ["1: v: 1 bit can't fill whole octets"]
}

test "each string type has its own characters" {
  expect problems_with("NumericString", `"0 9"`) == []
  expect problems_with("NumericString", `"+44"`) == [`1: v: "+" isn't allowed in NumericString`]
  expect problems_with("NumericString", `"０"`) == ["1: v: U+FF10 isn't allowed in NumericString"]
  expect problems_with("PrintableString", `"Az09 '()+,-./:=?"`) == []
  expect problems_with("PrintableString", `"a@b"`) == [`1: v: "@" isn't allowed in PrintableString`]
  expect problems_with("VisibleString", "\"~\t\"")
    == ["1: v: U+0009 isn't allowed in VisibleString"]
  expect problems_with("IA5String", "\"\té\"") == ["1: v: U+00E9 isn't allowed in IA5String"]
  expect problems_with("UTF8String", "\"\té\"") == []
}
