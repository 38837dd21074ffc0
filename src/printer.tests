import ./helpers { normal_form }

expect normal_form("BOOLEAN", "FALSE") == "FALSE"
expect normal_form("NULL", "NULL") == "NULL"
expect normal_form("INTEGER", "-0") == "0"
expect normal_form("INTEGER", "-89441000300000000000017") == "-89441000300000000000017"
expect normal_form(`INTEGER { low(1) }`, "1") == "low"
expect normal_form(`INTEGER { low(1) }`, "2") == "2"
expect normal_form(`ENUMERATED { on, off }`, "off") == "off"
expect normal_form("OCTET STRING", "'00 0a'H") == "'000A'H"
expect normal_form("OCTET STRING", "'00000000 10000001'B") == "'0081'H"
expect normal_form("OCTET STRING", "''B") == "''H"
expect normal_form("UTF8String", `"é ""x"" -- y"`) == `"é ""x"" -- y"`
expect normal_form(`SET { a NULL, b BOOLEAN }`, `{b TRUE,a NULL}`) == `{ a NULL, b TRUE }`
expect normal_form(`SEQUENCE { a NULL OPTIONAL }`, `{ }`) == `{}`
expect normal_form("SET OF INTEGER", `{2,1,2}`) == `{ 1, 2, 2 }`
expect normal_form("SEQUENCE OF n INTEGER", `{1, n 2}`) == `{ n 1, n 2 }`
expect normal_form(`CHOICE { a T, b NULL }`, "a:a:b:NULL") == "a : a : b : NULL"

type Digit = Int where 0 <= it <= 9

test "a digit string keeps every digit" (zeros: Digit, digits: List<Digit>) {
  text = "0".repeat(zeros) + digits.map(digit => "{digit}").join("")
  expect normal_form("NumericString", "\"{text}\"") == "\"{text}\""
  expect normal_form("OCTET STRING", "'{text}{text}'H") == "'{text}{text}'H"
}
