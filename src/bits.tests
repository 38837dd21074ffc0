import ./helpers { normal_form, problems_with }

const services = `BIT STRING { voice(0), data(3), sms(1) }`

expect normal_form(services, `{ data, voice }`) == `{ voice, data }`
expect normal_form(services, each("'0101'B", "'01010000'B", "'5'H", "'500'H")) == `{ sms, data }`
expect normal_form(services, each(`{}`, "''B", "'000'B")) == `{}`
expect normal_form(services, "'101000'B") == "'101'B"
expect normal_form(`BIT STRING { far(4000000000000) }`, `{ far }`) == `{ far }`

expect normal_form("BIT STRING", "'00100'B") == "'00100'B"
expect normal_form("BIT STRING", "'1'H") == "'0001'B"
expect normal_form("BIT STRING", "'0000000110000000'B") == "'0180'H"
expect normal_form("BIT STRING", `{}`) == "''H"

expect problems_with(services, `{ fax }`) == ["3: v: T has no bit 'fax'"]
expect problems_with(services, `{ sms, sms }`) == ["8: v: the bit 'sms' is given twice"]
expect problems_with(services, `{ sms data }`) == ["7: v: expected ',' before 'data'"]

expect problems_with(services, `{ 1 }`)
  == ["3: v: expected the name of a bit of T, found the number 1"]

test "the type alone decides what braces hold" {
  expect normal_form(`BIT STRING { a(0), b(1) }`, `{ b, a }`) == `{ a, b }`
  expect normal_form(`SEQUENCE OF ENUMERATED { a, b }`, `{ b, a }`) == `{ b, a }`
  expect normal_form(`SEQUENCE { b ENUMERATED { a } }`, `{ b a }`) == `{ b a }`
  expect normal_form(`SEQUENCE OF b ENUMERATED { a }`, `{ b a, b a }`) == `{ b a, b a }`
  expect problems_with(`SEQUENCE { b ENUMERATED { a } }`, `{ b a, b a }`)
    == ["8: v: the field 'b' is given twice"]
}

test "each hex digit is four bits, highest first" {
  n = each(0..16)
  digit = each(n.hex(1), n.hex(1).upper_ascii())
  expect normal_form("BIT STRING", "'0{digit}0'H") == "'0000{n.to_radix(2, 4)}0000'B"
}

test "a bit string keeps its length and its bits" (flags: List<Bool>) {
  digits = flags.map(flag => if flag { "1" } else { "0" }).join("")
  (printed, radix) = normal_form("BIT STRING", "'{digits}'B").trim_prefix("'").cut('\'')
  read_back = if radix == "H" {
    printed.bytes
      .map(digit => "0123456789ABCDEF".find(digit).map(n => n.to_radix(2, 4)) else "?")
      .join("")
  } else {
    printed
  }

  expect read_back == digits
}
