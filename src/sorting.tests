import ./helpers { file_of }
import ./parser
import ./resolver

// The value once it's sorted, on one line. Its defaults are as they were written.
fn in_order(declared: Str, written: Str) -> Text {
  program = parser.parse([file_of("v T ::= {written}\nT ::= {declared}")])
  types = schema.resolve(program)
  resolved = resolver.read_all(program, types)
  type_id = program.values[0].type_id
  value = sorted(types, resolved.defaults, type_id, resolved.values[0])
  printer.value_text(types, type_id, value).lines().map(line => line.trim()).join(" ")
}

test "numbers go by value, even by name or under an alias" {
  declared = `SET OF Band  Band ::= Number  Number ::= INTEGER { low(8), high(40) }`
  expect in_order(declared, `{ high, 100000000000000000000, 20, -1, 8, 3, -12 }`)
    == `{ -12, -1, 3, low, 20, high, 100000000000000000000 }`
}

test "other items go by the bytes of their text" {
  expect in_order("SET OF NumericString", `{ "26201", "00102", "001010", "00102" }`)
    == `{ "001010", "00102", "00102", "26201" }`
  expect in_order("SET OF UTF8String", `{ "é", "a", "a b", "Z", "a""", "" }`)
    == `{ "", "Z", "a b", "a", "a""", "é" }`
  expect in_order(`SET OF ENUMERATED { nr, lte, gsm }`, `{ nr, gsm, lte }`) == `{ gsm, lte, nr }`
  expect in_order("SET OF OCTET STRING", `{ '0a'H, '00001011'B, '09'H }`)
    == `{ '09'H, '0A'H, '0B'H }`
  expect in_order(`SET OF CHOICE { n INTEGER }`, `{ n : 9, n : 10, n : 1 }`)
    == `{ n : 1, n : 10, n : 9 }`
  expect in_order("SET OF SEQUENCE OF INTEGER", `{ {}, { 10 }, { 1, 0 }, { 1 } }`)
    == `{ { 1 }, { 1, 0 }, { 10 }, {} }`
}

test "an item is compared with its defaults spelled out" {
  declared = `SET OF SEQUENCE { qci INTEGER DEFAULT 9, name IA5String }`
  expect in_order(declared, `{ { name "mms" }, { qci 9, name "net" }, { qci 5, name "sos" } }`)
    == `{ { qci 5, name "sos" }, { name "mms" }, { qci 9, name "net" } }`
}

test "an item's own sets are sorted first, and a SEQUENCE OF keeps its order" {
  declared = `SEQUENCE OF SET OF SET OF ENUMERATED { nr, lte, gsm }`
  expect in_order(declared, `{ { { nr } }, { { lte }, { nr, gsm } } }`)
    == `{ { { nr } }, { { gsm, nr }, { lte } } }`
}
