import ./helpers { normal_form, problems_in }

const nested = `
  SEQUENCE { qos Qos DEFAULT { rate 9 }, note IA5String OPTIONAL }
  Qos ::= SEQUENCE { class INTEGER DEFAULT 5, rate INTEGER DEFAULT 1 }
  `

test "a default is the same however much of it is written" {
  written = each(`{}`, `{ qos { rate 9 } }`, `{ qos { class 5, rate 9 } }`)
  expect normal_form(nested, written, :spell) == `{ qos { class 5, rate 9 } }`
  expect normal_form(nested, written, :omit) == `{}`
}

test "a record of inner defaults is kept if the outer default is another" {
  expect normal_form(nested, `{ qos { class 5, rate 1 } }`, :omit) == `{ qos {} }`
  expect normal_form(nested, `{ qos {} }`, :spell) == `{ qos { class 5, rate 1 } }`
}

test "defaults are found inside lists, choices and references" {
  declared =
    `SET OF CHOICE { a U } U ::= SET { n INTEGER DEFAULT one } one INTEGER ::= 1 x U ::= { n 1 }`
  expect normal_form(declared, `{ a : {}, a : x }`, :spell) == `{ a : { n 1 }, a : { n 1 } }`
  expect normal_form(declared, `{ a : {}, a : x }`, :omit) == `{ a : {}, a : {} }`
}

test "a field is compared by its meaning" {
  expect normal_form(`SET { f BIT STRING { a(0) } DEFAULT { a } }`, `{ f '80'H }`, :omit) == `{}`
  expect normal_form(`SET { f BIT STRING DEFAULT '1'B }`, `{ f '10'B }`, :omit) == `{ f '10'B }`
  expect normal_form(`SET { f NumericString DEFAULT "1" }`, `{ f "01" }`, :omit) == `{ f "01" }`
  expect normal_form(`SET { f INTEGER { a(1) } DEFAULT a }`, `{ f 1 }`, :omit) == `{}`
  expect normal_form(`SET { f SET OF NULL OPTIONAL }`, `{ f {} }`, :omit) == `{ f {} }`
}

expect normal_form(`SET { kids SET OF T DEFAULT { { kids {} } } }`, `{}`)
  == `{ kids { { kids {} } } }`

expect problems_in(`T ::= SET { next T DEFAULT {} }`)
  == ["1:28: DEFAULT of next: DEFAULT of next is defined in terms of itself"]

expect problems_in(`T ::= SET { n INTEGER DEFAULT TRUE } v T ::= {}`)
  == ["1:31: DEFAULT of n: expected a number for INTEGER, found TRUE"]
