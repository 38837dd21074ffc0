import ./helpers { normal_form, problems_in, problems_with }

// A profile's type, with a base and a variant of it for the tests to change.
const profile = `
  SEQUENCE {
    imsi NumericString (SIZE (6..15)),
    services BIT STRING { voice(0), sms(1), data(2) } DEFAULT { voice },
    ambr SEQUENCE { up INTEGER, down INTEGER DEFAULT 50 } DEFAULT { up 10, down 100 },
    auth Auth DEFAULT none : NULL,
    apns Apns OPTIONAL,
    template OBJECT IDENTIFIER OPTIONAL
  }
  Apn ::= SEQUENCE { name IA5String, qci INTEGER { signalling(5) } (1..255) DEFAULT 9 }
  Apns ::= SEQUENCE SIZE (1..3) OF Apn
  Auth ::= CHOICE {
    milenage SEQUENCE { k OCTET STRING (SIZE (2)), amf OCTET STRING DEFAULT '8000'H },
    none NULL
  }
  ims Apn ::= { name "ims", qci 5 }
  alice T ::= {
    imsi "001010000000001", services { sms, voice }, auth milenage : { k '00AA'H },
    apns { ims, { name "internet" } }, template { 2 23 143 }
  }
  bare T ::= alice WITH { ambr.up 20, services ABSENT, auth ABSENT, apns ABSENT, template ABSENT }
  `

const apns = `
  SEQUENCE SIZE (1..3) OF Apn
  Apn ::= SEQUENCE { name IA5String, qci INTEGER { signalling(5) } (1..255) DEFAULT 9 }
  ims Apn ::= { name "ims", qci 5 }
  two T ::= { { name "a" }, { name "b" } }
  `

test "changes replace what their paths name, in any order" {
  written = `
    alice WITH {
      template ABSENT, apns[1].qci 5, imsi "001010000000002", services { data },
      auth.milenage.k '00bb'H
    }
    `

  expect normal_form(profile, written, :omit)
    == `{ imsi "001010000000002", services { data }, auth milenage : { k '00BB'H }, `
      + `apns { { name "ims", qci signalling }, { name "internet", qci signalling } } }`
}

test "a base stays as it was, whatever its variants change" {
  expect normal_form(profile, `alice WITH {}`, :omit)
    == `{ imsi "001010000000001", services { voice, sms }, auth milenage : { k '00AA'H }, `
      + `apns { { name "ims", qci signalling }, { name "internet" } }, template { 2 23 143 } }`
}

test "a path goes through an omitted DEFAULT, and ABSENT brings a default back" {
  expect normal_form(profile, `bare WITH { template ABSENT }`)
    == `{ imsi "001010000000001", services { voice }, ambr { up 20, down 100 }, auth none : NULL }`
  expect normal_form(profile, `bare WITH { ambr.down ABSENT }`).contains(`ambr { up 20, down 50 }`)
  expect normal_form(profile, `bare WITH { ambr ABSENT }`).contains(`ambr { up 10, down 100 }`)
}

test "a base may have changes, and so may a change's value" {
  expect normal_form(profile, `bare WITH { template { 1 3 }, apns { ims WITH { name "sos" } } }`)
    == `{ imsi "001010000000001", services { voice }, ambr { up 20, down 100 }, auth none : NULL, `
      + `apns { { name "sos", qci signalling } }, template { 1 3 } }`
}

test "positions are the base's, and limits apply to the result" {
  expect normal_form(apns, `two WITH { [3] { name "d" }, [2] ims, [0] ABSENT, [1].qci 7 }`, :omit)
    == `{ { name "b", qci 7 }, { name "ims", qci signalling }, { name "d" } }`
  expect normal_form(apns, `two WITH { [0] ABSENT, [1] ABSENT, [2] { name "c" } }`, :omit)
    == `{ { name "c" } }`
}

expect normal_form(`CHOICE { a INTEGER, b NULL } x T ::= a : 1`, `x WITH { a 2 }`) == "a : 2"
expect normal_form(`SET OF n INTEGER x T ::= { 1 }`, `x WITH { [1] 2 }`) == `{ n 1, n 2 }`

test "a DEFAULT may have changes" {
  declared =
    `SET { u U DEFAULT x WITH { b 3 } } U ::= SET { a INTEGER, b INTEGER } x U ::= { a 1, b 2 }`
  expect normal_form(declared, `{}`) == `{ u { a 1, b 3 } }`
}

test "a base crosses to another list type as any reference does" {
  declared = `SET (SIZE (1..2)) OF BIT STRING { a(0) } U ::= SET OF BIT STRING x U ::= { '100'B }`
  expect normal_form(declared, `x WITH { [1] {} }`) == `{ { a }, {} }`
  expect problems_with("{declared} y U ::= \{}", `y WITH { [0] {} }`)
    == ["1: v: T allows SIZE (1..2), found 0 items"]
}

expect problems_with(profile, `ims WITH {}`) == ["1: v: a value of Apn doesn't fit T"]

expect problems_with("INTEGER x T ::= 1", `x WITH {}`)
  == ["1: v: T isn't a record, a list or a choice, so it can't have changes"]

test "a wrong path or ABSENT is an error at the path's start" {
  (change, message) = each(
    ("nope 1", "v.nope: T has no field 'nope'"),
    ("[0] 1", "v[0]: T isn't a list, so it has no item [0]"),
    ("apns.name 1", "v.apns.name: Apns has no field 'name'"),
    ("services.sms ABSENT", "v.services.sms: BIT STRING has no field 'sms'"),
    ("template[0] 1", "v.template[0]: OBJECT IDENTIFIER isn't a list, so it has no item [0]"),
    ("auth.x 1", "v.auth.x: Auth has no alternative 'x'; expected one of (milenage, none)"),
    ("auth.none NULL", "v.auth.none: the base has the alternative 'milenage', not 'none'"),
    ("auth.milenage ABSENT", "v.auth.milenage: this is required, so it can't be ABSENT"),
    ("imsi ABSENT", "v.imsi: this is required, so it can't be ABSENT"),
    ("apns[2] ABSENT", "v.apns[2]: the base has no such item, so it can only be added whole"),
    ("apns[2].qci 1", "v.apns[2]: the base has no such item, so it can only be added whole"),
    ("apns[3] ims", "v.apns: [3] leaves a gap, as there's no [2]"),
  )

  expect problems_with(profile, "alice WITH \{ {change} }") == ["14: {message}"]
}

test "each path that goes through an absent field is an error" {
  message = "v.apns: this is absent in the base, so a path can't go through it"
  expect problems_with(profile, `bare WITH { apns[0] ims, apns[1] ims }`)
    == ["13: {message}", "26: {message}"]
}

expect problems_with(profile, `bare WITH { auth.milenage.k '0000'H }`)
  == ["13: v.auth.milenage: the base has the alternative 'none', not 'milenage'"]

test "a gap is an error at the first position after it" {
  expect problems_with(apns, `two WITH { [5] ims, [2] ims, [4] ims }`)
    == ["30: v: [4] leaves a gap, as there's no [3]"]
}

test "paths that overlap are an error at the later one" {
  (earlier, later) = each(
    ("apns[0].qci 6", `apns[0] { name "sos" }`),
    ("apns[0] ABSENT", "apns[0].qci 6"),
    ("apns[0] ABSENT", "apns[0] ABSENT"),
  )

  expect problems_with(profile, "alice WITH \{ {earlier}, imsi \"001010\", {later} }")
    == ["{31 + earlier.size}: v.apns[0]: this overlaps an earlier change"]
}

test "a list that ends up outside its SIZE is an error at the base's name" {
  expect problems_with(profile, `alice WITH { apns[2] { name "mms" }, apns[3] { name "sos" } }`)
    == ["1: v.apns: Apns allows SIZE (1..3), found 4 items"]
  expect problems_with(apns, `two WITH { [0] ABSENT, [1] ABSENT }`)
    == ["1: v: T allows SIZE (1..3), found 0 items"]
}

test "a wrong value is located where it's written, and brings no other error" {
  expect problems_with(profile, `alice WITH { apns {}, imsi 1 }`) == [
    "19: v.apns: Apns allows SIZE (1..3), found 0 items",
    `28: v.imsi: expected a "..." string for NumericString, found the number 1`,
  ]

  expect problems_with(apns, `two WITH { [0] ABSENT, [1].qci 0 }`)
    == ["32: v[1].qci: INTEGER allows (1..255), found 0"]
}

test "changes to a wrong base are still checked against the type" {
  expect problems_with(apns, `none WITH { [7].qci 0, [9].name "a" }`) == [
    "1: v: expected a list in braces for T, found 'none', which isn't defined",
    "21: v[7].qci: INTEGER allows (1..255), found 0",
  ]

  expect problems_with("{apns} empty T ::= \{}", `empty WITH { [5] ABSENT }`).size == 1
}

test "changes can't define a value as itself" {
  expect problems_in(`T ::= SET OF T a T ::= a WITH {}`)
    == ["1:24: a: a is defined in terms of itself"]
  expect problems_in(`T ::= SET { t T DEFAULT a WITH { t ABSENT } } a T ::= { t a }`).size == 2
}

test "a type that holds changes is printed so that it reads back" {
  text = `v SET { f U DEFAULT x WITH { [0].n 2 } } ::= {} U ::= SET OF SET { n INTEGER } x U ::= { { n 1 } }`
  expect helpers.first_value(text, :omit) == "v SET \{ f U DEFAULT x WITH \{ [0].n 2 } } ::= \{}\n"
}
