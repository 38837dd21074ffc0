import ./helpers { diff_of, expect_diff_to_read_back, output, printed }
import ./printout { DefaultStyle }

const types = `
  Apn ::= SEQUENCE { name IA5String, qci INTEGER { signalling(5) } (1..255) DEFAULT 9 }
  Apns ::= SEQUENCE SIZE (1..3) OF Apn
  Auth ::= CHOICE {
    milenage SEQUENCE { k OCTET STRING (SIZE (2)), amf OCTET STRING DEFAULT '8000'H },
    none NULL
  }
  Profile ::= SEQUENCE {
    imsi NumericString (SIZE (6..15)),
    services BIT STRING { voice(0), sms(1), data(2) } DEFAULT { voice },
    ambr SEQUENCE { up INTEGER, down INTEGER DEFAULT 50 } DEFAULT { up 10, down 100 },
    auth Auth DEFAULT none : NULL,
    apns Apns OPTIONAL,
    template OBJECT IDENTIFIER OPTIONAL
  }
  ims Apn ::= { name "ims", qci 5 }
  `

test "profiles are compared by meaning, and the base and other types are printed in full" {
  values = `
    base Profile ::= {
      imsi "001010000000001", services { sms, voice }, auth milenage : { k '00AA'H },
      apns { ims, { name "internet" } }, template { 2 23 143 }
    }
    same Profile ::= {
      imsi "001010000000001", services 'C0'H, ambr { up 10, down 100 },
      auth milenage : { k '00aa'H, amf '8000'H },
      apns { { name "ims", qci signalling }, { name "internet", qci 9 } },
      template { joint-iso-itu-t 23 143 }
    }
    bob Profile ::= {
      imsi "001010000000002", ambr { up 10 }, auth milenage : { k '00BB'H },
      apns { ims, { name "internet", qci 5 }, { name "mms" } }
    }
    sos Apn ::= { name "sos" }
    `

  expect diff_of(types, values) == [
    `{ imsi "001010000000001", services { voice, sms }, ambr { up 10, down 100 }, `
      + `auth milenage : { k '00AA'H, amf '8000'H }, `
      + `apns { { name "ims", qci signalling }, { name "internet", qci 9 } }, `
      + `template { 2 23 143 } }`,
    `base WITH {}`,
    `base WITH { imsi "001010000000002", services { voice }, ambr.down 50, `
      + `auth.milenage.k '00BB'H, apns[1].qci signalling, apns[2] { name "mms", qci 9 }, `
      + `template ABSENT }`,
    `{ name "sos", qci 9 }`,
  ]
}

test "omitting defaults affects only what's printed whole" {
  values = `
    base Profile ::= { imsi "001010", apns { ims, { name "a" }, { name "b" } } }
    erin Profile ::= base WITH { template { 1 3 }, apns ABSENT, imsi "0001010", ambr.up 10 }
    dave Profile ::= {
      imsi "001010", auth milenage : { k '0001'H, amf '8000'H }, apns { { name "ims" } }
    }
    `

  expect diff_of(types, values, :omit)[1..] == [
    `base WITH { imsi "0001010", apns ABSENT, template { 1 3 } }`,
    `base WITH { auth milenage : { k '0001'H }, apns[0].qci 9, apns[1] ABSENT, apns[2] ABSENT }`,
  ]
}

test "changes are laid out as a record's fields are" {
  values = `base Apns ::= { ims }  more Apns ::= { { name "a", qci 5 }, { name "b" } }`
  expect printed(types, values, :spell, "base")[1].lines() == [
    `more Apns ::= base WITH {`,
    `  [0].name "a",`,
    `  [1] {`,
    `    name "b",`,
    `    qci 9`,
    `  }`,
    `}`,
  ]
}

test "a choice has changes only if it has the base's alternative" {
  values = `base C ::= a : 1  twin C ::= base  near C ::= a : 2  far C ::= b : 1`
  expect diff_of(`C ::= CHOICE { a INTEGER, b INTEGER }`, values)
    == ["a : 1", `base WITH {}`, `base WITH { a 2 }`, "b : 1"]
}

test "a list has changes just if the base would fit its type" {
  values = `
    base SEQUENCE OF BIT STRING ::= { '100'B, '1'B }
    named SEQUENCE OF flags BIT STRING { a(0) } ::= { { a }, { a }, {} }
    short SEQUENCE SIZE (1) OF BIT STRING ::= { '100'B }
    narrow SEQUENCE OF BIT STRING (SIZE (3)) ::= { '100'B }
    unordered SET OF BIT STRING ::= { '100'B }
    `

  expect diff_of("", values)[1..]
    == [`base WITH { [2] {} }`, `{ '100'B }`, `{ '100'B }`, `{ '100'B }`]
}

expect diff_of("", "base INTEGER ::= 1  same INTEGER ::= 1") == ["1", "1"]

expect diff_of(`R ::= SET {}`, `base R ::= {}  alike SET {} ::= {}`) == [`{}`, `{}`]

const networks = `
  Plmn ::= NumericString (SIZE (5..6))
  Apn ::= SEQUENCE { name IA5String, qci INTEGER (1..255) DEFAULT 9 }
  Area ::= SEQUENCE { id INTEGER, bands SET OF INTEGER }
  Profile ::= SEQUENCE {
    imsi      NumericString,
    barred    SET OF Plmn OPTIONAL,
    preferred SEQUENCE OF Plmn OPTIONAL,
    apns      SET OF Apn OPTIONAL,
    areas     SEQUENCE OF Area OPTIONAL
  }
  `

test "diff prints a set whole if it differs, and a SEQUENCE OF by position" {
  base = `
    base Profile ::= { imsi "001", barred { "26202", "20801" }, preferred { "26202", "20801" } }
    `

  values = `
    v Profile ::= { imsi "002", barred { "26203", "20801" }, preferred { "26202", "20801" } }
    swapped Profile ::= { imsi "001", barred { "20801", "26202" }, preferred { "20801", "26202" } }
    twice Profile ::= base WITH { barred[2] "20801" }
    fewer Profile ::= base WITH { barred[0] ABSENT }
    empty Profile ::= base WITH { barred {} }
    `

  expect output(networks + base, values, :spell, "base")
    == `v Profile ::= base WITH { imsi "002", barred { "20801", "26203" } } `
      + `swapped Profile ::= base WITH { preferred[0] "20801", preferred[1] "26202" } `
      + `twice Profile ::= base WITH { barred { "20801", "20801", "26202" } } `
      + `fewer Profile ::= base WITH { barred { "20801" } } `
      + `empty Profile ::= base WITH { barred {} }`
}

test "a set that differs is printed whole at any depth, in the style that's asked for" {
  base = `
    base Profile ::= {
      imsi "001",
      apns { { name "web" }, { name "ims", qci 5 } },
      areas { { id 1, bands { 20, 3 } }, { id 2, bands { 7 } } }
    }
    `

  values = `
    a Profile ::= base WITH { apns[1].qci 6, areas[0].bands { 3, 20 }, areas[1].bands[0] 8 }
    b Profile ::= base WITH { apns { { name "ims", qci 5 }, { name "web", qci 9 } }, areas[0].id 3 }
    `

  expect output(networks + base, values, :omit, "base")
    == `a Profile ::= base WITH { apns { { name "ims", qci 6 }, { name "web" } }, `
      + `areas[1].bands { 8 } } b Profile ::= base WITH { areas[0].id 3 }`
}

test "a value that's itself a set is printed in full if it differs" {
  values = `same Bands ::= { 3, 5, 2 }  more Bands ::= { 5, 3, 2, 1 }`
  expect output(`Bands ::= SET OF INTEGER  base Bands ::= { 5, 2, 3 }`, values, :spell, "base")
    == `same Bands ::= base WITH {} more Bands ::= { 1, 2, 3, 5 }`
}

test "a set equals the base's even if their types sort its items differently" {
  base = `base SET OF SET OF INTEGER ::= { { 8 }, { 9 } }`
  values = `v SET OF SET OF Band ::= ` + each(`{ { 8 }, { 9 } }`, `{ { 9 }, { 8 } }`)
  expect output(`Band ::= INTEGER { low(8), high(40) } ` + base, values, :spell, "base")
    == `v SET OF SET OF Band ::= base WITH {}`
}

test "diff compares a set's items in any order" {
  values = `base S ::= { 30, 10, 20 }  same S ::= { 20, 30, 10 }  near S ::= base WITH { [0] 31 }`
  expect diff_of("S ::= SET OF INTEGER", values)
    == [`{ 10, 20, 30 }`, `base WITH {}`, `{ 10, 20, 31 }`]
}

test "a set that differs is sorted under its own type, and not the base's" {
  values = `
    base SET OF BIT STRING ::= { '1'B, '01'B }
    named SET OF BIT STRING { a(0), b(1), c(2) } ::= { { c }, { b } }
    `

  expect diff_of("", values) == [`{ '01'B, '1'B }`, `{ { b }, { c } }`]
}

test "a set is printed whole, whatever the order of the DEFAULT that the base leaves it to" (
  style: DefaultStyle,
) {
  declared = `
    T ::= SET { loose SET OF INTEGER DEFAULT { 3, 1, 2 }, tidy SET OF INTEGER DEFAULT { 1, 2, 3 } }
    `

  base = "base T ::= " + each(`{}`, `{ loose { 1, 2, 3 } }`, `{ loose { 2, 3, 1 } }`)
  other = ` v T ::= { loose { 4, 2, 1 }, tidy { 4, 2, 1 } }`
  expect diff_of(declared, base + other, style)[1]
    == `base WITH { loose { 1, 2, 4 }, tidy { 1, 2, 4 } }`
  expect_diff_to_read_back(declared, base, other, style)
}

test "a set is printed whole if its DEFAULT names a value of another type" {
  declared = `T ::= SET { s SET OF BIT STRING { a(0), b(1), c(2) } DEFAULT usual }`
  values = `base T ::= {} v T ::= { s { { a }, { c } } } usual SET OF BIT STRING ::= `
  expect diff_of(declared, values + each(`{ '1'B, '01'B }`, `{ '1'B, '1'B }`), :omit)[1]
    == `base WITH { s { { a }, { c } } }`
}
