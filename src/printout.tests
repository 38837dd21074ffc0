import random
import ./helpers { diff_of, normal_form, problems_with }

const subscribers = `
  Plmn ::= NumericString (SIZE (5..6))
  Band ::= INTEGER { low(8), high(40) }
  Rat ::= ENUMERATED { nr, lte, gsm }
  Apn ::= SEQUENCE { qci INTEGER (1..255) DEFAULT 9, name IA5String }
  Profile ::= SEQUENCE {
    imsi      NumericString (SIZE (6..15)),
    barred    SET SIZE (1..4) OF Plmn OPTIONAL,
    preferred SEQUENCE OF Plmn OPTIONAL,
    bands     SET OF Band OPTIONAL,
    apns      SET OF Apn OPTIONAL,
    modes     SEQUENCE OF SET OF SET OF Rat OPTIONAL
  }
  `

fn profile(fields: Str) -> Text { "\{ imsi \"001010000000001\", {fields} }" }

test "sets are printed sorted, at any depth" {
  (written, style, sorted) = each(
    (
      `barred { "26201", "00102", "001010", "00102" }, preferred { "26201", "00102" }`,
      DefaultStyle.spell,
      `barred { "001010", "00102", "00102", "26201" }, preferred { "26201", "00102" }`,
    ),
    (
      `bands { high, 100000000000000000000, 20, -1, 8, 3, -12 }`,
      DefaultStyle.spell,
      `bands { -12, -1, 3, low, 20, high, 100000000000000000000 }`,
    ),
    (
      `apns { { name "mms" }, { qci 9, name "internet" }, { qci 5, name "sos" } }`,
      DefaultStyle.omit,
      `apns { { qci 5, name "sos" }, { name "internet" }, { name "mms" } }`,
    ),
    (
      `modes { { { lte }, { nr, gsm } } }`,
      DefaultStyle.spell,
      `modes { { { gsm, nr }, { lte } } }`,
    ),
  )

  expect normal_form("Profile {subscribers}", profile(written), style) == profile(sorted)
}

test "changes and errors count items in written order" {
  declared =
    "Profile {subscribers} alice Profile ::= {profile(`barred { "31041", "00102", "26201" }`)}"
  expect normal_form(declared, `alice WITH { barred[0] ABSENT, barred[3] "00101" }`)
    == profile(`barred { "00101", "00102", "26201" }`)
  expect problems_with(declared, profile(`barred { "31041", "26201", "001" }`))
    == ["54: v.barred[2]: Plmn allows SIZE (5..6), found 3 characters"]
  expect normal_form(`SET { s SET OF INTEGER DEFAULT { 3, 1, 2 } } x T ::= {}`, `x WITH { s[0] 0 }`)
    == `{ s { 0, 1, 2 } }`
}

test "a set equals its default in any order, but only with each item as often" {
  declared = `SET { s SET OF INTEGER DEFAULT { 2, 1, 2 } }`
  same = each(`{}`, `{ s { 1, 2, 2 } }`, `{ s { 2, 2, 1 } }`)
  expect normal_form(declared, same, :omit) == `{}`
  expect normal_form(declared, same, :spell) == `{ s { 1, 2, 2 } }`
  expect normal_form(declared, `{ s { 2, 1, 1 } }`, :omit) == `{ s { 1, 1, 2 } }`
}

test "a default's sets are sorted before an item that has it is compared" {
  declared = `SET OF SET { s SET OF INTEGER DEFAULT { 9, 1 } }`
  expect normal_form(declared, `{ { s { 5 } }, {} }`, :omit) == `{ {}, { s { 5 } } }`
}

test "diff sorts what it prints whole" {
  values = `
    base Profile ::= { imsi "001010000000001" }
    bob Profile ::= { imsi "001010000000002", bands { 20, 3, 7 } }
    `

  expect diff_of(subscribers, values)
    == [`{ imsi "001010000000001" }`, `base WITH { imsi "001010000000002", bands { 3, 7, 20 } }`]
}

type Small = Int where 0 <= it <= 11

fn written_as(sets: [List<Small>]) -> Text {
  "\{{sets.map(set => "\{{set.map(n => "{n}").join(",")}}").join(",")}}"
}

test "the order of a set's items makes no difference to either normal form" (
  sets: List<List<Small>>,
  seed: u32,
  style: DefaultStyle,
) {
  var rng = random.new(seed), shuffled = sets
  for edit set in shuffled { rng.shuffle(edit set) }
  rng.shuffle(edit shuffled)

  declared = "SET \{ a S, b S DEFAULT {written_as(sets)} } S ::= SET OF SET OF INTEGER"
  expect normal_form(declared, "\{ a {written_as(shuffled)}, b {written_as(shuffled)} }", style)
    == normal_form(declared, "\{ a {written_as(sets)} }", style)
}
