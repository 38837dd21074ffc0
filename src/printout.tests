import random
import ./helpers {
  diff_of, large_list, many, normal_form, printed, problems_with, quickly, without_name,
}

const subscribers = `
  Plmn ::= NumericString (SIZE (5..6))
  Band ::= INTEGER { low(8), high(40) }
  Rat ::= ENUMERATED { nr, lte, gsm }
  Apn ::= SEQUENCE { qci INTEGER (1..255) DEFAULT 9, name IA5String }
  Profile ::= SEQUENCE {
    imsi      NumericString (SIZE (6..15)),
    barred    SET SIZE (1..4) OF Plmn OPTIONAL,
    preferred SEQUENCE OF Plmn OPTIONAL,
    bands     SET OF Band OPTIONAL,
    apns      SET OF Apn OPTIONAL,
    modes     SEQUENCE OF SET OF SET OF Rat OPTIONAL
  }
  `

fn profile(fields: Str) -> Text { "\{ imsi \"001010000000001\", {fields} }" }

test "sets are printed sorted, at any depth" {
  (written, style, sorted) = each(
    (
      `barred { "26201", "00102", "001010", "00102" }, preferred { "26201", "00102" }`,
      DefaultStyle.spell,
      `barred { "001010", "00102", "00102", "26201" }, preferred { "26201", "00102" }`,
    ),
    (
      `bands { high, 100000000000000000000, 20, -1, 8, 3, -12 }`,
      DefaultStyle.spell,
      `bands { -12, -1, 3, low, 20, high, 100000000000000000000 }`,
    ),
    (
      `apns { { name "mms" }, { qci 9, name "internet" }, { qci 5, name "sos" } }`,
      DefaultStyle.omit,
      `apns { { qci 5, name "sos" }, { name "internet" }, { name "mms" } }`,
    ),
    (
      `modes { { { lte }, { nr, gsm } } }`,
      DefaultStyle.spell,
      `modes { { { gsm, nr }, { lte } } }`,
    ),
  )

  expect normal_form("Profile {subscribers}", profile(written), style) == profile(sorted)
}

test "changes and errors count items in written order" {
  declared =
    "Profile {subscribers} alice Profile ::= {profile(`barred { "31041", "00102", "26201" }`)}"
  expect normal_form(declared, `alice WITH { barred[0] ABSENT, barred[3] "00101" }`)
    == profile(`barred { "00101", "00102", "26201" }`)
  expect problems_with(declared, profile(`barred { "31041", "26201", "001" }`))
    == ["54: v.barred[2]: Plmn allows SIZE (5..6), found 3 characters"]
  expect normal_form(`SET { s SET OF INTEGER DEFAULT { 3, 1, 2 } } x T ::= {}`, `x WITH { s[0] 0 }`)
    == `{ s { 0, 1, 2 } }`
}

test "a set equals its default in any order, but only with each item as often" {
  declared = `SET { s SET OF INTEGER DEFAULT { 2, 1, 2 } }`
  same = each(`{}`, `{ s { 1, 2, 2 } }`, `{ s { 2, 2, 1 } }`)
  expect normal_form(declared, same, :omit) == `{}`
  expect normal_form(declared, same, :spell) == `{ s { 1, 2, 2 } }`
  expect normal_form(declared, `{ s { 2, 1, 1 } }`, :omit) == `{ s { 1, 1, 2 } }`
}

test "a default's sets are sorted before an item that has it is compared" {
  declared = `SET OF SET { s SET OF INTEGER DEFAULT { 9, 1 } }`
  expect normal_form(declared, `{ { s { 5 } }, {} }`, :omit) == `{ {}, { s { 5 } } }`
}

test "diff sorts what it prints whole" {
  values = `
    base Profile ::= { imsi "001010000000001" }
    bob Profile ::= { imsi "001010000000002", bands { 20, 3, 7 } }
    `

  expect diff_of(subscribers, values)
    == [`{ imsi "001010000000001" }`, `base WITH { imsi "001010000000002", bands { 3, 7, 20 } }`]
}

test "diff compares a set's items in any order" {
  values = `base S ::= { 30, 10, 20 }  same S ::= { 20, 30, 10 }  near S ::= base WITH { [0] 31 }`
  expect diff_of("S ::= SET OF INTEGER", values)
    == [`{ 10, 20, 30 }`, `base WITH {}`, `{ 10, 20, 31 }`]
}

test "a set that differs is sorted under its own type, and not the base's" {
  values = `
    base SET OF BIT STRING ::= { '1'B, '01'B }
    named SET OF BIT STRING { a(0), b(1), c(2) } ::= { { c }, { b } }
    `

  expect diff_of("", values) == [`{ '01'B, '1'B }`, `{ { b }, { c } }`]
}

test "a set is printed whole, whatever the order of the DEFAULT that the base leaves it to" (
  style: DefaultStyle,
) {
  declared = `
    T ::= SET { loose SET OF INTEGER DEFAULT { 3, 1, 2 }, tidy SET OF INTEGER DEFAULT { 1, 2, 3 } }
    `

  base = "base T ::= " + each(`{}`, `{ loose { 1, 2, 3 } }`, `{ loose { 2, 3, 1 } }`)
  other = ` v T ::= { loose { 4, 2, 1 }, tidy { 4, 2, 1 } }`
  expect diff_of(declared, base + other, style)[1]
    == `base WITH { loose { 1, 2, 4 }, tidy { 1, 2, 4 } }`
  helpers.expect_diff_to_read_back(declared, base, other, style)
}

test "so is one whose DEFAULT names a value of another type" {
  declared = `T ::= SET { s SET OF BIT STRING { a(0), b(1), c(2) } DEFAULT usual }`
  values = `base T ::= {} v T ::= { s { { a }, { c } } } usual SET OF BIT STRING ::= `
  expect diff_of(declared, values + each(`{ '1'B, '01'B }`, `{ '1'B, '1'B }`), :omit)[1]
    == `base WITH { s { { a }, { c } } }`
}

test "sets are the same in any order, however deep they are" (seed: u32) {
  var rng = random.new(seed), base = "1", other = "1"
  for level in 0..6 {
    base = "\{ {base}, {"\{".repeat(level)}2{"}".repeat(level)} }"
    items: List<Text> = [other, "{"\{".repeat(level)}2{"}".repeat(level)}"]
    other = "\{ {(if rng.below(2) == 0 { items } else { items.reversed() }).join(", ")} }"
  }

  declared = "S ::= {"SET OF ".repeat(6)}INTEGER"
  expect diff_of(declared, "base S ::= {base} v S ::= {other}")[1] == `base WITH {}`
}

type Small = Int where 0 <= it <= 11

fn written_as(sets: [List<Small>]) -> Text {
  "\{{sets.map(set => "\{{set.map(n => "{n}").join(",")}}").join(",")}}"
}

test "the order of a set's items makes no difference to either normal form" (
  sets: List<List<Small>>,
  seed: u32,
  style: DefaultStyle,
) {
  var rng = random.new(seed), shuffled = sets
  for edit set in shuffled { rng.shuffle(edit set) }
  rng.shuffle(edit shuffled)

  declared = "SET \{ a S, b S DEFAULT {written_as(sets)} } S ::= SET OF SET OF INTEGER"
  expect normal_form(declared, "\{ a {written_as(shuffled)}, b {written_as(shuffled)} }", style)
    == normal_form(declared, "\{ a {written_as(sets)} }", style)
}

// Defines `usual`, and `twin` as an equal list that shares nothing with it. A set's is reversed.
fn equal_lists(kind: Str) -> Text {
  var items = large_list(`{ id # }`).trim_prefix("\{ ").trim_suffix(" }").split_text(", ").list()
  if kind == "SET" { items.reverse() }
  """
    File ::= SET \{ id INTEGER, size INTEGER DEFAULT 1 }
    Files ::= {kind} OF File
    usual Files ::= \{ {items.join(", ")} }
    twin Files ::= {large_list(`{ id #, size 1 }`)}
    """
}

// Each profile is printed as `expected`, with its number in place of the #. The command is diff if
// that has changes to the base.
fn expect_quickly(shared: Str, values: Str, style: DefaultStyle, expected: Str) {
  base: Text? = if expected.starts_with("base WITH") { "base" } else { none }
  quickly(() => {
    texts = printed(shared, values, style, base)
    expect texts.map(text => without_name(text)).join("\n") == many(expected)
  })
}

test "diff doesn't go through an unchanged list for each profile, wherever they get it from" {
  set_time_limit(120s)
  declared = equal_lists(each("SEQUENCE", "SET")) + `
    P ::= SET { n INTEGER, files Files DEFAULT usual }
    one P ::= { n -1, files usual }
    other P ::= { n -1, files twin }
    `

  base = each(`base P ::= { n -1 }`, `base P ::= { n -1, files twin }`)
  values =
    many(each(`v# P ::= { n # }`, `v# P ::= { n #, files usual }`, `v# P ::= one WITH { n # }`))
  mixed = values.replace("0 P ::= one", "0 P ::= other")
  expect_quickly("{declared} {base}", mixed, :spell, `base WITH { n # }`)
}

test "nor if it's inside what each profile writes for itself" {
  declared = equal_lists("SET") + `
    P ::= SET { n INTEGER, held SET OF CHOICE { files Files, none NULL } }
    base P ::= { n -1, held { none : NULL, files : twin } }
    `

  values = many(`v# P ::= { n #, held { none : NULL, files : usual } }`)
  expect_quickly(declared, values, :spell, `base WITH { n # }`)
}

test "nor if it differs from the base's in one item" {
  declared = equal_lists("SEQUENCE") + `
    P ::= SET { n INTEGER, files Files }
    base P ::= { n -1, files twin WITH { [9999].size 2 } }
    `

  values = many(`v# P ::= { n #, files usual }`)
  expect_quickly(declared, values, :spell, `base WITH { n #, files[9999].size 1 }`)
}

test "nor if the base has to cross to the profiles' type" {
  declared = "Narrow ::= SET OF INTEGER (0..999999)  base SET OF INTEGER ::= {large_list("#")}"
  expect_quickly(declared, many("v# Narrow ::= base"), :spell, `base WITH {}`)
}

test "nor for each profile that a DEFAULT names" {
  declared = """
    P ::= SET \{ n INTEGER, s SET OF INTEGER OPTIONAL }
    All ::= SET \{ all SEQUENCE OF P DEFAULT \{ {many("v#,")} v0 } }
    base P ::= \{ n -1, s \{ {many("#,")} 10000 } }
    """

  expect_quickly(declared, many(`v# P ::= { n # }`), :spell, `base WITH { n #, s ABSENT }`)
}

test "omitting doesn't go through a list that equals its default for each profile" {
  set_time_limit(120s)
  lists = equal_lists(each("SEQUENCE", "SET"))
  (declared, written, expected) = each(
    (`P ::= SET { n INTEGER, files Files DEFAULT usual }`, `{ n #, files usual }`, `{ n # }`),
    (`P ::= SET { n INTEGER, files Files DEFAULT twin }`, `{ n #, files usual }`, `{ n # }`),
    (
      `P ::= SET { n INTEGER, sim SET { files Files } DEFAULT { files twin } }`,
      `{ n #, sim { files usual } }`,
      `{ n # }`,
    ),
    (
      `P ::= SEQUENCE OF CHOICE { sim SET { n INTEGER, files Files DEFAULT twin } }`,
      `{ sim : { n #, files usual } }`,
      `{ sim : { n # } }`,
    ),
    (
      `P ::= SET { sim SET { n INTEGER, files Files DEFAULT twin } OPTIONAL }  base P ::= {}`,
      `{ sim { n #, files usual } }`,
      `base WITH { sim { n # } }`,
    ),
    (`P ::= SET { n INTEGER, files Files DEFAULT twin }`, `{ n #, files {} }`, `{ n #, files {} }`),
  )

  expect_quickly("{lists} {declared}", many("v# P ::= {written}"), :omit, expected)
}
