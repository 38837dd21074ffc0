import random
import ./helpers { diff_of, large_list, many, printed, quickly, without_name }
import ./printout { DefaultStyle }

test "sets are the same in any order, however deep they are" (seed: u32) {
  var rng = random.new(seed), base = "1", other = "1"
  for level in 0..6 {
    base = "\{ {base}, {"\{".repeat(level)}2{"}".repeat(level)} }"
    items: List<Text> = [other, "{"\{".repeat(level)}2{"}".repeat(level)}"]
    other = "\{ {(if rng.below(2) == 0 { items } else { items.reversed() }).join(", ")} }"
  }

  declared = "S ::= {"SET OF ".repeat(6)}INTEGER"
  expect diff_of(declared, "base S ::= {base} v S ::= {other}")[1] == `base WITH {}`
}

// Defines `usual`, and `twin` as an equal list that shares nothing with it. A set's is reversed.
fn equal_lists(kind: Str) -> Text {
  var items = large_list(`{ id # }`).trim_prefix("\{ ").trim_suffix(" }").split_text(", ").list()
  if kind == "SET" { items.reverse() }
  """
    File ::= SET \{ id INTEGER, size INTEGER DEFAULT 1 }
    Files ::= {kind} OF File
    usual Files ::= \{ {items.join(", ")} }
    twin Files ::= {large_list(`{ id #, size 1 }`)}
    """
}

// Each profile is printed as `expected`, with its number in place of the #. The command is diff if
// that has changes to the base.
fn expect_quickly(shared: Str, values: Str, style: DefaultStyle, expected: Str) {
  base: Text? = if expected.starts_with("base WITH") { "base" } else { none }
  quickly(() => {
    texts = printed(shared, values, style, base)
    expect texts.map(text => without_name(text)).join("\n") == many(expected)
  })
}

test "diff doesn't go through an unchanged list for each profile, wherever they get it from" {
  set_time_limit(120s)
  declared = equal_lists(each("SEQUENCE", "SET")) + `
    P ::= SET { n INTEGER, files Files DEFAULT usual }
    one P ::= { n -1, files usual }
    other P ::= { n -1, files twin }
    `

  base = each(`base P ::= { n -1 }`, `base P ::= { n -1, files twin }`)
  values =
    many(each(`v# P ::= { n # }`, `v# P ::= { n #, files usual }`, `v# P ::= one WITH { n # }`))
  mixed = values.replace("0 P ::= one", "0 P ::= other")
  expect_quickly("{declared} {base}", mixed, :spell, `base WITH { n # }`)
}

test "diff compares a shared list once, even inside what each profile writes for itself" {
  declared = equal_lists("SET") + `
    P ::= SET { n INTEGER, held SET OF CHOICE { files Files, none NULL } }
    base P ::= { n -1, held { none : NULL, files : twin } }
    `

  values = many(`v# P ::= { n #, held { none : NULL, files : usual } }`)
  expect_quickly(declared, values, :spell, `base WITH { n # }`)
}

test "diff compares a shared list once, even if it differs from the base's in one item" {
  declared = equal_lists("SEQUENCE") + `
    P ::= SET { n INTEGER, files Files }
    base P ::= { n -1, files twin WITH { [9999].size 2 } }
    `

  values = many(`v# P ::= { n #, files usual }`)
  expect_quickly(declared, values, :spell, `base WITH { n #, files[9999].size 1 }`)
}

test "diff goes through the base's list once, even if it has to cross to the profiles' type" {
  declared = "Narrow ::= SET OF INTEGER (0..999999)  base SET OF INTEGER ::= {large_list("#")}"
  expect_quickly(declared, many("v# Narrow ::= base"), :spell, `base WITH {}`)
}

test "diff doesn't go through the base's list for each profile that a DEFAULT names" {
  declared = """
    P ::= SET \{ n INTEGER, s SET OF INTEGER OPTIONAL }
    All ::= SET \{ all SEQUENCE OF P DEFAULT \{ {many("v#,")} v0 } }
    base P ::= \{ n -1, s \{ {many("#,")} 10000 } }
    """

  expect_quickly(declared, many(`v# P ::= { n # }`), :spell, `base WITH { n #, s ABSENT }`)
}

test "omitting doesn't go through a list that equals its default for each profile" {
  set_time_limit(120s)
  lists = equal_lists(each("SEQUENCE", "SET"))
  (declared, written, expected) = each(
    (`P ::= SET { n INTEGER, files Files DEFAULT usual }`, `{ n #, files usual }`, `{ n # }`),
    (`P ::= SET { n INTEGER, files Files DEFAULT twin }`, `{ n #, files usual }`, `{ n # }`),
    (
      `P ::= SET { n INTEGER, sim SET { files Files } DEFAULT { files twin } }`,
      `{ n #, sim { files usual } }`,
      `{ n # }`,
    ),
    (
      `P ::= SEQUENCE OF CHOICE { sim SET { n INTEGER, files Files DEFAULT twin } }`,
      `{ sim : { n #, files usual } }`,
      `{ sim : { n # } }`,
    ),
    (
      `P ::= SET { sim SET { n INTEGER, files Files DEFAULT twin } OPTIONAL }  base P ::= {}`,
      `{ sim { n #, files usual } }`,
      `base WITH { sim { n # } }`,
    ),
    (`P ::= SET { n INTEGER, files Files DEFAULT twin }`, `{ n #, files {} }`, `{ n #, files {} }`),
  )

  expect_quickly("{lists} {declared}", many("v# P ::= {written}"), :omit, expected)
}
