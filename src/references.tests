import tasks
import ./helpers { large_list, many, normal_form, problems_in, problems_with, quickly }

expect normal_form(`INTEGER { top(9) } x INTEGER ::= 9`, "x") == "top"
expect normal_form(`IA5String x NumericString ::= "001"`, "x") == `"001"`
expect normal_form(`U U ::= SET { a NULL } x U ::= { a NULL }`, "x") == `{ a NULL }`
expect normal_form(`SET OF NULL x SET OF NULL ::= { y } y NULL ::= NULL`, "x") == `{ NULL }`
expect normal_form(`BIT STRING { a(0) } x BIT STRING ::= '100'B`, "x") == `{ a }`
expect normal_form(`BIT STRING { a(0) } x BIT STRING { a(0) } ::= { a }`, "x") == `{ a }`

test "a type's own names hide values, and a bit's or a field's name is never a reference" {
  expect normal_form(`ENUMERATED { on, off } on T ::= off`, "on") == "on"
  expect normal_form(`INTEGER { n(1) } n INTEGER ::= 2`, "n") == "n"
  expect normal_form(`SEQUENCE { n INTEGER } n INTEGER ::= 2`, `{ n n }`) == `{ n 2 }`
  expect problems_with(`BIT STRING { a(0) } x T ::= { a }`, `{ x }`) == ["3: v: T has no bit 'x'"]
}

test "a reference is never read again under another type" {
  misfit: List<Text> = ["1: v: a value of U doesn't fit T"]
  expect problems_with(`BIT STRING { a(0) } U ::= SET OF ENUMERATED { a } x U ::= { a }`, "x")
    == misfit
  expect problems_with(`BIT STRING { a(0) } U ::= BIT STRING { a(1) } x U ::= { a }`, "x") == misfit
  expect problems_with(`BIT STRING U ::= BIT STRING { a(1) } x U ::= { a }`, "x") == misfit
  expect problems_with(`BIT STRING U ::= OCTET STRING x U ::= '01'H`, "x") == misfit
  expect problems_with(`INTEGER U ::= NumericString x U ::= "01"`, "x") == misfit
  expect problems_with(`ENUMERATED { a } U ::= ENUMERATED { a } x U ::= a`, "x") == misfit
  expect problems_with(`SET { a NULL } U ::= SET { a NULL } x U ::= { a NULL }`, "x") == misfit
  expect problems_with(`SEQUENCE OF NULL U ::= SET OF NULL x U ::= {}`, "x") == misfit
}

expect problems_with(`NumericString x IA5String ::= "a"`, "x")
  == [`1: v: "a" isn't allowed in NumericString`]

expect problems_with(`SET OF SET {} x SET OF SET {} ::= { {} }`, "x")
  == ["1: v: a value of SET doesn't fit a different SET"]

test "a reference that crosses to another list still gets its defaults" {
  declared = `SET OF U U ::= SET { n INTEGER DEFAULT 1 } x SET OF U ::= { {}, { n 1 } }`
  expect normal_form(declared, "x", :spell) == `{ { n 1 }, { n 1 } }`
  expect normal_form(declared, "x", :omit) == `{ {}, {} }`
}

expect problems_with(`BIT STRING { a(0) } U ::= BIT STRING { a(0), b(1) } x U ::= { a }`, "x")
  == ["1: v: a value of U doesn't fit T"]

// Fails the test if checking this text takes more than 4 MB.
fn problems_in_little_memory(text: Str) -> List<Text> {
  tasks.isolated(limits: tasks.Limits { memory: 4 << 20 }, () => problems_in(text))
}

test "profiles that name one applet don't each get a copy of it" {
  var text =
    "P ::= SEQUENCE \{ applet OCTET STRING } code OCTET STRING ::= '{"AB".repeat(50_000)}'H"
  for n in 0..500 { text.add("\np{n} P ::= \{ applet code }") }
  expect problems_in_little_memory(text) == []
}

test "a large value of any kind is stored once, however often it's named" {
  (declared, written) = each(
    ("OCTET STRING", "'{"AB".repeat(20_000)}'H"),
    ("IA5String", "\"{"0".repeat(20_000)}\""),
    ("INTEGER", "7".repeat(50_000)),
    ("BIT STRING", "'{"10".repeat(2_500)}'B"),
    (`BIT STRING { a(0) }`, "'{"10".repeat(2_500)}'B"),
    ("OBJECT IDENTIFIER", "\{ {"1 ".repeat(1_000)}}"),
    ("SEQUENCE OF NULL", "\{ {"NULL, ".repeat(1_000)}NULL }"),
    ("SET OF SET OF Record", "\{ \{ {`{}, `.repeat(1_000)}\{} } }"),
  )

  // Each # is a number, which makes the names differ.
  use = each(
    `v# T ::= large`,
    `v# SEQUENCE { field T } ::= { field large }`,
    `v# CHOICE { way T } ::= way : large`,
    `v# SET OF T ::= list# list# SET OF U ::= { large }`,
  )

  var text = "T ::= {declared} U ::= {declared} Record ::= SET \{} large U ::= {written}"
  for n in 0..300 { text.add("\n" + use.replace("#", "{n}")) }
  expect problems_in_little_memory(text) == []
}

test "variants share the large parts that they leave unchanged" {
  (declared, written) = each(
    ("OCTET STRING", "'{"AB".repeat(20_000)}'H"),
    ("SEQUENCE OF NULL", "\{ {"NULL, ".repeat(1_000)}NULL }"),
    ("SET OF SET \{ n INTEGER DEFAULT 1 }", "\{ {`{}, `.repeat(1_000)}\{} }"),
  )

  use = each(
    `v# P ::= base WITH { id # }`,
    `v# P ::= base WITH { sim.pin # }`,
    `v# P ::= base WITH { spare.pin # }`,
    `v# SET OF T ::= list WITH { [0] ABSENT }`,
    `v# SET OF P ::= bases WITH { [0].id #, [1] base }`,
  )

  var text = "T ::= {declared} large T ::= {written}\n" + `
    Sim ::= SET { pin INTEGER, applet T }
    P ::= SET { id INTEGER, sim Sim, spare Sim DEFAULT { pin 0, applet large } }
    base P ::= { id 0, sim { pin 0, applet large } }
    bases SET OF P ::= { base }
    list SET OF T ::= { large, large }
    `

  for n in 0..300 { text.add("\n" + use.replace("#", "{n}")) }
  expect problems_in_little_memory(text) == []
}

const networks = `
  Plmn ::= NumericString (SIZE (5..6)) (FROM ("0".."9"))
  Flags ::= BIT STRING { a(0) }
  `

test "a large list isn't gone through for each reference, whatever type it crosses to" {
  set_time_limit(120s)
  (given, wanted, item) = each(
    ("SEQUENCE OF Plmn", "SEQUENCE OF Plmn", `"#"`),
    ("SET OF IA5String", "SET SIZE (1..MAX) OF Plmn", `"#"`),
    ("SET OF BIT STRING", "SET OF Flags", "'#0'H"),
    ("SET OF SET OF INTEGER", "SET OF SET OF INTEGER (0..999999)", `{ # }`),
  )

  use = each(
    `v# P ::= { field large }`,
    `v# Wanted ::= large`,
    `v# P ::= { field own# }  own# Given ::= large`,
    `v# P ::= { lists own# }  own# SET OF Given ::= { large }`,
  )

  text = """
    {networks} Given ::= {given}  Wanted ::= {wanted}  large {given} ::= {large_list(item)}
    P ::= SET \{ field {wanted} OPTIONAL, lists SET OF {wanted} OPTIONAL }
    {many(use)}
    """

  quickly(() => { expect problems_in(text) == [] })
}

test "a large list isn't gone through for each value that has the same type written out" {
  (declared, item) = each(("SEQUENCE OF Plmn", `"#"`), ("SET OF INTEGER (0..999999)", "#"))
  text = "{networks} large {declared} ::= {large_list(item)} {many("v# {declared} ::= large")}"
  quickly(() => { expect problems_in(text) == [] })
}

test "a large list isn't gone through for each place that it doesn't fit" {
  items = large_list(`"#"`).replace("}", `, "1" }`)
  uses = many(`v# P ::= { field large }`)
  text = "{uses} {networks} P ::= SET \{ field SET OF Plmn } large SET OF IA5String ::= {items}"
  quickly(() => { expect problems_in(text).size == 10_000 })
}

type Small = Int where 0 <= it <= 3

// Each field is for lists of at most `size` numbers up to `top`. A use is a field and a list.
test "a list has to fit each place where it's used, wherever else it has been" (
  bounds: [(Small, Small); 4],
  lists: [List<Small>; 4],
  uses: List<(Small, Small)>,
) {
  var text = "", expected = List<Text>()
  for n, (field, list) in uses {
    text.add("v{n} P ::= \{ f{field}\nl{list} }\n")
    (size, top) = bounds[field]
    if lists[list].size > size or lists[list].any(number => number > top) {
      expected.push("{2 * n + 2}:1: v{n}.f{field}")
    }
  }

  var fields = List<Text>()
  for n, (size, top) in bounds {
    fields.push("f{n} SET SIZE (0..{size}) OF INTEGER (0..{top}) OPTIONAL")
    numbers = lists[n].map(number => "{number}").join(", ")
    text.add("l{n} SET OF INTEGER (0..{lists[n].max() else 0}) ::= \{ {numbers} }\n")
  }

  found = problems_in("{text} P ::= SET \{ {fields.join(", ")} }")
  expect found.size == expected.size
  for at, start in expected { expect found[at].starts_with("{start}: ") }
}
