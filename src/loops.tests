import random
import ./helpers { expect_any_split_to_read_back, output }

test "a value is spelled out in full just if its text would otherwise depend on itself" {
  tree = `T ::= SET { n INTEGER DEFAULT 0, kids SET OF T DEFAULT { twig } } twig T ::= leaf`
  values = `base T ::= {} leaf T ::= { kids {} } other T ::= { kids { leaf } , n 1 }`
  expect output(tree, values, :omit) == `base T ::= {} leaf T ::= { kids {} } other T ::= { n 1 }`
  expect output(tree, values, :omit, "leaf")
    == `base T ::= leaf WITH { kids { { kids {} } } } leaf T ::= { kids {} } `
      + `other T ::= leaf WITH { n 1, kids { { kids {} } } }`
  expect output(tree, values, :omit, "base")
    == `base T ::= { n 0, kids { { n 0, kids {} } } } leaf T ::= { n 0, kids {} } `
      + `other T ::= base WITH { n 1 }`

  cut = `Q ::= SET { t T OPTIONAL } T ::= SET { q Q DEFAULT x WITH { t ABSENT } }`
  expect output(cut, `x Q ::= { t { q {} } } y Q ::= x`, :omit)
    == `x Q ::= { t { q {} } } y Q ::= { t {} }`
}

test "an ordinary value that a DEFAULT names has its defaults omitted" {
  declared = `A ::= SET { n INTEGER DEFAULT 9, m INTEGER } P ::= SET { a A DEFAULT usual }`
  values = `usual A ::= { n 9, m 1 } other A ::= { n 9, m 2 } p P ::= { a usual }`
  expect output(declared, values, :omit, each<Text?>(none, "p"))
    == `usual A ::= { m 1 } other A ::= { m 2 } p P ::= {}`
  expect output(declared, values, :omit, "other")
    == `usual A ::= other WITH { m 1 } other A ::= { m 2 } p P ::= {}`

  // Nor does it matter that a loop leads to it.
  cut = declared
    + ` Q ::= SET { t T OPTIONAL, p P } T ::= SET { q Q DEFAULT x WITH { t ABSENT }, p P DEFAULT {} }`
  expect output(cut, `usual A ::= { m 1 } x Q ::= { t { q { p {} } }, p {} }`, :omit)
    .starts_with(`usual A ::= { m 1 } x Q ::= { t { q { p { a { n 9, m 1 } } }`)
}

test "a value that the base takes from a DEFAULT is printed in full" {
  style = each(DefaultStyle.all)
  declared = `T ::= SEQUENCE { kids SEQUENCE OF T DEFAULT { leaf } }`
  base = "base T ::= " + each(`{}`, `{ kids { { kids {} } } }`)
  expect output("{declared} {base}", `leaf T ::= { kids {} }`, style, "base")
    == `leaf T ::= { kids {} }`
}

test "a value that the base is written as changes to is printed in full" {
  style = each(DefaultStyle.all)
  shared = `
    Profile ::= SEQUENCE { imsi NumericString, barred SET OF NumericString OPTIONAL }
    base Profile ::= template WITH { imsi "002" }
    `

  values = `template Profile ::= { imsi "001" }  v Profile ::= template`
  expect output(shared, values, style, "base")
    == `template Profile ::= { imsi "001" } v Profile ::= base WITH { imsi "001" }`
}

// A tree that's written out or is made from one of `names`.
fn any_tree(edit rng: random.Rng, names: [Text]) -> Text {
  name = rng.choice(names) else return `{ n 1, kids {} }`
  forms: List<Text> = [
    `{ kids {} }`,
    `{ n 1 }`,
    `{ kids { { n 1, kids {} } } }`,
    `{ kids { @ } }`,
    "@",
    `@ WITH { n 2 }`,
    `@ WITH { kids {} }`,
    `@ WITH { kids ABSENT }`,
  ]

  forms[rng.below(forms.size)].replace("@", name)
}

test "what diff prints reads back, whatever the base and the DEFAULTs are made from" (
  seed: u32,
  style: DefaultStyle,
) {
  var rng = random.new(seed), names: List<Text> = ["base", "a", "b", "c"]
  rng.shuffle(edit names)

  // Each value only names those before it.
  var definitions = List<Text>()
  for at, name in names {
    definitions.push("{name} T ::= {any_tree(edit rng, names[..at])}")
  }

  list = if rng.below(2) == 0 { "SEQUENCE" } else { "SET" }
  kid = any_tree(edit rng, names[..rng.below(3)])
  declared = "T ::= SET \{ n INTEGER DEFAULT 0, kids {list} OF T DEFAULT \{ {kid} } }"
  plain = "T ::= SET \{ n INTEGER, kids {list} OF T }"
  expect_any_split_to_read_back(edit rng, declared, plain, definitions, style)
}
