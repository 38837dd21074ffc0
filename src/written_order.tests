import random
import ./helpers {
  diff_of, expect_any_split_to_read_back, expect_diff_to_read_back, output, printed, round_trip,
}

test "a value keeps its written order just if a DEFAULT changes it by position" {
  values = `x S ::= { 3, 1, 2 } y S ::= x v T ::= {} w T ::= { s { 3, 2 } }`
  removes = `S ::= SET OF INTEGER T ::= SET { s S DEFAULT cut } cut S ::= x WITH { [0] ABSENT }`
  expect output(removes, values, :omit)
    == `x S ::= { 3, 1, 2 } y S ::= { 1, 2, 3 } v T ::= {} w T ::= { s { 2, 3 } }`
  expect output(removes, values, :omit, "x")
    == `x S ::= { 3, 1, 2 } y S ::= x WITH {} v T ::= {} w T ::= { s { 2, 3 } }`
  expect output(removes, values, :omit, "y") == output(removes, values, :omit)
  expect output(removes, values, :omit, "v").ends_with(`w T ::= v WITH { s { 2, 3 } }`)

  adds = removes.replace("[0] ABSENT", "[3] 0")
  expect output(adds, values, :omit).starts_with(`x S ::= { 1, 2, 3 }`)

  // Left out, x's set would come back in another order.
  inner =
    `U ::= SET { s SET OF INTEGER DEFAULT { 2, 1 } } T ::= SET { u U DEFAULT x WITH { s[0] 7 } }`
  expect output(inner, `x U ::= { s { 1, 2 } } y U ::= x v T ::= {}`, :omit)
    == `x U ::= { s { 1, 2 } } y U ::= {} v T ::= {}`

  // If z were sorted, normalizing again would leave x's set out.
  named = inner.replace(`{ 2, 1 }`, "z")
  expect output(named, `x U ::= { s { 1, 2 } } z SET OF INTEGER ::= { 2, 1 }`, :omit)
    == `x U ::= { s { 1, 2 } } z SET OF INTEGER ::= { 2, 1 }`
}

test "a base that keeps its written order for a DEFAULT still gets changes" {
  declared = `
    Profile ::= SEQUENCE { barred SET OF INTEGER }
    Account ::= SEQUENCE { profile Profile DEFAULT guest }
    `

  base = `alice Profile ::= { barred { 3, 1, 2 } }`
  guest = `guest Profile ::= alice WITH { barred[0] ABSENT } `
  bob = `bob Profile ::= { barred { 1, 2, 4 } }`
  changed = `bob Profile ::= alice WITH { barred { 1, 2, 4 } }`
  expect output(declared + guest + base, bob, :spell, "alice") == changed
  expect output(declared + base, guest + bob, :spell, "alice")
    == `guest Profile ::= alice WITH { barred { 1, 2 } } ` + changed
}

test "a value that a DEFAULT changes by position doesn't take another order from the base" {
  declared = `
    Band ::= INTEGER { low(8), high(40) }
    S ::= SET OF SET OF Band
    T ::= SET { s S DEFAULT x WITH { [0] ABSENT } }
    `

  values = `base SET OF SET OF INTEGER ::= { { 8 }, { 9 } }  x S ::= { { 9 }, { 8 } }  v T ::= {}`
  expect diff_of(declared, values, :omit)[1] == `{ { 9 }, { low } }`
}

test "a printed value keeps its written order if the base changes it by position" {
  shared = `
    Plmn ::= NumericString (SIZE (5..6))
    Profile ::= SEQUENCE { imsi NumericString, barred SET OF Plmn OPTIONAL }
    base Profile ::= { imsi "001", barred usual WITH { [0] ABSENT } }
    `

  values = `
    usual SET OF Plmn ::= { "26202", "20801" }
    v Profile ::= { imsi "002", barred { "20801" } }
    `

  expect output(shared, values, :spell, "base")
    == `usual SET OF Plmn ::= { "26202", "20801" } v Profile ::= base WITH { imsi "002" }`
}

const plain_sets = `S ::= SET OF INTEGER  U ::= SET { s S }  T ::= SET { u U }`

test "a base keeps its written order if it's the default of a set that's changed by position" {
  declared = `
    U ::= SET { s SET OF INTEGER DEFAULT base }
    T ::= SET { u U DEFAULT x WITH { s[0] ABSENT } }
    `

  base = `base SET OF INTEGER ::= { 2, 1 }`
  expect_diff_to_read_back(declared, base, `x U ::= { s { 2, 1 } }  v T ::= {}`, :omit, plain_sets)
}

fn pick(edit rng: random.Rng, choices: List<Text>) -> Text { choices[rng.below(choices.size)] }

// One of `others`, or three items in any order.
fn set_or(edit rng: random.Rng, take others: List<Text>) -> Text {
  others.push("\{ {rng.below(3)}, {rng.below(3)}, {rng.below(3)} }")
  pick(edit rng, others)
}

test "what's printed reads back, however DEFAULTs are made from it" (
  seed: u32,
  style: DefaultStyle,
) {
  var rng = random.new(seed)
  sets: List<Text> = ["x", "y", `x WITH { [0] 1 }`, `y WITH { [3] 0 }`]
  records: List<Text> = [`{}`, "u", `u WITH { s[1] 2 }`, `u WITH { s[2] ABSENT }`]
  types = """
    S ::= SET OF INTEGER
    U ::= SET \{ s S DEFAULT {set_or(edit rng, sets)} }
    T ::= SET \{ s S DEFAULT {set_or(edit rng, sets)}, u U DEFAULT {pick(edit rng, records)} }
    """

  var values = """
    x S ::= {set_or(edit rng, [])}
    y S ::= {set_or(edit rng, ["x"])}
    u U ::= \{ s {set_or(edit rng, sets)} }
    """

  for name in ["base", "other"] {
    values.add("\n{name} T ::= \{ s {set_or(edit rng, sets)}, u {pick(edit rng, records)} }")
  }

  texts = round_trip(types, values, style)
  expect printed(types, texts.join(""), style) == texts
  _ = diff_of(types, values, style)
}

// The same two items in either order, or a set that's made from one of `names`.
fn any_set(edit rng: random.Rng, names: [Text]) -> Text {
  name = rng.choice(names) else `{ 2, 1 }`
  forms: List<Text> = [`{ 1, 2 }`, `{ 2, 1 }`, name, name, "{name} WITH \{ [0] 2 }"]
  forms[rng.below(if names.is_empty() { 4 } else { 5 })]
}

fn any_holder(edit rng: random.Rng, sets: [Text], names: [Text]) -> Text {
  name = rng.choice(names) else return "\{ s {any_set(edit rng, sets)} }"
  forms: List<Text> = [`{}`, name, "{name} WITH \{ s[0] 1 }", "{name} WITH \{ s[1] 1 }"]
  forms[rng.below(forms.size)]
}

test "what diff prints reads back, whichever sets are changed by position" (
  seed: u32,
  style: DefaultStyle,
) {
  var rng = random.new(seed), names: List<Text> = ["x", "y", "u", "w", "a", "b"]
  names[rng.below(names.size)] = "base"
  sets = names[..2]
  holders = names[2..4]

  var definitions = List<Text>()
  for at, name in sets {
    definitions.push("{name} S ::= {any_set(edit rng, sets[..at])}")
  }

  for at, name in holders {
    definitions.push("{name} U ::= {any_holder(edit rng, sets, holders[..at])}")
  }

  definitions.push("{names[4]} T ::= \{}")
  definitions.push("{names[5]} T ::= \{ u {any_holder(edit rng, sets, holders)} }")
  declared = """
    S ::= SET OF INTEGER
    U ::= SET \{ s S DEFAULT {any_set(edit rng, sets)} }
    T ::= SET \{ u U DEFAULT {any_holder(edit rng, sets, holders)} }
    """

  expect_any_split_to_read_back(edit rng, declared, plain_sets, definitions, style)
}
