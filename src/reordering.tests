import random
import ./helpers { diff_of, file_of, problems_in }

fn pick(edit rng: random.Rng, choices: List<Text>) -> Text { choices[rng.below(choices.size)] }

// One of `others`, or three items in any order.
fn set_or(edit rng: random.Rng, take others: List<Text>) -> Text {
  others.push("\{ {rng.below(3)}, {rng.below(3)}, {rng.below(3)} }")
  pick(edit rng, others)
}

fn all_normalized(types: Str, values: Str, style: DefaultStyle) -> Text {
  expect problems_in("{types}\n{values}") == []
  checked = check([file_of(types), file_of(values)])
  ids = checked.values_from(1)
  printout = checked.printout(ids, none)
  var writer = printout.writer()
  ids.map(id => writer.text(id, style)).join("")
}

test "what's printed reads back, however DEFAULTs are made from it" (
  seed: u32,
  style: DefaultStyle,
) {
  var rng = random.new(seed)
  sets: List<Text> = ["x", "y", `x WITH { [0] 1 }`, `y WITH { [3] 0 }`]
  records: List<Text> = [`{}`, "u", `u WITH { s[1] 2 }`, `u WITH { s[2] ABSENT }`]
  types = """
    S ::= SET OF INTEGER
    U ::= SET \{ s S DEFAULT {set_or(edit rng, sets)} }
    T ::= SET \{ s S DEFAULT {set_or(edit rng, sets)}, u U DEFAULT {pick(edit rng, records)} }
    """

  var values = """
    x S ::= {set_or(edit rng, [])}
    y S ::= {set_or(edit rng, ["x"])}
    u U ::= \{ s {set_or(edit rng, sets)} }
    """

  for name in ["base", "other"] {
    values.add("\n{name} T ::= \{ s {set_or(edit rng, sets)}, u {pick(edit rng, records)} }")
  }

  printed = all_normalized(types, values, style)
  expect all_normalized(types, printed, style) == printed
  expect all_normalized(types, printed, :spell) == all_normalized(types, values, :spell)
  _ = diff_of(types, values, style)
}
