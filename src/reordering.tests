import random
import ./helpers { diff_of, printed, round_trip }

fn pick(edit rng: random.Rng, choices: List<Text>) -> Text { choices[rng.below(choices.size)] }

// One of `others`, or three items in any order.
fn set_or(edit rng: random.Rng, take others: List<Text>) -> Text {
  others.push("\{ {rng.below(3)}, {rng.below(3)}, {rng.below(3)} }")
  pick(edit rng, others)
}

test "what's printed reads back, however DEFAULTs are made from it" (
  seed: u32,
  style: DefaultStyle,
) {
  var rng = random.new(seed)
  sets: List<Text> = ["x", "y", `x WITH { [0] 1 }`, `y WITH { [3] 0 }`]
  records: List<Text> = [`{}`, "u", `u WITH { s[1] 2 }`, `u WITH { s[2] ABSENT }`]
  types = """
    S ::= SET OF INTEGER
    U ::= SET \{ s S DEFAULT {set_or(edit rng, sets)} }
    T ::= SET \{ s S DEFAULT {set_or(edit rng, sets)}, u U DEFAULT {pick(edit rng, records)} }
    """

  var values = """
    x S ::= {set_or(edit rng, [])}
    y S ::= {set_or(edit rng, ["x"])}
    u U ::= \{ s {set_or(edit rng, sets)} }
    """

  for name in ["base", "other"] {
    values.add("\n{name} T ::= \{ s {set_or(edit rng, sets)}, u {pick(edit rng, records)} }")
  }

  texts = round_trip(types, values, style)
  expect printed(types, texts.join(""), style) == texts
  _ = diff_of(types, values, style)
}
