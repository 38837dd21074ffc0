// Compares the whole pipeline with a model, on random types and values. The model never parses: it
// makes up a value together with one way to write it and the two normal forms that it should have.
// Each simple type has few values, so that a field often equals its default.
import random
import ./helpers { normal_form, problems_with }

type Kind =
  | number
  | digits
  | flags
  | plain_bits
  | record(List<Slot>, is_set: Bool)
  | list(Box<ModelType>)
  | choice(Box<ModelType>)

type ModelType { name: Text, kind: Kind }
type Slot { name: Text, held: ModelType, is_optional: Bool, default: Sample? }
type Sample { written: Text, spelled: Text, omitted: Text }

// `definitions` collects the types and the named values that have been made up.
type Maker { rng: random.Rng, definitions: Text = "", count: Int = 0 }

fn Maker.one_in(edit self, n: Int) -> Bool { @rng.below(n) == 0 }

fn Maker.pick(edit self, choices: List<Text>) -> Text { choices[@rng.below(choices.size)] }

fn Maker.define(edit self, prefix: Str, rest: Str) -> Text {
  @count += 1
  @definitions.add("\n{prefix}{@count} {rest}")
  "{prefix}{@count}"
}

fn braces(items: [Text]) -> Text {
  if items.is_empty() { "\{}" } else { "\{ {items.join(", ")} }" }
}

fn Maker.make_type(edit self, depth: Int) -> ModelType {
  (kind, text): (Kind, Text) = match @rng.below(if depth == 0 { 4 } else { 10 }) {
    0 => (:number, `INTEGER { a(1) } (0..1)`)
    1 => (:digits, "NumericString (SIZE (1..2))")
    2 => (:flags, `BIT STRING { a(0), b(2) }`)
    3 => (:plain_bits, "BIT STRING")
    4 => {
      held = @make_type(depth - 1)
      (:list(Box.of(held)), "SEQUENCE OF {held.name}")
    }
    5 => {
      held = @make_type(depth - 1)
      (:choice(Box.of(held)), "CHOICE \{ a {held.name}, b {held.name} }")
    }
    else => @make_record_type(depth)
  }

  ModelType { name: @define("T", "::= {text}"), kind }
}

fn Maker.make_record_type(edit self, depth: Int) -> (Kind, Text) {
  var slots = List<Slot>(), fields = List<Text>()
  for name in ["a", "b", "c"].first_items(@rng.below(4)) {
    held = @make_type(depth - 1)
    is_optional = @one_in(4)
    default: Sample? = if is_optional or @one_in(4) { none } else { @make_value(held) }
    suffix = default.map(sample => "DEFAULT {sample.written}")
      else if is_optional { "OPTIONAL" } else { "" }
    fields.push("{name} {held.name} {suffix}")
    slots.push(Slot { name, held, is_optional, default })
  }

  is_set = @one_in(2)
  (:record(slots, is_set), "{if is_set { "SET" } else { "SEQUENCE" }} {braces(fields)}")
}

fn Maker.simple(edit self, normal: Str, others: List<Text>) -> Sample {
  Sample { written: @pick(others + [normal]), spelled: normal, omitted: normal }
}

fn Maker.make_value(edit self, model: ModelType) -> Sample {
  sample = match model.kind {
    :number => if @one_in(2) { @simple("a", ["1"]) } else { @simple("0", []) }
    :digits => if @one_in(2) { @simple(`"01"`, []) } else { @simple(`"1"`, []) }
    :plain_bits => if @one_in(2) { @simple("'1'B", []) } else { @simple("'1000'B", ["'8'H"]) }
    :flags => match @rng.below(3) {
      0 => @simple(`{}`, ["'00'B"])
      1 => @simple(`{ a, b }`, [`{b,a}`, "'101'B", "'a0'H"])
      else => @simple("'11'B", ["'C'H"])
    }
    :choice(held) => {
      name = @pick(["a", "b"])
      inner = @make_value(held)
      Sample {
        written: "{name}:{inner.written}",
        spelled: "{name} : {inner.spelled}",
        omitted: "{name} : {inner.omitted}",
      }
    }
    :list(held) => {
      items = List.filled_by(@rng.below(3), _ => @make_value(held))
      Sample {
        written: braces(items.map(item => item.written)),
        spelled: braces(items.map(item => item.spelled)),
        omitted: braces(items.map(item => item.omitted)),
      }
    }
    :record(slots, is_set) => @make_record(slots, is_set)
  }

  if not @one_in(4) { return sample }
  Sample { ..sample, written: @define("v", "{model.name} ::= {sample.written}") }
}

fn Maker.make_record(edit self, slots: [Slot], is_set: Bool) -> Sample {
  var written = List<Text>(), spelled = List<Text>(), omitted = List<Text>()
  for slot in slots {
    if (slot.is_optional or slot.default is not none) and @one_in(3) {
      if slot.default is some(default) { spelled.push("{slot.name} {default.spelled}") }
      continue
    }

    given = if slot.default is some(default) and @one_in(3) {
      Sample { ..default, written: @pick([default.written, default.spelled, default.omitted]) }
    } else {
      @make_value(slot.held)
    }

    written.push("{slot.name} {given.written}")
    spelled.push("{slot.name} {given.spelled}")
    if slot.default?.spelled != given.spelled { omitted.push("{slot.name} {given.omitted}") }
  }

  if is_set { @rng.shuffle(edit written) }
  Sample { written: braces(written), spelled: braces(spelled), omitted: braces(omitted) }
}

// Returns a type's name followed by all the definitions, and a value of that type.
fn made_up(seed: u32) -> (Text, Sample) {
  var maker = Maker { rng: random.new(seed) }
  model = maker.make_type(3)
  sample = maker.make_value(model)
  (model.name + maker.definitions, sample)
}

test "both normal forms match the model, and read back" (seed: u32) {
  (declared, sample) = made_up(seed)
  expect normal_form(declared, sample.written, :spell) == sample.spelled
  expect normal_form(declared, sample.written, :omit) == sample.omitted
}

test "with a word replaced, a profile is refused or else reads back" (
  seed: u32,
  at: u16,
  pick: u8,
) {
  (declared, sample) = made_up(seed)
  replacements = ["", "a", "b", "v3", "v", "1", ",", ":", `{}`, `{ a }`, "'1'B", `"1"`, "}"]
  var words: List<Text> = sample.spelled.split(' ').map(word => copy word)
  words[Int(at) % words.size] = replacements[Int(pick) % replacements.size]
  damaged = words.join(" ")
  if problems_with(declared, damaged).is_empty() { _ = normal_form(declared, damaged, :omit) }
}
