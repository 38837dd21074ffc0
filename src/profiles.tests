// Compares the whole pipeline with a model, on random types and values. The model never parses: it
// makes up a value together with one way to write it and the two normal forms that it should have.
// Each simple type has few values, so that a field often equals its default.
import random
import ./helpers { diff_of, expect_diff_to_read_back, normal_form, problems_in, problems_with }
import ./printout { DefaultStyle }

type Kind =
  | number
  | digits
  | words
  | octets
  | flags
  | plain_bits
  | fixed(List<List<Text>>)  // for each value, its normal form and then other ways to write it
  | record(List<Slot>, is_set: Bool)
  | list(Box<ModelType>, is_set: Bool)
  | choice(Box<ModelType>)

// `allowed` is numbers or sizes that pass its limits, in rising order. A value of the type
// `wide` may stand for one of this type. Where it can be, that's a separate type with no limits.
type ModelType {
  name: Text,
  wide: Text,
  kind: Kind,
  allowed: List<Int> = [],
  refused: List<Int> = [],  // the numbers or sizes between and beside those
}

type Slot { name: Text, held: ModelType, is_optional: Bool, default: Sample? }

// `parts` is a record's fields with its defaults filled in, a list's items, or what a choice holds.
// Items are in written order, which is how changes count them.
type Sample {
  written: Text,
  spelled: Text,
  omitted: Text,
  parts: List<Sample?> = [],
  chosen: Text = "",
}

// `definitions` collects the types and the named values that have been made up.
type Maker { rng: random.Rng, definitions: List<Text> = [] }

fn Maker.one_in(edit self, n: Int) -> Bool { @rng.below(n) == 0 }

fn Maker.pick<T: Copy>(edit self, choices: List<T>) -> T { choices[@rng.below(choices.size)] }

// Definitions go in any order.
fn Maker.define(edit self, prefix: Str, rest: Str) -> Text {
  name = "{prefix}{@definitions.size + 1}"
  @definitions.insert(@rng.below(@definitions.size + 1), "\n{name} {rest}")
  name
}

fn braces(items: [Text]) -> Text {
  if items.is_empty() { "\{}" } else { "\{ {items.join(", ")} }" }
}

fn Maker.make_type(edit self, depth: Int) -> ModelType {
  match @rng.below(if depth == 0 { 10 } else { 26 }) {
    0 => @limited(:number, `INTEGER { a(1) } @`, `INTEGER { z(0), a(1) }`, -1)
    1 => @limited(:digits, `NumericString @ (FROM ("0".."1"))`, "IA5String", 0)
    2 => @limited(:words, `UTF8String (FROM ("""" | "é")) @`, "UTF8String", 0)
    3 => @limited(:octets, "OCTET STRING @", "OCTET STRING", 0)
    4 => @limited(:flags, `BIT STRING { a(0), b(2) } @`, `BIT STRING { b(2), a(0) }`, 1)
    5 => @limited(:plain_bits, "BIT STRING @", "BIT STRING", @pick<Int>([0, 3, 6]))
    6 => @unlimited(:fixed([["a"], ["b"]]), `ENUMERATED { a, b(7) }`, can_cross: false)
    7 => @unlimited(:fixed([["TRUE"], ["FALSE"]]), "BOOLEAN", can_cross: true)
    8 => @unlimited(:fixed([["NULL"]]), "NULL", can_cross: true)
    9 => {
      base = @define("v", `OBJECT IDENTIFIER ::= { 2 40 }`)
      arc = @define("v", "INTEGER ::= 39")
      spellings: List<List<Text>> = [
        [`{ 0 39 }`, "\{ itu-t {arc} }", `{ ccitt a(39) }`],
        [`{ 2 40 39 }`, "\{ {base} {arc} }", `{ joint-iso-itu-t 40 39 }`],
      ]

      @unlimited(:fixed(spellings), "OBJECT IDENTIFIER", can_cross: true)
    }
    10..=14 => {
      held = @make_type(depth - 1)
      word = @pick<Text>(["SEQUENCE", "SET"])
      kind = Kind.list(Box.of(held), word == "SET")
      @limited(kind, "{word} @ OF {held.name}", "{word} OF {held.wide}", 0)
    }
    15..=17 => {
      held = @make_type(depth - 1)
      text = "CHOICE \{ a {held.name}, b {held.name} }"
      @unlimited(:choice(Box.of(held)), text, can_cross: false)
    }
    else => {
      (kind, text) = @make_record_type(depth)
      @unlimited(kind, text, can_cross: false)
    }
  }
}

fn Maker.unlimited(edit self, take kind: Kind, text: Str, can_cross: Bool) -> ModelType {
  name = @define("T", "::= {text}")
  ModelType { name, wide: @define("T", "::= {if can_cross { text } else { name }}"), kind }
}

// Allows some of the four numbers from `start`. The limit that goes in place of the `@` in `text`
// and those on a chain of aliases each rule out some of the others, so none can be dropped.
fn Maker.limited(edit self, take kind: Kind, text: Str, wide_text: Str, start: Int) -> ModelType {
  wide = @define("T", "::= {wide_text}")
  if @one_in(6) {
    plain = @define("T", "::= {text.replace("@", "")}")
    return ModelType { name: plain, wide, kind, allowed: List.filled_by(4, n => start + n) }
  }

  last_layer = @rng.below(3)
  var allowed = List<Int>(), refused = List<Int>()
  var layers = List.filled(last_layer + 1, List<Int>())
  sure = start + @rng.below(4)
  for n in max(start - 1, if kind is :number { -9 } else { 0 })..=start + 4 {
    is_allowed = n == sure or (start <= n < start + 4 and @one_in(2))
    if is_allowed { allowed.push(n) } else { refused.push(n) }

    refusing = @rng.below(layers.size)
    for at, edit layer in layers {
      if is_allowed or at != refusing { layer.push(n) }
    }
  }

  // Named bits can be padded to any size that's allowed.
  if kind is :flags { refused.retain(n => allowed.all(size => size < n)) }

  var name = ""
  for at, layer in layers {
    ranges = @ranges(layer)
    limit = if kind is :number { "({ranges})" } else { "(SIZE ({ranges}))" }
    name = @define("T", "::= {if at == 0 { text.replace("@", limit) } else { "{name} {limit}" }}")
  }

  ModelType { name, wide, kind, allowed, refused }
}

// Writes rising numbers as a union of ranges.
fn Maker.ranges(edit self, numbers: [Int]) -> Text {
  var ranges = List<Text>(), at = 0
  while at < numbers.size {
    low = numbers[at]
    var high = low
    while numbers.get(at + 1) == high + 1 and not @one_in(4) {
      at += 1
      high += 1
    }

    ranges.push(if low == high { @bound(low) } else { "{@bound(low)}..{@bound(high)}" })
    at += 1
  }

  @rng.shuffle(edit ranges)
  ranges.join(" | ")
}

fn Maker.bound(edit self, n: Int) -> Text {
  if @one_in(6) { @define("v", "INTEGER ::= {n}") } else { "{n}" }
}

fn Maker.make_record_type(edit self, depth: Int) -> (Kind, Text) {
  var slots = List<Slot>(), fields = List<Text>()
  for name in ["a", "b", "c"].first_items(@rng.below(4)) {
    held = @make_type(depth - 1)
    is_optional = @one_in(4)
    default: Sample? = if is_optional or @one_in(4) { none } else { @make_value(held) }
    suffix = default.map(sample => "DEFAULT {sample.written}")
      else if is_optional { "OPTIONAL" } else { "" }
    fields.push("{name} {held.name} {suffix}")
    slots.push(Slot { name, held, is_optional, default })
  }

  is_set = @one_in(2)
  (:record(slots, is_set), "{if is_set { "SET" } else { "SEQUENCE" }} {braces(fields)}")
}

fn Maker.simple(edit self, normal: Str, others: List<Text>) -> Sample {
  Sample { written: @pick(others + [normal]), spelled: normal, omitted: normal }
}

// `count` of these pieces, in any mix.
fn Maker.run_of(edit self, count: Int, pieces: List<Text>) -> Text {
  List.filled_by(count, _ => @pick(pieces)).join("")
}

fn as_hex(binary: Str) -> Text {
  digits = binary.bytes.chunks(4).map(four => (four.parse_digits(2) else panic("binary")).hex(1))
  "'{digits.join("").upper_ascii()}'H"
}

fn Maker.make_value(edit self, model: ModelType) -> Sample {
  measure = match model.kind {
    :flags => @rng.below(model.allowed[model.allowed.size - 1] + 1)
    _ if model.allowed.is_empty() => 0
    else => @pick(model.allowed)
  }

  var sample = @make_measured(model, measure)
  while has_parts(model) and @one_in(5) { sample = @make_variant(model, @named(model, sample)) }
  if @one_in(3) { @named(model, sample) } else { sample }
}

fn has_parts(model: ModelType) -> Bool { model.kind is :record(_, _) | :list(_, _) | :choice(_) }

fn Maker.make_type_with_parts(edit self) -> ModelType {
  loop {
    model = @make_type(3)
    if has_parts(model) { return model }
  }
}

// Defines the value, and writes it as a reference.
fn Maker.named(edit self, model: ModelType, sample: Sample) -> Sample {
  Sample {
    ..sample,
    written: @define("v", "{@pick([model.name, model.wide])} ::= {sample.written}"),
  }
}

// A value that is this number or has this size, whether or not the type allows it.
fn Maker.make_measured(edit self, model: ModelType, measure: Int) -> Sample {
  match model.kind {
    :number => if measure == 1 { @simple("a", ["1"]) } else { @simple("{measure}", []) }
    :digits => @simple("\"{@run_of(measure, ["0", "0", "1"])}\"", [])
    :words => @simple("\"{@run_of(measure, ["é", `""`])}\"", [])
    :octets => {
      binary = @run_of(measure, ["00000000", "00001010", "11100001"])
      @simple(as_hex(binary), ["'{binary}'B", as_hex(binary).lower_ascii().replace("h", "H")])
    }
    :plain_bits => {
      binary = @run_of(measure, ["0", "0", "1"])
      if measure % 8 == 0 { return @simple(as_hex(binary), ["'{binary}'B"]) }
      @simple("'{binary}'B", if measure % 4 == 0 { [as_hex(binary)] } else { [] })
    }
    :flags => @make_flags(model, measure)
    :fixed(values) => {
      spellings = @pick(values)
      @simple(spellings[0], spellings)
    }
    :choice(held) => choice_of(@pick<Text>(["a", "b"]), @make_value(held))
    :list(held, is_set) => list_of(held, is_set, List.filled_by(measure, _ => @make_value(held)))
    :record(slots, is_set) => @make_record(slots, is_set)
  }
}

// Named bits whose last one is the `size`th.
fn Maker.make_flags(edit self, model: ModelType, size: Int) -> Sample {
  binary = if size == 0 { "" } else { @run_of(size - 1, ["0", "1"]) + "1" }
  var others: List<Text> = ["'{binary}'B", as_hex(binary.pad_end(8, '0'))]
  if @one_in(4) { others = [@define("v", "BIT STRING ::= '{binary}00'B")] }

  match binary[..] {
    "" => @simple(`{}`, others)
    "1" => @simple(`{ a }`, others)
    "001" => @simple(`{ b }`, others)
    "101" => @simple(`{ a, b }`, others + [`{b,a}`])
    else => {
      padded = model.allowed.first_where(allowed => allowed >= size) else size
      @simple("'{binary.pad_end(padded, '0')}'B", others)
    }
  }
}

fn Maker.make_record(edit self, slots: [Slot], is_set: Bool) -> Sample {
  var written = List<Text>(), parts = List<Sample?>()
  for slot in slots {
    if (slot.is_optional or slot.default is not none) and @one_in(3) {
      parts.push(slot.default)
      continue
    }

    given = if slot.default is some(default) and @one_in(3) {
      printed = as_printed(slot.held, default)
      @pick([
        default,
        Sample { ..printed, written: default.spelled },
        Sample { ..as_read_back(slot.held, printed), written: default.omitted },
      ])
    } else {
      @make_value(slot.held)
    }

    written.push("{slot.name} {given.written}")
    parts.push(given)
  }

  if is_set { @rng.shuffle(edit written) }
  Sample { ..record_of(slots, parts), written: braces(written) }
}

fn record_of(slots: [Slot], parts: List<Sample?>) -> Sample {
  var spelled = List<Text>(), omitted = List<Text>()
  for at, slot in slots {
    given = parts[at] else continue
    spelled.push("{slot.name} {given.spelled}")
    if slot.default?.spelled != given.spelled { omitted.push("{slot.name} {given.omitted}") }
  }

  Sample { written: braces(spelled), spelled: braces(spelled), omitted: braces(omitted), parts }
}

// The items as they're printed. The only number with a name is 1.
fn in_order(held: ModelType, is_set: Bool, items: [Sample]) -> List<Sample> {
  if not is_set { return copy items }
  if held.kind is :number { return items.sorted_by(item => item.spelled.to_int() else 1) }
  items.sorted_by(item => copy item.spelled.bytes)
}

fn list_of(held: ModelType, is_set: Bool, items: [Sample]) -> Sample {
  printed = in_order(held, is_set, items)
  Sample {
    written: braces(items.map(item => item.written)),
    spelled: braces(printed.map(item => item.spelled)),
    omitted: braces(printed.map(item => item.omitted)),
    parts: items.map(item => some(item)),
  }
}

fn choice_of(name: Str, inner: Sample) -> Sample {
  Sample {
    written: "{name}:{inner.written}",
    spelled: "{name} : {inner.spelled}",
    omitted: "{name} : {inner.omitted}",
    parts: [inner],
    chosen: name,
  }
}

fn held_at(model: ModelType, at: Int) -> ModelType {
  match model.kind {
    :record(slots, _) => slots[at].held
    :list(held, _) | :choice(held) => held.value
    else => panic("it has parts")
  }
}

// The same value, with the parts that its text in `spelled` has.
fn as_printed(model: ModelType, sample: Sample) -> Sample {
  var parts = sample.parts
  for at, edit part in parts {
    part = part.map(given => as_printed(held_at(model, at), given))
  }

  if model.kind is :list(held, is_set) {
    parts = in_order(held, is_set, parts.filter_map(part => part)).map(item => some(item))
  }

  Sample { ..sample, parts }
}

// The same for its text in `omitted`, where a default comes back in the order that it's written in.
fn as_read_back(model: ModelType, printed: Sample) -> Sample {
  var parts = printed.parts
  for at, edit part in parts {
    part =
      default_in(model, at, part) else part.map(given => as_read_back(held_at(model, at), given))
  }

  Sample { ..printed, parts }
}

// The DEFAULT of this field, if `part` equals it.
fn default_in(model: ModelType, at: Int, part: Sample?) -> Sample? {
  :record(slots, _) = model.kind else return none
  if slots[at].default?.spelled == part?.spelled { slots[at].default } else { none }
}

fn Sample.part(self, at: Int) -> Sample { @parts[at] else panic("only a field can be absent") }

// `base` is written as a reference.
fn Maker.make_variant(edit self, model: ModelType, base: Sample) -> Sample {
  var changes = List<Text>()
  changed = @change_parts(model, base, "", edit changes)
  @rng.shuffle(edit changes)
  Sample { ..changed, written: with_changes(base.written, changes) }
}

fn with_changes(base: Str, changes: [Text]) -> Text {
  "{base} WITH {braces(changes.map(change => copy change.trim_prefix(".")))}"
}

// Makes up changes to some of the parts of the value at `path`, and returns what it becomes.
fn Maker.change_parts(
  edit self,
  model: ModelType,
  base: Sample,
  path: Str,
  edit changes: List<Text>,
) -> Sample {
  match model.kind {
    :choice(held) =>
      choice_of(base.chosen, @change(held, base.part(0), "{path}.{base.chosen}", edit changes))
    :record(slots, _) => {
      var parts = base.parts
      for at, slot in slots {
        if (slot.is_optional or slot.default is not none) and @one_in(4) {
          changes.push("{path}.{slot.name} ABSENT")
          parts[at] = slot.default
        } else if parts[at] is not none or @one_in(2) {
          parts[at] = @change(slot.held, parts[at], "{path}.{slot.name}", edit changes)
        }
      }

      record_of(slots, parts)
    }
    :list(held, is_set) => {
      size = @pick(model.allowed)
      var items = List<Sample>(), at = 0
      while at < base.parts.size or items.size < size {
        if at < base.parts.size and (items.size == size or @one_in(4)) {
          changes.push("{path}[{at}] ABSENT")
        } else {
          before = if at < base.parts.size { base.parts[at] } else { none }
          items.push(@change(held, before, "{path}[{at}]", edit changes))
        }

        at += 1
      }

      list_of(held, is_set, items)
    }
    else => base
  }
}

// Keeps the value at `path`, changes its parts or replaces it.
fn Maker.change(
  edit self,
  model: ModelType,
  before: Sample?,
  path: Str,
  edit changes: List<Text>,
) -> Sample {
  if before is some(base) and not @one_in(3) {
    return if @one_in(3) { base } else { @change_parts(model, base, path, edit changes) }
  }

  sample = @make_value(model)
  changes.push("{path} {sample.written}")
  sample
}

// Returns a type's name followed by all the definitions, and a value of that type.
fn made_up(seed: u32) -> (Text, Sample) {
  var maker = Maker { rng: random.new(seed) }
  model = maker.make_type(3)
  sample = maker.make_value(model)
  (model.name + maker.definitions.join(""), sample)
}

test "both normal forms match the model, and read back" (seed: u32) {
  (declared, sample) = made_up(seed)
  expect normal_form(declared, sample.written, :spell) == sample.spelled
  expect normal_form(declared, sample.written, :omit) == sample.omitted
}

test "a variant matches the model, and its base stays as it was" (seed: u32) {
  var maker = Maker { rng: random.new(seed) }
  model = maker.make_type_with_parts()
  base = maker.named(model, maker.make_value(model))
  variant = maker.make_variant(model, base)
  declared = "SEQUENCE OF {model.name}{maker.definitions.join("")}"
  all = list_of(model, false, [base, variant, base])
  expect normal_form(declared, all.written, :spell) == all.spelled
  expect normal_form(declared, all.written, :omit) == all.omitted
}

fn Sample.text(self, style: DefaultStyle) -> Text {
  if style is :spell { @spelled } else { @omitted }
}

fn Sample.part_or_none(self, at: Int) -> Sample? {
  if at < @parts.size { @parts[at] } else { none }
}

fn is_set(model: ModelType) -> Bool { model.kind is :list(_, true) }

// The changes that diff should print for the value at `path`.
fn changes_between(
  model: ModelType,
  base: Sample?,
  value: Sample?,
  path: Str,
  style: DefaultStyle,
) -> List<Text> {
  if base?.spelled == value?.spelled { return [] }
  after = value else return ["{path} ABSENT"]
  before = base else return ["{path} {after.text(style)}"]
  if not has_parts(model) or is_set(model) or before.chosen != after.chosen {
    return ["{path} {after.text(style)}"]
  }

  var changes = List<Text>()
  for at in 0..max(before.parts.size, after.parts.size) {
    step = match model.kind {
      :record(slots, _) => ".{slots[at].name}"
      :list(_, _) => "[{at}]"
      else => ".{after.chosen}"
    }

    changes += changes_between(
      held_at(model, at),
      before.part_or_none(at),
      after.part_or_none(at),
      "{path}{step}",
      style,
    )
  }

  changes
}

test "what diff prints matches the model, and reads back with the base in any form" (
  seed: u32,
  style: DefaultStyle,
) {
  var maker = Maker { rng: random.new(seed) }
  model = maker.make_type_with_parts()
  base = maker.make_value(model)
  near = maker.make_variant(model, Sample { ..base, written: "base" })
  others = [
    near,
    Sample { ..near, written: near.omitted },
    Sample { ..base, written: base.spelled },
    maker.make_value(model),
  ]

  var values = "", expected: List<Text> = [base.text(style)]
  for n, other in others {
    values.add("\nother{n} {model.name} ::= {other.written}")
    expected.push(
      if other.chosen != base.chosen or (is_set(model) and other.spelled != base.spelled) {
        other.text(style)
      } else {
        with_changes("base", changes_between(model, base, other, "", style))
      }
    )
  }

  types = maker.definitions.join("")
  written_base = "base {model.name} ::= {base.written}"
  expect_diff_to_read_back(types, written_base, values, style)
  expect diff_of(types, written_base + values, style) == expected
}

test "with a word replaced, a profile is refused or else reads back" (
  seed: u32,
  at: u16,
  pick: u8,
) {
  (declared, sample) = made_up(seed)
  replacements = ["", "a", "b", "v3", "v", "1", ",", ":", `{}`, `{ a }`, "'1'B", `"1"`, "}"]
  var words: List<Text> = sample.spelled.split(' ').map(word => copy word)
  words[Int(at) % words.size] = replacements[Int(pick) % replacements.size]
  damaged = words.join(" ")
  if problems_with(declared, damaged).is_empty() { _ = normal_form(declared, damaged, :omit) }
}

// A value with one mistake. A § marks where the error has to be placed, either in `written` or, if
// `is_elsewhere`, in another definition. The message has to be `path: starts ... ends`.
type Wrong {
  written: Text,
  starts: Text,
  ends: Text,
  path: Text = "",
  is_elsewhere: Bool = false,
  fits_wide: Bool = false,  // It only breaks a limit that the wide type doesn't have.
}

// The mistake is in this part of a larger value.
fn Wrong.inside(self, step: Str, take written: Text, is_list: Bool) -> Wrong {
  path = if @is_elsewhere { @path } else { "{step}{@path}" }
  Wrong { ..self, written, path, fits_wide: @fits_wide and is_list }
}

// The mistake is reported where it's written, unless it's only wrong where it's used.
fn Maker.make_wrong(edit self, model: ModelType) -> Wrong {
  wrong = (if @one_in(4) { none } else { @wrong_part(model) }) else @wrong_here(model)
  if wrong.is_elsewhere { return wrong }

  match @rng.below(12) {
    0..=2 if wrong.fits_wide => {
      name = @define("v", "{model.wide} ::= {wrong.written.replace("§", "")}")
      Wrong { ..wrong, written: "§{name}", path: "" }
    }
    3 => {
      name = @define("v", "{model.name} ::= {wrong.written}")
      Wrong { ..wrong, written: name, path: name + wrong.path, is_elsewhere: true }
    }
    4 => {
      _ = @define("T", "::= SET \{ f {model.name} DEFAULT {wrong.written} }")
      written = @make_value(model).written
      Wrong { ..wrong, written, path: "DEFAULT of f{wrong.path}", is_elsewhere: true }
    }
    else => wrong
  }
}

// Returns none if this value has no parts.
fn Maker.wrong_part(edit self, model: ModelType) -> Wrong? {
  match model.kind {
    :choice(held) => {
      wrong = @make_wrong(held)
      wrong.inside(".b", "b : {wrong.written}", is_list: false)
    }
    :list(held, _) => {
      var items = List.filled_by(@pick(model.allowed), _ => @make_value(held).written)
      if items.is_empty() { return none }

      at = @rng.below(items.size)
      wrong = @make_wrong(held)
      if @one_in(3) { return @wrong_change(model, braces(items), "[{at}]", wrong) }

      items[at] = wrong.written
      wrong.inside("[{at}]", braces(items), is_list: true)
    }
    :record(slots, _) if not slots.is_empty() => {
      var fields = @every_field(slots)
      at = @rng.below(slots.size)
      wrong = @make_wrong(slots[at].held)
      if @one_in(3) {
        return @wrong_change(model, braces(fields), ".{slots[at].name}", wrong)
      }

      fields[at] = "{slots[at].name} {wrong.written}"
      wrong.inside(".{slots[at].name}", braces(fields), is_list: false)
    }
    else => none
  }
}

// The mistake is in a change to a value that's right.
fn Maker.wrong_change(edit self, model: ModelType, right: Str, step: Str, wrong: Wrong) -> Wrong {
  base = @define("v", "{model.name} ::= {right}")
  wrong.inside(step, with_changes(base, ["{step} {wrong.written}"]), is_list: false)
}

fn Maker.every_field(edit self, slots: [Slot]) -> List<Text> {
  slots.map(slot => "{slot.name} {@make_value(slot.held).written}")
}

fn Maker.wrong_here(edit self, model: ModelType) -> Wrong {
  if model.kind is :digits and model.allowed.last() is some(size) and size > 0 and @one_in(3) {
    written = "§\"{"0".repeat(size - 1)}2\""
    return Wrong { written, starts: "{model.name} allows FROM", ends: `found "2"`, fits_wide: true }
  }

  if not model.refused.is_empty() {
    measure = @pick(model.refused)
    return Wrong {
      written: "§{@make_measured(model, measure).written}",
      starts: "{model.name} allows ",
      ends: "), found {with_unit(model.kind, measure)}",
      fits_wide: true,
    }
  }

  if model.kind is :record(slots, _) { return @wrong_record(model.name, slots) }
  Wrong {
    written: "§nothing",
    starts: "expected ",
    ends: " for {model.name}, found 'nothing', which isn't defined",
  }
}

fn Maker.wrong_record(edit self, name: Str, slots: [Slot]) -> Wrong {
  var fields = @every_field(slots)
  if slots.find_where(slot => not slot.is_optional and slot.default is none) is some(at) {
    _ = fields.remove(at)
    return Wrong {
      written: "§{braces(fields)}",
      starts: "the field '{slots[at].name}'",
      ends: " is missing",
    }
  }

  fields.insert(@rng.below(fields.size + 1), "§z NULL")
  Wrong { written: braces(fields), starts: "{name} has no field", ends: " 'z'" }
}

fn with_unit(kind: Kind, n: Int) -> Text {
  match kind {
    :digits | :words => n.with_noun("character", "characters")
    :octets => n.with_noun("octet", "octets")
    :flags | :plain_bits => n.with_noun("bit", "bits")
    :list(_, _) => n.with_noun("item", "items")
    else => "{n}"
  }
}

test "one mistake, such as a value just outside a limit, gets one error at its place" (seed: u32) {
  var maker = Maker { rng: random.new(seed) }
  model = maker.make_type(maker.rng.below(4))
  wrong = maker.make_wrong(model)
  marked = "v {model.name} ::= {wrong.written}{maker.definitions.join("")}".replace(
    ", ",
    maker.pick<Text>([", ", ",\n  ", ",\r\n\t", ", /* é\n€ */ ", ", -- é\n"]),
  )

  before = marked.cut_text("§").0.split('\n').list()
  place = "{before.size}:{before[before.size - 1].char_count() + 1}"
  path = if wrong.is_elsewhere { wrong.path } else { "v{wrong.path}" }

  found = problems_in(marked.replace("§", ""))
  expect found.size == 1
  expect found[0].starts_with("{place}: {path}: {wrong.starts}")
  expect found[0].ends_with(wrong.ends)
}
