// Decides whether a named value can be used under another type, without changing its meaning.
import ./defaults { leaves_out }
import ./fit
import ./meaning { is_same_value }
import ./schema { Type }
import ./shapes { TypeId }
import ./simple_reader
import ./source { Place, problem }
import ./syntax { ValueId }
import ./validity { belongs_to, has_shape }
import ./values { ListPlace, Simple, Value }

// Returns `value`, which was read under the type `from`, as a value of the type `to`. `place` is
// the reference. Whatever doesn't change is shared, since every profile may name one large value.
pub fn convert(types: [Type], value: Value, from: TypeId, to: TypeId, place: Place) -> Value {
  proved require schema.agree_with_origins(types) and belongs_to(types, from, value)
  claim if succeeds { belongs_to(types, to, result) }
  claim if succeeds { is_same_value(types, to, value, result) }
  claim if succeeds {
    every id: ValueId {
      if leaves_out(result, id) { leaves_out(value, id) }
    }
  }

  given = types[from]
  target = types[to]
  converted: Value? = match value {
    _ if given.origin == target.origin => value
    :simple(simple) => convert_simple(simple, given, target, place).map(each => Value.simple(each))
    :list(written_at, items) => convert_list(types, written_at, items, given, target, place)
    :record(_) | :choice(_, _) => none
  }

  fitted = converted
    else fail problem(place, "a value of {given.label} doesn't fit {other_label(given, target)}")

  fit.check(target, fitted, place)
  fitted
}

fn other_label(given: Type, target: Type) -> Text {
  if given.label == target.label { "a different {target.label}" } else { target.label }
}

fn convert_list(
  types: [Type],
  written_at: ListPlace?,
  items: Frozen<List<Value>>,
  given: Type,
  target: Type,
  place: Place,
) -> Value? {
  proved require schema.agree_with_origins(types)
  proved require if given.shape is :list(element, _) {
    every item in items.value { belongs_to(types, element.type_id, item) }
  }

  claim if succeeds and result is some(list) { has_shape(types, target.shape, list) }
  claim if succeeds and result is some(list) {
    list is :list(_, after)
      and target.shape is :list(wanted, _)
      and after.size == items.size
      and every at in 0..items.size { is_same_value(types, wanted.type_id, items[at], after[at]) }
  }

  claim if succeeds and result is some(list) {
    every id: ValueId {
      if leaves_out(list, id) {
        any item in items.value { leaves_out(item, id) }
      }
    }
  }

  :list(element, order) = given.shape.value else return none
  :list(wanted, wanted_order) = target.shape.value else return none
  if order != wanted_order { return none }

  var converted = List<Value>()
  for item in items.value {
    converted.push(convert(types, item, element.type_id, wanted.type_id, place))
  }

  :list(written_at, if converted == items.value { items } else { Frozen.of(converted) })
}

fn convert_simple(
  simple: Frozen<Simple>,
  given: Type,
  target: Type,
  place: Place,
) -> Frozen<Simple>? {
  claim if succeeds and result is some(converted) { validity.is_simple_of(target.shape, converted) }

  // Bits that have names only cross to a type that gives each name the same number.
  claim if succeeds and result is not none and simple is :bits(_) and given.shape is :bits(names) {
    target.shape is :bits(wanted)
      and every name, number in names.numbers { wanted.numbers.get(name) == number }
  }

  shape = target.shape.value
  match simple {
    :boolean(_) if shape is :boolean => simple
    :null if shape is :null => simple
    :integer(_) if shape is :integer(_) => simple
    :octets(_) if shape is :octets => simple
    :identifier(_) if shape is :identifier => simple
    :string(text) if shape is :string(alphabet) => {
      simple_reader.check_characters(alphabet, text, place)
      simple
    }
    :bits(bits) if shape is :bits(wanted) and given.shape is :bits(names) => {
      // Under other names the same bits would mean something else, and under none they'd need a
      // length.
      if not names.numbers.is_empty() and names.numbers != wanted.numbers { return none }

      if wanted.numbers.is_empty() or not bits.ends_with_zero() { return simple }
      Frozen.of(:bits(bits.without_trailing_zeros()))
    }
    else => none
  }
}
