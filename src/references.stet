// Decides whether a named value can be used under another type, without changing its meaning.
import ./defaults { leaves_out }
import ./fit
import ./meaning { is_same_value }
import ./schema { Type }
import ./shapes { TypeId }
import ./simple_reader
import ./source { Place, problem }
import ./syntax { ValueId }
import ./validity { belongs_to, has_shape }
import ./values { ListPlace, Simple, Value }

// What came of each list that has crossed to another type, since every profile may name one list.
pub type Crossings = Map<Route, Crossing>

// `from` and `to` are the types of the list's items.
pub data Route { list: ListPlace?, from: TypeId, to: TypeId }

pub data Crossing { items: Frozen<List<Value>>, outcome: Outcome }

pub type Outcome = fits(Frozen<List<Value>>) | misfit(message: Text)

pub spec fn are_right(types: [Type], crossings: Crossings) -> Bool {
  every route, crossing in crossings {
    if crossing.outcome is :fits(after) { are_converted(types, route.to, crossing.items, after) }
  }
}

pub spec fn are_converted(types: [Type], to: TypeId, before: [Value], after: [Value]) -> Bool {
  after.size == before.size and every at in 0..before.size {
    belongs_to(types, to, after[at])
      and is_same_value(types, to, before[at], after[at])
      and every id: ValueId {
        if leaves_out(after[at], id) { leaves_out(before[at], id) }
      }
  }
}

// Returns `value`, which was read under the type `from`, as a value of the type `to`. `place` is
// the reference. Whatever doesn't change is shared, since every profile may name one large value.
pub fn convert(
  types: [Type],
  value: Value,
  from: TypeId,
  to: TypeId,
  place: Place,
  edit crossings: Crossings,
) -> Value {
  proved require schema.agree_with_origins(types) and belongs_to(types, from, value)
  proved require are_right(types, crossings)
  claim are_right(types, crossings)
  claim if succeeds { belongs_to(types, to, result) }
  claim if succeeds { is_same_value(types, to, value, result) }
  claim if succeeds {
    every id: ValueId {
      if leaves_out(result, id) { leaves_out(value, id) }
    }
  }

  given = types[from]
  target = types[to]
  if asks_no_more(target, given) { return value }

  converted: Value? = match value {
    _ if given.origin == target.origin => value
    :simple(simple) => convert_simple(simple, given, target, place).map(each => Value.simple(each))
    :list(list, items)
        if given.shape is :list(element, order)
          and target.shape is :list(wanted, wanted_order)
          and order == wanted_order => {
      route = Route { list, from: element.type_id, to: wanted.type_id }
      :list(list, convert_items(types, items, route, place, edit crossings))
    }
    :list(_, _) | :record(_) | :choice(_, _) => none
  }

  fitted = converted
    else fail problem(place, "a value of {given.label} doesn't fit {other_label(given, target)}")

  fit.check(target, fitted, place)
  fitted
}

// Whether every value of the type `given` is one of `target` as it stands.
fn asks_no_more(target: Type, given: Type) -> Bool {
  is_own_kind = given.shape is :record(_, _) | :choice(_) | :enumerated(_)
  (given.origin == target.origin or (not is_own_kind and given.shape == target.shape))
    and target.limits.all(limit => given.limits.has(limit))
}

fn other_label(given: Type, target: Type) -> Text {
  if given.label == target.label { "a different {target.label}" } else { target.label }
}

fn convert_items(
  types: [Type],
  items: Frozen<List<Value>>,
  route: Route,
  place: Place,
  edit crossings: Crossings,
) -> Frozen<List<Value>> {
  proved require schema.agree_with_origins(types) and are_right(types, crossings)
  proved require every item in items.value { belongs_to(types, route.from, item) }
  claim are_right(types, crossings)
  claim if succeeds { are_converted(types, route.to, items, result) }

  if asks_no_more(types[route.to], types[route.from]) { return items }

  if crossings.get(route) is some(earlier) and earlier.items == items {
    return match earlier.outcome {
      :fits(converted) => converted
      :misfit(message) => fail problem(place, message)
    }
  }

  var converted = List<Value>()
  for item in items.value {
    converted.push(convert(types, item, route.from, route.to, place, edit crossings)) catch found {
      crossings[route] = Crossing { items, outcome: :misfit(found.message) }
      fail found
    }
  }

  after = if converted == items.value { items } else { Frozen.of(converted) }
  crossings[route] = Crossing { items, outcome: :fits(after) }
  after
}

fn convert_simple(
  simple: Frozen<Simple>,
  given: Type,
  target: Type,
  place: Place,
) -> Frozen<Simple>? {
  claim if succeeds and result is some(converted) { validity.is_simple_of(target.shape, converted) }

  // Bits that have names only cross to a type that gives each name the same number.
  claim if succeeds and result is not none and simple is :bits(_) and given.shape is :bits(names) {
    target.shape is :bits(wanted)
      and every name, number in names.numbers { wanted.numbers.get(name) == number }
  }

  shape = target.shape.value
  match simple {
    :boolean(_) if shape is :boolean => simple
    :null if shape is :null => simple
    :integer(_) if shape is :integer(_) => simple
    :octets(_) if shape is :octets => simple
    :identifier(_) if shape is :identifier => simple
    :string(text) if shape is :string(alphabet) => {
      simple_reader.check_characters(alphabet, text, place)
      simple
    }
    :bits(bits) if shape is :bits(wanted) and given.shape is :bits(names) => {
      // Under other names the same bits would mean something else, and under none they'd need a
      // length.
      if not names.numbers.is_empty() and names.numbers != wanted.numbers { return none }

      if wanted.numbers.is_empty() or not bits.ends_with_zero() { return simple }
      Frozen.of(:bits(bits.without_trailing_zeros()))
    }
    else => none
  }
}
