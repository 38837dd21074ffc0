// What notation means under a type. This is for claims, and is written apart from the readers so
// that a slip in them can't change it.
part change_meaning

import big { Integer }
import ./bits { Bits }
import ./changes { Action, Change, Changes, Step }
import ./notation { Form, Item, Notation }
import ./schema { Type }
import ./shapes { Element, Member, Members, Names, Order, Shape, TypeId }
import ./syntax { Program }
import ./values { Simple, Value }

// `written` stands for this value, under the type `id`. `known` has the value of each definition
// that has been read.
pub spec fn means(
  program: Program,
  types: [Type],
  known: [Value?],
  id: TypeId,
  written: Notation,
  value: Value,
) -> Bool {
  id < types.size
    and if written.form is :name(name) and not is_own_name(types[id].shape, name) {
      program.value_names.get(name) is some(named)
        and named.id < known.size
        and known[named.id] is some(original)
        and is_same_value(types, id, original, value)
    } else if written.form is :changed(name, changes) {
      program.value_names.get(name) is some(named)
        and named.id < known.size
        and known[named.id] is some(original)
        and follows_changes(program, types, known, id, changes, value)
        and any base: Value {
          is_same_value(types, id, original, base)
            and alters_only(types, known, id, base, changes, value)
        }
    } else {
      means_literal(program, types, known, types[id].shape, written.form, value)
    }
}

pub spec fn is_own_name(shape: Shape, name: Text) -> Bool {
  match shape {
    :integer(names) => names.numbers.has(name)
    :enumerated(items) => items.has(name)
    else => false
  }
}

// The shape alone picks the rule, so it alone decides what braces hold. This doesn't say which arcs
// an object identifier has.
pub spec fn means_literal(
  program: Program,
  types: [Type],
  known: [Value?],
  shape: Shape,
  form: Form,
  value: Value,
) -> Bool {
  match shape {
    :record(members, order) => form is :braces(items)
      and value is :record(fields)
      and fields.size == members.size
      and names_fields(members, order, items)
      and (every item in items { fields[field_of(members, item)].value is not none })
      and every at in 0..fields.size {
        if fields[at].value is some(inner) {
          any item in items {
            field_of(members, item) == at
              and means(program, types, known, members.value_at(at).type_id, item[1], inner)
          }
        }
      }
    :list(element, _) => form is :braces(items)
      and value is :list(_, elements)
      and elements.size == items.size
      and every at in 0..items.size {
        element_in(element, items[at]) is not none
          and means(
            program,
            types,
            known,
            element.type_id,
            items[at][items[at].size - 1],
            elements[at],
          )
      }
    :choice(alternatives) => form is :chosen(name, term)
      and value is :choice(chosen, inner)
      and chosen == name
      and alternatives.get(name) is some(member)
      and means(program, types, known, member.type_id, term, inner)
    :identifier => form is :braces(_) and value is :simple(:identifier(_))
    else => value is :simple(simple) and means_simple(shape, form, simple)
  }
}

// The position of the field that `name value` gives, or -1 if the item is anything else.
pub spec fn field_of(members: Members, item: Item) -> Int {
  if item.size == 2 and item[0].form is :name(name) { members.position(name) else -1 } else { -1 }
}

// Each item gives a different field, and a SEQUENCE's are in their declared order.
pub spec fn names_fields(members: Members, order: Order, items: [Item]) -> Bool {
  every later in 0..items.size {
    0 <= field_of(members, items[later]) < members.size and every earlier in 0..later {
      field_of(members, items[earlier]) != field_of(members, items[later])
        and if order is :sequence {
          field_of(members, items[earlier]) < field_of(members, items[later])
        }
    }
  }
}

// An item of a list is one value, which may follow the name that the type gives its elements.
pub spec fn element_in(element: Element, item: Item) -> Notation? {
  if item.size == 1 { return item[0] }
  if item.size == 2 and item[0].form is :name(label) and element.name == label {
    item[1]
  } else {
    none
  }
}

// `value` is `original`, used under the type `id`. Only trailing zeros may differ, and only where
// that type names its bits.
pub spec fn is_same_value(types: [Type], id: TypeId, original: Value, value: Value) -> Bool {
  value == original
    or (id < types.size and match original {
      :simple(simple) => simple is :bits(before)
        and value is :simple(:bits(after))
        and types[id].shape is :bits(names)
        and after.ones == before.ones
        and has_length(names, after, before.size)
      :list(_, before) => value is :list(_, after)
        and types[id].shape is :list(element, _)
        and after.size == before.size
        and every at in 0..before.size {
          is_same_value(types, element.type_id, before[at], after[at])
        }
      :record(_) | :choice(_, _) => false
    })
}

// `form` stands for this value. The shape picks the rule, and the notation has to suit it.
pub spec fn means_simple(shape: Shape, form: Form, simple: Simple) -> Bool {
  match shape {
    :boolean => form is :boolean(truth) and simple == :boolean(truth)
    :null => form is :null and simple is :null
    :integer(names) => simple is :integer(number) and means_number(names, form, number)
    :enumerated(_) => form is :name(name) and simple == :enumerated(name)
    :bits(names) => simple is :bits(given) and means_bits(names, form, given)
    :octets => simple is :octets(octets) and means_octets(form, octets)
    :string(_) => form is :string(text) and simple == :string(text)
    :identifier | :record(_, _) | :choice(_) | :list(_, _) => false
  }
}

// Digits that begin with a zero are never taken for a number.
pub spec fn means_number(names: Names, form: Form, number: Integer) -> Bool {
  match form {
    :name(name) => names.numbers.get(name) == number
    :number(digits) => not has_leading_zero(digits) and every other: Integer {
      if digits == signed_decimal(other.value()) { number == other }
    }
    else => false
  }
}

pub spec fn has_leading_zero(digits: [u8]) -> Bool {
  (digits.size > 1 and digits[0] == '0')
    or (digits.size > 2 and digits[0] == '-' and digits[1] == '0')
}

// Every digit is in an octet, and no digit is added.
pub spec fn means_octets(form: Form, octets: [u8]) -> Bool {
  match form {
    :hex(digits) => are_hex_of(digits, octets)
    :binary(digits) => digits.size == 8 * octets.size and every at in 0..octets.size {
      octets[at] == 16 * binary_value(digits, 8 * at) + binary_value(digits, 8 * at + 4)
    }
    else => false
  }
}

pub spec fn are_hex_of(digits: [u8], octets: [u8]) -> Bool {
  digits.size == 2 * octets.size and every at in 0..octets.size {
    octets[at] == 16 * digit_of(digits[2 * at]) + digit_of(digits[2 * at + 1])
  }
}

// The value of the four binary digits from `start`.
pub spec fn binary_value(digits: [u8], start: Int) -> Int {
  8 * one_at(digits, start)
    + 4 * one_at(digits, start + 1)
    + 2 * one_at(digits, start + 2)
    + one_at(digits, start + 3)
}

pub spec fn one_at(digits: [u8], at: Int) -> Int {
  if digits.get(at) == '1' { 1 } else { 0 }
}

// The bits that `form` stands for, under a type that has these names.
pub spec fn means_bits(names: Names, form: Form, given: Bits) -> Bool {
  match form {
    :braces(items) => means_named_bits(names, items, given)
    :binary(digits) => has_length(names, given, digits.size)
      and every at in 0..digits.size { given.ones.has(at) == (digits[at] == '1') }
    :hex(digits) => has_length(names, given, 4 * digits.size)
      and every at in 0..digits.size { given.hex_digit(at) == digit_of(digits[at]) }
    else => false
  }
}

// Just the bits that are named are set.
pub spec fn means_named_bits(names: Names, items: [Item], given: Bits) -> Bool {
  given.has_no_trailing_zero()
    and (every item in items { bit_named(names, item) is some(at) and given.ones.has(at) })
    and every at in given.ones {
      any item in items { bit_named(names, item) == at }
    }
}

pub spec fn bit_named(names: Names, item: Item) -> Int? {
  if item.size == 1 and item[0].form is :name(name) and names.numbers.get(name) is some(number) {
    number.value()
  } else {
    none
  }
}

// The length is kept, unless the type names its bits.
pub spec fn has_length(names: Names, given: Bits, written: Int) -> Bool {
  if names.numbers.is_empty() {
    given.size == written
  } else {
    given.size <= written and given.has_no_trailing_zero()
  }
}

pub spec fn knows_all_of(known: [Value?], before: [Value?]) -> Bool {
  known.size == before.size and every id in 0..before.size {
    if before[id] is not none { known[id] == before[id] }
  }
}

// Reading more definitions doesn't change what earlier notation means.
pub proof fn meaning_lasts(
  program: Program,
  types: [Type],
  before: [Value?],
  known: [Value?],
  id: TypeId,
  written: Notation,
  value: Value,
) {
  require knows_all_of(known, before)
  claim if means(program, types, before, id, written, value) {
    means(program, types, known, id, written, value)
  }

  if written.form is :changed(_, changes) {
    changes_last(program, types, before, known, id, changes, value)
    prove every base: Value {
      if alters_only(types, before, id, base, changes, value) {
        alters_only(types, known, id, base, changes, value)
      }
    } by {
      alterations_last(types, before, known, id, base, changes, value)
    }
  }
}
