// When two values mean the same. This is for claims, and is written apart from comparing.stet.
part sameness_proofs

import ./defaults { Defaults, restores_to }
import ./restoring { has_every_default }
import ./schema { Type }
import ./set_meaning { is_rearranged }
import ./shapes { TypeId }
import ./validity { belongs_to }
import ./values { Field, Value }

// With their defaults spelled out, they're the same value but for the order of its sets.
pub spec fn mean_the_same(
  types: [Type],
  defaults: Defaults,
  id: TypeId,
  first: Value,
  second: Value,
) -> Bool {
  every one: Value {
    every other: Value {
      if restores_to(defaults.values, first, one) and restores_to(defaults.values, second, other) {
        are_alike(types, id, one, other)
      }
    }
  }
}

// Two values whose defaults are spelled out differ at most in the order of their sets.
pub spec fn are_alike(types: [Type], id: TypeId, first: Value, second: Value) -> Bool {
  first == second
    or (id < types.size and match first {
      :simple(_) => false
      :choice(name, inner) => second is :choice(same_name, other)
        and same_name == name
        and types[id].shape is :choice(alternatives)
        and alternatives.get(name) is some(chosen)
        and are_alike(types, chosen.type_id, inner, other)
      :record(fields) => second is :record(others)
        and types[id].shape is :record(members, _)
        and others.size == fields.size
        and members.size == fields.size
        and every at in 0..fields.size {
          if fields[at].value is some(inner) {
            others[at].value is some(other)
              and are_alike(types, members.value_at(at).type_id, inner, other)
          } else {
            others[at].value is none
          }
        }
      :list(_, items) => second is :list(_, others)
        and types[id].shape is :list(element, _)
        and others.size == items.size
        and ((every at in 0..items.size {
          are_alike(types, element.type_id, items[at], others[at])
        })
          or any common: Value {
            is_rearranged(types, id, first, common) and is_rearranged(types, id, second, common)
          })
    })
}

// None stands for a part that's absent.
pub spec fn is_same_part(
  types: [Type],
  defaults: Defaults,
  id: TypeId,
  first: Value?,
  second: Value?,
) -> Bool {
  if first is some(one) and second is some(other) {
    mean_the_same(types, defaults, id, one, other)
  } else {
    first is none and second is none
  }
}

pub spec fn value_or_default(written: [Value], field: Field) -> Value? {
  if field.value is none and field.default is some(id) and id < written.size {
    written[id]
  } else {
    field.value
  }
}

// Lists of one size mean the same if `unequal` is empty. In a SEQUENCE OF, it has every position
// that they differ at.
pub spec fn are_only_changes(
  types: [Type],
  defaults: Defaults,
  id: TypeId,
  first: Value,
  second: Value,
  unequal: [Size],
) -> Bool {
  if id < types.size and first is :list(_, ones) and second is :list(_, others) {
    (if ones.size == others.size and unequal.size == 0 {
      mean_the_same(types, defaults, id, first, second)
    })
      and if types[id].shape is :list(element, :sequence) {
        every at in 0..min(ones.size, others.size) {
          unequal.has(at) or mean_the_same(types, defaults, element.type_id, ones[at], others[at])
        }
      }
  }
}

// Spelled out, the value can be rearranged into `sorted`.
pub spec fn sorts_to(
  types: [Type],
  filled: Defaults,
  id: TypeId,
  value: Value,
  sorted: Value,
) -> Bool {
  every full: Value {
    if restores_to(filled.values, value, full) { is_rearranged(types, id, full, sorted) }
  }
}
