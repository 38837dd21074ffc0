// Proofs that two values mean the same if their parts do. There's no code here.
import ./defaults { Defaults, restores_to }
import ./restoring { has_every_default }
import ./schema { Type }
import ./set_meaning { are_alike, is_rearranged, mean_the_same }
import ./shapes { TypeId }
import ./validity { belongs_to }
import ./values { Field, Value }

// None stands for a part that's absent.
pub spec fn is_same_part(
  types: [Type],
  defaults: Defaults,
  id: TypeId,
  first: Value?,
  second: Value?,
) -> Bool {
  if first is some(one) and second is some(other) {
    mean_the_same(types, defaults, id, one, other)
  } else {
    first is none and second is none
  }
}

pub spec fn value_or_default(written: [Value], field: Field) -> Value? {
  if field.value is none and field.default is some(id) and id < written.size {
    written[id]
  } else {
    field.value
  }
}

// Lists of one size mean the same if `unequal` is empty. In a SEQUENCE OF, it has every position
// that they differ at.
pub spec fn are_only_changes(
  types: [Type],
  defaults: Defaults,
  id: TypeId,
  first: Value,
  second: Value,
  unequal: [Size],
) -> Bool {
  if id < types.size and first is :list(_, ones) and second is :list(_, others) {
    (if ones.size == others.size and unequal.size == 0 {
      mean_the_same(types, defaults, id, first, second)
    })
      and if types[id].shape is :list(element, :sequence) {
        every at in 0..min(ones.size, others.size) {
          unequal.has(at) or mean_the_same(types, defaults, element.type_id, ones[at], others[at])
        }
      }
  }
}

// Each field, item or alternative of one means the same as its counterpart in the other.
pub spec fn have_same_parts(
  types: [Type],
  written: [Value],
  defaults: Defaults,
  id: TypeId,
  first: Value,
  second: Value,
) -> Bool {
  id < types.size and match (types[id].shape.value, first, second) {
    (:record(members, _), :record(ones), :record(others)) => ones.size == members.size
      and others.size == members.size
      and every at in 0..members.size {
        is_same_part(
          types,
          defaults,
          members.value_at(at).type_id,
          value_or_default(written, ones[at]),
          value_or_default(written, others[at]),
        )
      }
    (:list(element, _), :list(_, ones), :list(_, others)) => ones.size == others.size
      and every at in 0..ones.size {
        mean_the_same(types, defaults, element.type_id, ones[at], others[at])
      }
    (:choice(alternatives), :choice(name, one), :choice(chosen, other)) => name == chosen
      and alternatives.get(name) is some(member)
      and mean_the_same(types, defaults, member.type_id, one, other)
    else => first is :simple(_) and first == second
  }
}

pub proof fn of_itself(types: [Type], filled: Defaults, id: TypeId, value: Value) {
  claim mean_the_same(types, filled, id, value, value)
}

pub proof fn by_parts(
  types: [Type],
  written: [Value],
  filled: Defaults,
  id: TypeId,
  first: Value,
  second: Value,
) {
  require has_every_default(types, filled) and filled.come_from(written)
  require belongs_to(types, id, first) and belongs_to(types, id, second)
  claim if have_same_parts(types, written, filled, id, first, second) {
    mean_the_same(types, filled, id, first, second)
  }
}

// Spelled out, the value can be rearranged into `sorted`.
pub spec fn sorts_to(
  types: [Type],
  filled: Defaults,
  id: TypeId,
  value: Value,
  sorted: Value,
) -> Bool {
  every full: Value {
    if restores_to(filled.values, value, full) { is_rearranged(types, id, full, sorted) }
  }
}

pub proof fn under_alias(
  types: [Type],
  filled: Defaults,
  id: TypeId,
  alias: TypeId,
  first: Value,
  second: Value,
) {
  claim if id < types.size
      and alias < types.size
      and identical(types[id].shape, types[alias].shape)
      and mean_the_same(types, filled, id, first, second) {
    mean_the_same(types, filled, alias, first, second)
  }

  if id >= types.size or alias >= types.size or not identical(types[id].shape, types[alias].shape) {
    return
  }

  prove every one: Value {
    every other: Value {
      is_rearranged(types, id, one, other) == is_rearranged(types, alias, one, other)
    }
  }
}
