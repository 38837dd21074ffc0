// Proofs that two values mean the same if their parts do. There's no code here.
part of sameness

// Each field, item or alternative of one means the same as its counterpart in the other.
pub spec fn have_same_parts(
  types: [Type],
  written: [Value],
  defaults: Defaults,
  id: TypeId,
  first: Value,
  second: Value,
) -> Bool {
  id < types.size and match (types[id].shape.value, first, second) {
    (:record(members, _), :record(ones), :record(others)) => ones.size == members.size
      and others.size == members.size
      and every at in 0..members.size {
        is_same_part(
          types,
          defaults,
          members.value_at(at).type_id,
          value_or_default(written, ones[at]),
          value_or_default(written, others[at]),
        )
      }
    (:list(element, _), :list(_, ones), :list(_, others)) => ones.size == others.size
      and every at in 0..ones.size {
        mean_the_same(types, defaults, element.type_id, ones[at], others[at])
      }
    (:choice(alternatives), :choice(name, one), :choice(chosen, other)) => name == chosen
      and alternatives.get(name) is some(member)
      and mean_the_same(types, defaults, member.type_id, one, other)
    else => first is :simple(_) and first == second
  }
}

pub proof fn of_itself(types: [Type], filled: Defaults, id: TypeId, value: Value) {
  claim mean_the_same(types, filled, id, value, value)
}

pub proof fn by_parts(
  types: [Type],
  written: [Value],
  filled: Defaults,
  id: TypeId,
  first: Value,
  second: Value,
) {
  require has_every_default(types, filled) and filled.come_from(written)
  require belongs_to(types, id, first) and belongs_to(types, id, second)
  claim if have_same_parts(types, written, filled, id, first, second) {
    mean_the_same(types, filled, id, first, second)
  }
}

pub proof fn under_alias(
  types: [Type],
  filled: Defaults,
  id: TypeId,
  alias: TypeId,
  first: Value,
  second: Value,
) {
  claim if id < types.size
      and alias < types.size
      and identical(types[id].shape, types[alias].shape)
      and mean_the_same(types, filled, id, first, second) {
    mean_the_same(types, filled, alias, first, second)
  }

  if id >= types.size or alias >= types.size or not identical(types[id].shape, types[alias].shape) {
    return
  }

  prove every one: Value {
    every other: Value {
      is_rearranged(types, id, one, other) == is_rearranged(types, alias, one, other)
    }
  }
}
