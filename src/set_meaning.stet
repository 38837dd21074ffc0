// What it means to sort a value's sets. This is for claims, and is written apart from the code.
import ./defaults { Defaults }
import ./schema { Type }
import ./shapes { TypeId }
import ./sorting
import ./values { Value }

// `after` is `before`, but for the order of the items of a SET OF, at any depth.
pub spec fn is_rearranged(types: [Type], id: TypeId, before: Value, after: Value) -> Bool {
  after == before
    or (id < types.size and match before {
      :simple(_) => false
      :choice(name, inner) => after is :choice(same_name, moved)
        and same_name == name
        and types[id].shape is :choice(alternatives)
        and alternatives.get(name) is some(chosen)
        and is_rearranged(types, chosen.type_id, inner, moved)
      :record(fields) => after is :record(moved)
        and types[id].shape is :record(members, _)
        and moved.size == fields.size
        and members.size == fields.size
        and every at in 0..fields.size {
          moved[at].default == fields[at].default
            and if fields[at].value is some(inner) {
              moved[at].value is some(other)
                and is_rearranged(types, members.value_at(at).type_id, inner, other)
            } else {
              moved[at].value is none
            }
        }
      :list(_, items) => after is :list(_, moved)
        and types[id].shape is :list(element, order)
        and if order is :set {
          pair_off(types, element.type_id, items.value, items.size, moved.value)
        } else {
          moved.size == items.size and every at in 0..items.size {
            is_rearranged(types, element.type_id, items[at], moved[at])
          }
        }
    })
}

// Each of the first `count` items has a partner of its own in `moved`, and none is left over.
pub spec fn pair_off(
  types: [Type],
  id: TypeId,
  items: [Value],
  count: Int,
  moved: [Value],
) -> Bool {
  if not (0 < count <= items.size) { return count == 0 and moved.size == 0 }

  any at in 0..moved.size {
    is_rearranged(types, id, items[count - 1], moved[at])
      and pair_off(types, id, items, count - 1, moved.without(at))
  }
}

// Items that have partners in their own order still have them in any other.
pub proof fn any_order_pairs_off(
  types: [Type],
  id: TypeId,
  items: [Value],
  partners: [Value],
  moved: [Value],
) {
  require partners.size <= items.size and is_permutation(moved, partners)
  require every at in 0..partners.size { is_rearranged(types, id, items[at], partners[at]) }
  claim pair_off(types, id, items, partners.size, moved)
  decreases partners.size

  if partners.last() is some(last) {
    if moved.find(last) is some(at) {
      any_order_pairs_off(types, id, items, partners[..partners.size - 1], moved.without(at))
    }
  }
}

// Every SET OF in the value has its items in order, at any depth.
pub spec fn is_sorted(types: [Type], defaults: Defaults, id: TypeId, value: Value) -> Bool {
  id < types.size and match value {
    :simple(_) => true
    :choice(name, inner) => types[id].shape is :choice(alternatives)
      and alternatives.get(name) is some(chosen)
      and is_sorted(types, defaults, chosen.type_id, inner)
    :record(fields) => types[id].shape is :record(members, _)
      and members.size == fields.size
      and every at in 0..fields.size {
        if fields[at].value is some(inner) {
          is_sorted(types, defaults, members.value_at(at).type_id, inner)
        }
      }
    :list(_, items) => types[id].shape is :list(element, order)
      and (every item in items.value { is_sorted(types, defaults, element.type_id, item) })
      and if order is :set { are_in_order(types, defaults, element.type_id, items.value) }
  }
}

// Numbers rise, and other items go by their text with defaults spelled out.
pub spec fn are_in_order(types: [Type], defaults: Defaults, id: TypeId, items: [Value]) -> Bool {
  every later in 0..items.size {
    every at in 0..later {
      if id < types.size and types[id].shape is :integer(_) {
        items[at] is :simple(:integer(low))
          and items[later] is :simple(:integer(high))
          and low.value() <= high.value()
      } else {
        sorting.can_spell(types, defaults, id, items[at])
          and sorting.can_spell(types, defaults, id, items[later])
          and if sorting.spelled_text(types, defaults, id, items[at]) returns first
              and sorting.spelled_text(types, defaults, id, items[later]) returns second {
                first <= second
              }
      }
    }
  }
}
