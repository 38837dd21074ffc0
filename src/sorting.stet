// Puts the items of each SET OF in the order that they're printed in.
import ./defaults { Defaults }
import ./printer
import ./restoring
import ./schema { Type }
import ./set_meaning { are_in_order, is_rearranged, is_sorted }
import ./shapes { TypeId }
import ./validity { belongs_to }
import ./values { Field, Value }

// The value belongs to the type, and the DEFAULTs that it leaves out are there to spell it out.
pub spec fn can_spell(types: [Type], defaults: Defaults, type_id: TypeId, value: Value) -> Bool {
  belongs_to(types, type_id, value)
    and defaults.can_restore(value)
    and restoring.suit_fields(types, defaults.values)
}

// Sorts the sets at every depth, and leaves absent fields absent. The sets in `defaults` have to be
// sorted already.
pub fn sorted(types: [Type], defaults: Defaults, type_id: TypeId, value: Value) -> Value {
  proved require can_spell(types, defaults, type_id, value)
  claim never panics except ["deep recursion", printer.Printer.item]
  claim can_spell(types, defaults, type_id, result)

  // No item is lost, added or altered.
  claim is_rearranged(types, type_id, value, result)
  claim is_sorted(types, defaults, type_id, result)

  match (types[type_id].shape.value, value) {
    (_, :simple(_)) => value
    (:choice(alternatives), :choice(name, inner)) =>
      :choice(name, Frozen.of(sorted(types, defaults, alternatives[name].type_id, inner)))
    (:record(members, _), :record(fields)) => {
      var done = List<Field>()
      for at, field in fields.value {
        inner: Value? = match field.value {
          some(given) => sorted(types, defaults, members.value_at(at).type_id, given)
          none => none
        }

        done.push(Field { default: field.default, value: inner })
      }

      :record(Frozen.of(done))
    }
    (:list(element, order), :list(place, items)) => {
      var done = List<Value>()
      for item in items.value { done.push(sorted(types, defaults, element.type_id, item)) }

      spec partners = done
      if order is :set and done.size > 1 { sort_items(types, defaults, element.type_id, edit done) }
      proof set_meaning.any_order_pairs_off(types, element.type_id, items.value, partners, done)
      :list(place, Frozen.of(done))
    }
    else => panic("the value was read under this type")
  }
}

fn sort_items(types: [Type], defaults: Defaults, type_id: TypeId, edit items: List<Value>) {
  proved require type_id < types.size
    and every item in items { can_spell(types, defaults, type_id, item) }
  claim is_permutation(items, old items) and are_in_order(types, defaults, type_id, items)

  if types[type_id].shape is :integer(_) {
    items.sort_with(is_smaller)
  } else {
    var keyed = items.map(item => (spelled_text(types, defaults, type_id, item), item))
    keyed.sort_by(pair => pair.0[..])
    items = keyed.map(pair => pair.1)
  }
}

pub fn spelled_text(types: [Type], defaults: Defaults, type_id: TypeId, item: Value) -> Text {
  proved require can_spell(types, defaults, type_id, item)

  full = defaults.restore(item)
  proof restoring.restoring_keeps_type(types, defaults.values, type_id, item, full)
  printer.value_text(types, type_id, full)
}

fn is_smaller(a: Value, b: Value) -> Bool {
  a is :simple(:integer(low)) and b is :simple(:integer(high)) and low.compare(high) < 0
}
