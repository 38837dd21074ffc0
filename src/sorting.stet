// Puts the items of each SET OF in the order that they're printed in.
import ./defaults { Defaults }
import ./printer
import ./restoring
import ./schema { Type }
import ./set_meaning { are_in_order, is_rearranged, is_sorted }
import ./shapes { TypeId }
import ./validity { belongs_to }
import ./values { Field, Value }

// The value belongs to the type, and the DEFAULTs that it leaves out are there to spell it out.
pub spec fn can_spell(types: [Type], defaults: Defaults, type_id: TypeId, value: Value) -> Bool {
  belongs_to(types, type_id, value)
    and defaults.can_restore(value)
    and restoring.suit_fields(types, defaults.values)
}

// Sorts the sets at every depth, and leaves absent fields absent. The sets in `defaults` have to be
// sorted already. `twin` is a value that this one is to be compared with. A part that it has too,
// or has no counterpart of, is left as it is. So what a variant shares is never gone through.
pub fn sorted(
  types: [Type],
  defaults: Defaults,
  type_id: TypeId,
  value: Value,
  twin: Value? = none,
) -> Value {
  proved require can_spell(types, defaults, type_id, value)
  claim never panics except ["deep recursion", "deep values", printer.Printer.item]
  claim can_spell(types, defaults, type_id, result)

  // No item is lost, added or altered.
  claim is_rearranged(types, type_id, value, result)
  claim if twin is none { is_sorted(types, defaults, type_id, result) }

  if twin == value { return value }

  match (types[type_id].shape.value, value) {
    (_, :simple(_)) => value
    (:choice(alternatives), :choice(name, inner)) => {
      beside = twin.map(whole => chosen_in(whole, name) else inner.value)
      :choice(name, Frozen.of(sorted(types, defaults, alternatives[name].type_id, inner, beside)))
    }
    (:record(members, _), :record(fields)) => {
      var done = List<Field>()
      for at, field in fields.value {
        inner: Value? = match field.value {
          some(given) => sorted(
            types,
            defaults,
            members.value_at(at).type_id,
            given,
            part_beside(twin, at, given),
          )
          none => none
        }

        done.push(Field { default: field.default, value: inner })
      }

      :record(Frozen.of(done))
    }
    (:list(element, order), :list(items)) => {
      var done = List<Value>()
      for at, item in items.value {
        beside = if order is :set { none } else { part_beside(twin, at, item) }
        done.push(sorted(types, defaults, element.type_id, item, beside))
      }

      spec partners = done
      if order is :set and done.size > 1 { sort_items(types, defaults, element.type_id, edit done) }
      proof set_meaning.any_order_pairs_off(types, element.type_id, items.value, partners, done)
      :list(Frozen.of(done))
    }
    else => panic("the value was read under this type")
  }
}

fn chosen_in(whole: Value, name: Str) -> Value? {
  if whole is :choice(chosen, inner) and chosen == name { inner.value } else { none }
}

// What `own` is compared with. That's itself if the twin has no such part, and none for a default.
fn part_beside(twin: Value?, at: Int, own: Value) -> Value? {
  match try twin {
    :record(fields) if fields.get(at) is some(field) => field.value
      else if field.default is none { some(own) } else { none }
    :list(items) => items.get(at) else own
    else => own
  }
}

fn sort_items(types: [Type], defaults: Defaults, type_id: TypeId, edit items: List<Value>) {
  proved require type_id < types.size
    and every item in items { can_spell(types, defaults, type_id, item) }
  claim is_permutation(items, old items) and are_in_order(types, defaults, type_id, items)

  if types[type_id].shape is :integer(_) {
    items.sort_with(is_smaller)
  } else {
    var keyed = items.map(item => (spelled_text(types, defaults, type_id, item), item))
    keyed.sort_by(pair => pair.0[..])
    items = keyed.map(pair => pair.1)
  }
}

pub fn spelled_text(types: [Type], defaults: Defaults, type_id: TypeId, item: Value) -> Text {
  proved require can_spell(types, defaults, type_id, item)

  full = defaults.restore(item)
  proof restoring.filling_keeps_type(types, defaults.values, type_id, item, full)
  printer.value_text(types, type_id, full)
}

fn is_smaller(a: Value, b: Value) -> Bool {
  a is :simple(:integer(low)) and b is :simple(:integer(high)) and low.compare(high) < 0
}
