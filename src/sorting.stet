// Puts the items of each SET OF in the order that they're printed in.
import big { Integer }
import ./defaults { Defaults }
import ./printer
import ./schema { Type }
import ./shapes { TypeId }
import ./values { Field, Value }

// Sorts the sets at every depth, and leaves absent fields absent. The sets in `defaults` have to be
// sorted already. `twin` is a value that this one is to be compared with. A part that it has too,
// or has no counterpart of, is left as it is. So what a variant shares is never gone through.
pub fn sorted(
  types: [Type],
  defaults: Defaults,
  type_id: TypeId,
  value: Value,
  twin: Value? = none,
) -> Value {
  if twin == value { return value }

  match (types[type_id].shape.value, value) {
    (_, :simple(_)) => value
    (:choice(alternatives), :choice(name, inner)) => {
      beside = twin.map(whole => chosen_in(whole, name) else inner.value)
      :choice(name, Frozen.of(sorted(types, defaults, alternatives[name].type_id, inner, beside)))
    }
    (:record(members, _), :record(fields)) => {
      var done = List<Field>()
      for at, field in fields.value {
        inner: Value? = match field.value {
          some(given) => sorted(
            types,
            defaults,
            members.value_at(at).type_id,
            given,
            part_beside(twin, at, given),
          )
          none => none
        }

        done.push(Field { default: field.default, value: inner })
      }

      :record(Frozen.of(done))
    }
    (:list(element, order), :list(items)) => {
      var done = List<Value>()
      for at, item in items.value {
        beside = if order is :set { none } else { part_beside(twin, at, item) }
        done.push(sorted(types, defaults, element.type_id, item, beside))
      }

      if order is :set and done.size > 1 { sort_items(types, defaults, element.type_id, edit done) }
      :list(Frozen.of(done))
    }
    else => panic("the value was read under this type")
  }
}

fn chosen_in(whole: Value, name: Str) -> Value? {
  if whole is :choice(chosen, inner) and chosen == name { inner.value } else { none }
}

// What `own` is compared with. That's itself if the twin has no such part, and none for a default.
fn part_beside(twin: Value?, at: Int, own: Value) -> Value? {
  match try twin {
    :record(fields) if fields.get(at) is some(field) => field.value
      else if field.default is none { some(own) } else { none }
    :list(items) => items.get(at) else own
    else => own
  }
}

fn sort_items(types: [Type], defaults: Defaults, type_id: TypeId, edit items: List<Value>) {
  if types[type_id].shape is :integer(_) {
    items.sort_with((a, b) => number_in(a).compare(number_in(b)) < 0)
  } else {
    items.sort_by(item => printer.value_text(types, type_id, defaults.restore(item)))
  }
}

fn number_in(item: Value) -> read Integer {
  :simple(:integer(number)) = item else panic("a number was read under this type")
  number
}
