// Leaves out the fields that equal their DEFAULT.
//
// `omit` decides what's left out, and is proved to leave no default behind. But it needs the value
// sorted and spelled out, which would go through a large shared field again for each profile. So
// `trim` goes first, on the value as it's written, and drops such a field by the answers that a
// Comparer keeps. It's only there for speed, and is only proved to keep the value's meaning. It
// ignores the order of sets, so it's no use for a value that keeps its written order.
import ./comparing { Comparer }
import ./defaults { Defaults, is_spelled_out, keeps_no_default, restores_to }
import ./printer
import ./restoring
import ./sameness { value_or_default }
import ./shapes { TypeId }
import ./validity { belongs_to }
import ./values { Field, Value }

// Leaves out every field that equals its default, at any depth. It takes a value that's spelled
// out, so that a field is compared by what it means and not by how much of it was written.
pub fn omit(defaults: Defaults, value: Value) -> Value {
  proved require is_spelled_out(value) and defaults.can_omit(value)
  claim never panics except ["deep recursion", "deep values"]
  claim terminates
  claim defaults.can_restore(result)
  claim restores_to(defaults.values, result, value)
  claim keeps_no_default(defaults.values, value, result)

  match value {
    :simple(_) => value
    :choice(name, inner) => :choice(name, Frozen.of(omit(defaults, inner)))
    :list(_, items) => {
      var kept = List<Value>()
      for item in items.value { kept.push(omit(defaults, item)) }
      :list(none, Frozen.of(kept))
    }
    :record(fields) => {
      var kept = List<Field>()
      for field in fields.value {
        inner: Value? = match field.value {
          some(given) if field.default is some(id) and defaults.values[id] == given => none
          some(given) => omit(defaults, given)
          none => none
        }

        kept.push(Field { default: field.default, value: inner })
      }

      :record(Frozen.of(kept))
    }
  }
}

// Omitting defaults and then restoring them gives the same value.
pub proof fn omitting_loses_nothing(defaults: Defaults, full: Value) {
  require is_spelled_out(full) and defaults.can_omit(full)
  claim defaults.restore(omit(defaults, full)) == full
}

// Leaves out each field that means the same as its DEFAULT, at any depth.
pub fn trim(edit comparer: Comparer, type_id: TypeId, value: Value) -> Value {
  proved require belongs_to(comparer.types, type_id, value)
  claim never panics except ["deep recursion", "deep values", printer.Printer.item]
  claim terminates
  claim belongs_to(comparer.types, type_id, result)
  claim comparer.mean_the_same(type_id, value, result)

  types = comparer.types
  written = comparer.written
  proof restoring.written_defaults_keep_types(types, comparer.defaults, written)
  trimmed: Value = match (types[type_id].shape.value, value) {
    (_, :simple(_)) => value
    (:choice(alternatives), :choice(name, inner)) =>
      :choice(name, Frozen.of(trim(edit comparer, alternatives[name].type_id, inner)))
    (:record(members, _), :record(fields)) => {
      var kept = List<Field>()
      for at, field in fields.value {
        invariant kept.size == at and every done in 0..at {
          validity.has_default_of(members.value_at(done), kept[done])
            and comparer.mean_the_same(
              members.value_at(done).type_id,
              comparer.value_of(fields[done]),
              comparer.value_of(kept[done]),
            )
            and if kept[done].value is some(part) {
              belongs_to(types, members.value_at(done).type_id, part)
            } else {
              members.value_at(done).presence is not :required
            }
        }

        field_type = members.value_at(at).type_id
        proof sameness.of_itself(
          types,
          comparer.defaults,
          field_type,
          value_or_default(written, field) else value,
        )
        inner: Value? = match field.value {
          some(given)
            if field.default is some(id) and comparer.is_same(field_type, given, written[id]) =>
              none
          some(given) => trim(edit comparer, field_type, given)
          none => none
        }

        kept.push(Field { default: field.default, value: inner })
      }

      :record(Frozen.of(kept))
    }
    (:list(element, _), :list(place, items)) => {
      var kept = List<Value>()
      for at, item in items.value {
        invariant kept.size == at and every done in 0..at {
          belongs_to(types, element.type_id, kept[done])
            and comparer.mean_the_same(element.type_id, items[done], kept[done])
        }

        kept.push(trim(edit comparer, element.type_id, item))
      }

      :list(place, Frozen.of(kept))
    }
    else => panic("the value was read under this type")
  }

  proof sameness.by_parts(types, written, comparer.defaults, type_id, value, trimmed)
  trimmed
}
