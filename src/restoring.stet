// What the types need of their DEFAULTs, and proofs of how spelling out and omitting them go with a
// value's type. There's no code here.
import ./defaults { Defaults, has_field_with, leaves_out, restores_to }
import ./schema { Type }
import ./shapes { TypeId }
import ./syntax { Definition, ValueId }
import ./validity { belongs_to }
import ./values { Value }

// Every field's DEFAULT is there, and belongs to the field's type.
pub spec fn has_every_default(types: [Type], defaults: Defaults) -> Bool {
  suit_fields(types, defaults.values) and every id in 0..types.size {
    if types[id].shape is :record(fields, _) {
      every _, field in fields {
        if field.presence is :default(key) { defaults.values.has(key) }
      }
    }
  }
}

// The half of that which holds while DEFAULTs are still being added: each one that's there belongs
// to the type of every field that has it.
pub spec fn suit_fields(types: [Type], filled: Map<ValueId, Value>) -> Bool {
  every id in 0..types.size {
    if types[id].shape is :record(fields, _) {
      every _, field in fields {
        if field.presence is :default(key) and filled.get(key) is some(value) {
          belongs_to(types, field.type_id, value)
        }
      }
    }
  }
}

// No value of a declared type needs a DEFAULT that's missing.
pub proof fn no_default_is_missing(
  types: [Type],
  defaults: Defaults,
  type_id: TypeId,
  value: Value,
) {
  require has_every_default(types, defaults)
  claim if belongs_to(types, type_id, value) {
    defaults.can_restore(value) and defaults.can_omit(value)
  }
}

pub proof fn restoring_keeps_type(
  types: [Type],
  filled: Map<ValueId, Value>,
  type_id: TypeId,
  short: Value,
  full: Value,
) {
  require suit_fields(types, filled)
  claim if restores_to(filled, short, full) and belongs_to(types, type_id, short) {
    belongs_to(types, type_id, full)
  }
}

// Whatever a value's fields have as a default is a DEFAULT that was declared.
pub proof fn defaults_are_declared(
  definitions: [Definition],
  types: [Type],
  type_id: TypeId,
  value: Value,
  id: ValueId,
) {
  require schema.are_defaults_linked(definitions, types)
  claim if belongs_to(types, type_id, value)
      and (has_field_with(value, id) or leaves_out(value, id)) {
    id < definitions.size and definitions[id].role is :default
  }
}

pub proof fn omitting_keeps_type(
  types: [Type],
  filled: Map<ValueId, Value>,
  type_id: TypeId,
  short: Value,
  full: Value,
) {
  claim if restores_to(filled, short, full) and belongs_to(types, type_id, full) {
    belongs_to(types, type_id, short)
  }
}

// A DEFAULT belongs to its field's type as it's written, too.
pub proof fn written_defaults_keep_types(types: [Type], defaults: Defaults, written: [Value]) {
  require has_every_default(types, defaults) and defaults.come_from(written)
  claim every id in 0..types.size {
    if types[id].shape is :record(fields, _) {
      every _, field in fields {
        if field.presence is :default(key) { belongs_to(types, field.type_id, written[key]) }
      }
    }
  }

  prove every type_id: TypeId {
    every key, full in defaults.values {
      if belongs_to(types, type_id, full) { belongs_to(types, type_id, written[key]) }
    }
  } by {
    omitting_keeps_type(types, defaults.values, type_id, written[key], full)
  }
}

// Adding another default doesn't change how a value is restored.
pub proof fn restoring_lasts(before: Map<ValueId, Value>, after: Map<ValueId, Value>) {
  require every id, value in before { after.get(id) == value }
  claim every short: Value {
    every full: Value {
      if restores_to(before, short, full) { restores_to(after, short, full) }
    }
  } by {
    one_restoring_lasts(before, after, short, full)
  }
}

proof fn one_restoring_lasts(
  before: Map<ValueId, Value>,
  after: Map<ValueId, Value>,
  short: Value,
  full: Value,
) {
  require every id, value in before { after.get(id) == value }
  claim if restores_to(before, short, full) { restores_to(after, short, full) }
}
