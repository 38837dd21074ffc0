// Proofs of how spelling out and omitting defaults go with a value's type. There's no code here.
import ./defaults { has_field_with, leaves_out, restores_to }
import ./schema { Type }
import ./shapes { TypeId }
import ./syntax { Definition, ValueId }
import ./validity { belongs_to }
import ./values { Value }

pub spec fn are_linked(definitions: [Definition], types: [Type]) -> Bool {
  every id in 0..types.size { syntax.has_defaults_for(definitions, types[id].shape) }
}

pub spec fn have_their_types(
  definitions: [Definition],
  types: [Type],
  filled: Map<ValueId, Value>,
) -> Bool {
  every id, value in filled {
    id < definitions.size and belongs_to(types, definitions[id].type_id, value)
  }
}

// Each DEFAULT that's there belongs to the type of every field that has it.
pub spec fn suit_fields(types: [Type], filled: Map<ValueId, Value>) -> Bool {
  every id in 0..types.size {
    if types[id].shape is :record(fields, _) {
      every _, field in fields {
        if field.presence is :default(key) and filled.get(key) is some(value) {
          belongs_to(types, field.type_id, value)
        }
      }
    }
  }
}

pub proof fn filling_keeps_type(
  types: [Type],
  filled: Map<ValueId, Value>,
  type_id: TypeId,
  short: Value,
  full: Value,
) {
  require suit_fields(types, filled)
  claim if restores_to(filled, short, full) and belongs_to(types, type_id, short) {
    belongs_to(types, type_id, full)
  }
}

// Whatever a value's fields have as a default is a DEFAULT that was declared.
pub proof fn defaults_are_declared(
  definitions: [Definition],
  types: [Type],
  type_id: TypeId,
  value: Value,
  id: ValueId,
) {
  require are_linked(definitions, types)
  claim if belongs_to(types, type_id, value)
      and (has_field_with(value, id) or leaves_out(value, id)) {
    id < definitions.size and definitions[id].role is :default
  }
}

pub proof fn restoring_keeps_type(
  definitions: [Definition],
  types: [Type],
  filled: Map<ValueId, Value>,
  type_id: TypeId,
  short: Value,
  full: Value,
) {
  require are_linked(definitions, types) and have_their_types(definitions, types, filled)
  claim if restores_to(filled, short, full) and belongs_to(types, type_id, short) {
    belongs_to(types, type_id, full)
  }
}

pub proof fn omitting_keeps_type(
  types: [Type],
  filled: Map<ValueId, Value>,
  type_id: TypeId,
  short: Value,
  full: Value,
) {
  claim if restores_to(filled, short, full) and belongs_to(types, type_id, full) {
    belongs_to(types, type_id, short)
  }
}

// Adding another default doesn't change how a value is restored.
pub proof fn restoring_lasts(before: Map<ValueId, Value>, after: Map<ValueId, Value>) {
  require every id, value in before { after.get(id) == value }
  claim every short: Value {
    every full: Value {
      if restores_to(before, short, full) { restores_to(after, short, full) }
    }
  } by {
    one_restoring_lasts(before, after, short, full)
  }
}

proof fn one_restoring_lasts(
  before: Map<ValueId, Value>,
  after: Map<ValueId, Value>,
  short: Value,
  full: Value,
) {
  require every id, value in before { after.get(id) == value }
  claim if restores_to(before, short, full) { restores_to(after, short, full) }
}
