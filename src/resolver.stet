// Reads every value definition, each after those that it depends on.
import ./defaults { Defaults, leaves_out, restores_to }
import ./meaning
import ./reader { Progress, known_values }
import ./references { Crossings }
import ./restoring
import ./schema { Type }
import ./source { Problem, Rejected }
import ./syntax { Program, ValueId }
import ./validity
import ./values { Value }

pub data Resolved {
  values: List<Value>,                 // for each ValueId, with only the fields that were written
  needs: List<List<ValueId>>,          // for each ValueId, the definitions that it's written with
  defaults: Defaults,                  // spelled out, with their sets in written order
  changing_by_position: Set<ValueId>,  // the definitions that change a set by position
}

// Each definition has the value that its notation means under its declared type, and that value
// belongs to the type.
pub spec fn are_values_of(program: Program, types: [Type], values: [Value]) -> Bool {
  values.size == program.values.size and every id in 0..values.size {
    is_value_of(program, types, values.map(each => some(each)), id, values[id])
  }
}

pub spec fn is_value_of(
  program: Program,
  types: [Type],
  known: [Value?],
  id: Int,
  value: Value,
) -> Bool {
  0 <= id < program.values.size
    and validity.belongs_to(types, program.values[id].type_id, value)
    and meaning.means(
      program,
      types,
      known,
      program.values[id].type_id,
      program.values[id].notation,
      value,
    )
}

// Just the DEFAULTs that have been read are there, each as it was written but spelled out.
spec fn are_defaults_so_far(program: Program, known: [Value?], defaults: Defaults) -> Bool {
  known.size == program.values.size
    and (every id, _ in defaults.values { id < known.size })
    and every id in 0..known.size {
      if program.values[id].role is :default and known[id] is some(written) {
        defaults.values.has(id) and restores_to(defaults.values, written, defaults.values[id])
      } else {
        not defaults.values.has(id)
      }
    }
}

spec fn are_values_so_far(program: Program, types: [Type], known: [Value?]) -> Bool {
  known.size == program.values.size and every id in 0..known.size {
    if known[id] is some(value) { is_value_of(program, types, known, id, value) }
  }
}

proof fn values_last(program: Program, types: [Type], before: [Value?], known: [Value?]) {
  require meaning.knows_all_of(known, before) and known.size == program.values.size
  require every id in 0..known.size {
    if known[id] is some(value) { is_value_of(program, types, before, id, value) }
  }

  claim are_values_so_far(program, types, known)

  prove every id in 0..known.size {
    if known[id] is some(value) { is_value_of(program, types, known, id, value) }
  } by {
    if known[id] is some(value) {
      meaning.meaning_lasts(
        program,
        types,
        before,
        known,
        program.values[id].type_id,
        program.values[id].notation,
        value,
      )
    }
  }
}

// This keeps its own stack, so references can chain without limit.
pub fn read_all(program: Program, types: [Type]) -> Resolved {
  proved require program.is_linked() and schema.is_schema_of(program, types)
  claim if succeeds { are_values_of(program, types, result.values) }
  claim if succeeds { restoring.has_every_default(types, result.defaults) }
  claim if succeeds {
    result.defaults.come_from(result.values) and every id, definition in program.values {
      result.defaults.values.has(id) == (definition.role is :default)
    }
  }

  var progress = List.filled(program.values.size, Progress.pending), problems = List<Problem>()
  var defaults = Defaults(), changing_by_position = Set<ValueId>(), stack = List<ValueId>()
  var needs = List.filled(program.values.size, List<ValueId>()), crossings: Crossings = Map()
  for id in reverse 0..program.values.size { stack.push(id) }

  prove schema.are_defaults_linked(program.values, types)
  while stack.pop() is some(id) {
    invariant reader.is_sound(program, types, progress) and references.are_right(types, crossings)
    invariant are_values_so_far(program, types, known_values(progress))
    invariant are_defaults_so_far(program, known_values(progress), defaults)
    invariant restoring.suit_fields(types, defaults.values)

    if progress[id] is :known(_) | :broken { continue }

    spec earlier = known_values(progress)
    progress[id] = :started
    prove known_values(progress) == earlier
    reading = reader.read_definition(program, types, progress, id, edit crossings)
    pending = reading.needs.filter(other => progress[other] is :pending)
    if pending.is_empty() {
      progress[id] = if reading.known is some(known) { :known(known) } else { :broken }
      proof values_last(program, types, earlier, known_values(progress))
      problems.extend(reading.problems)
      if reading.changes_by_position { changing_by_position.add(id) }
      if program.values[id].role is :default and reading.known is some(known) {
        spec before = defaults.values
        spec type_id = program.values[id].type_id
        prove defaults.can_restore(known.value) by {
          prove every other: ValueId {
            if leaves_out(known.value, other) { before.has(other) }
          } by {
            restoring.defaults_are_declared(program.values, types, type_id, known.value, other)
          }
        }

        defaults.add(id, known.value)
        proof restoring.restoring_keeps_type(
          types,
          before,
          type_id,
          known.value,
          defaults.values[id],
        )
        proof restoring.restoring_lasts(before, defaults.values)
      }

      needs[id] = reading.needs
    } else {
      // One reading finds all that it needs, so no definition is read more than twice.
      stack.push(id)
      stack.extend(pending)
    }
  }

  if not problems.is_empty() { fail Rejected { problems } }

  values = progress.map(each => {
    :known(known) = each else panic("a broken value was reported")
    known.value
  })

  prove values.map(each => some(each)) == known_values(progress)
  Resolved { values, needs, defaults, changing_by_position }
}
