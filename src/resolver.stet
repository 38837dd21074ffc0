// Reads every value definition, each after those that it depends on.
import ./defaults { Defaults }
import ./reader { Progress }
import ./schema { Type }
import ./source { Problem, Rejected }
import ./syntax { Program, ValueId }
import ./validity
import ./values { Value }

// `values` has one for each ValueId, with only the fields that were written.
pub data Resolved { values: List<Value>, defaults: Defaults }

// This keeps its own stack, so references can chain without limit.
pub fn read_all(program: Program, types: [Type]) -> Resolved {
  proved require schema.is_schema_of(program, types)
  claim if succeeds {
    result.values.size == program.values.size and every id, value in result.values {
      validity.belongs_to(types, program.values[id].type_id, value)
    }
  }

  var progress = List.filled(program.values.size, Progress.pending), problems = List<Problem>()
  var defaults = Defaults(), stack = List<ValueId>()
  for id in reverse 0..program.values.size { stack.push(id) }

  while stack.pop() is some(id) {
    invariant reader.is_sound(program, types, progress)

    if progress[id] is :known(_) | :broken { continue }

    progress[id] = :started
    reading = reader.read_definition(program, types, progress, id)
    if reading.needs.is_empty() {
      progress[id] = if reading.known is some(known) { :known(known) } else { :broken }
      problems.extend(reading.problems)
      if program.values[id].role is :default and reading.known is some(known) {
        defaults.add(id, known.value)
      }
    } else {
      // One reading finds all that it needs, so no definition is read more than twice.
      stack.push(id)
      stack.extend(reading.needs)
    }
  }

  if not problems.is_empty() { fail Rejected { problems } }

  values = progress.map(each => {
    :known(known) = each else panic("a broken value was reported")
    known.value
  })

  Resolved { values, defaults }
}
