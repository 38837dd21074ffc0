// Reads every value definition, each after those that it depends on.
import ./reader { Progress }
import ./schema { Type }
import ./source { Problem, Rejected }
import ./syntax { Program, ValueId }
import ./values { Value }

// Returns a value for each ValueId. This keeps its own stack, so references can chain without
// limit.
pub fn read_all(program: Program, types: [Type]) -> List<Value> {
  var progress = List.filled(program.values.size, Progress.pending), problems = List<Problem>()
  var stack = List<ValueId>()
  for id in reverse 0..program.values.size { stack.push(id) }

  while stack.pop() is some(id) {
    if progress[id] is :known(_) | :broken { continue }

    progress[id] = :started
    reading = reader.read_definition(program, types, progress, id)
    if reading.needs.is_empty() {
      progress[id] = if reading.known is some(known) { :known(known) } else { :broken }
      problems.extend(reading.problems)
    } else {
      // One reading finds all that it needs, so no definition is read more than twice.
      stack.push(id)
      stack.extend(reading.needs)
    }
  }

  if not problems.is_empty() { fail Rejected { problems } }

  progress.map(each => {
    :known(known) = each else panic("a broken value was reported")
    known.value
  })
}
