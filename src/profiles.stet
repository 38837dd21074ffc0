// The whole job, from the files' bytes to checked values. It uses no ports.
import ./parser
import ./reader
import ./schema { Schema }
import ./source { Rejected, Source }
import ./syntax { Program }
import ./values { Value }

// Only `check` makes one, so whatever is printed has been checked.
pub type Checked { program: Program, types: Schema, values: List<Value> }

// Each stage needs the one before it to be free of problems.
pub fn check(sources: [Source]) -> Checked {
  program = parser.parse(sources)
  types = schema.resolve(program)
  readings = program.values.map(definition => reader.read_definition(types, definition))
  problems = readings.flat_map(reading => reading.problems)
  if not problems.is_empty() { fail Rejected { problems } }

  Checked { program, types, values: readings.filter_map(reading => reading.value) }
}
