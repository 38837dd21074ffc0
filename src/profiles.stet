// The whole job, from the files' bytes to checked values. It uses no ports.
import ./parser
import ./schema { Schema }
import ./source { Source }
import ./syntax { Program }

// Only `check` makes one, so whatever is printed has been checked.
pub type Checked { program: Program, types: Schema }

// Each stage needs the one before it to be free of problems.
pub fn check(sources: [Source]) -> Checked {
  program = parser.parse(sources)
  types = schema.resolve(program)
  Checked { program, types }
}
