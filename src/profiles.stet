// Checks the files' bytes, and gives the values that they define. It uses no ports.
import ./parser
import ./resolver { Resolved }
import ./restoring { has_every_default }
import ./schema { Schema }
import ./source { Source }
import ./syntax { Program, ValueId }

// Only `check` makes one, so whatever is printed has been checked.
pub type Checked {
  pub readonly program: Program,
  pub readonly types: Schema,
  pub readonly resolved: Resolved,
}
  claim schema.is_schema_of(@program, @types) and schema.follows_names(@program, @types)
  claim resolver.are_values_of(@program, @types, @resolved.values)
  claim schema.are_defaults_linked(@program.values, @types)
  claim has_every_default(@types, @resolved.defaults)
    and @resolved.defaults.come_from(@resolved.values)

// Each stage needs the one before it to be free of problems.
pub fn check(sources: [Source]) -> Checked {
  program = parser.parse(sources)
  types = schema.resolve(program)
  resolved = resolver.read_all(program, types)
  Checked { program, types, resolved }
}

// The values that are defined in the source at `first_file`, or in a later one.
pub fn Checked.values_from(self, first_file: Size) -> List<ValueId> {
  @program.value_names.filter_map((_, named) => if named.place.file >= first_file {
    named.id
  } else {
    none
  })
}

pub fn Checked.value_named(self, name: Text) -> ValueId? { @program.value_names.get(name)?.id }
