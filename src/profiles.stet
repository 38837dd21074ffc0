// The whole job, from the files' bytes to checked values. It uses no ports.
import ./parser
import ./printer
import ./resolver { Resolved }
import ./schema { Schema }
import ./source { Rejected, Source }
import ./syntax { Program, ValueId }
import ./values { Value }

// Only `check` makes one, so whatever is printed has been checked.
pub type Checked { program: Program, types: Schema, resolved: Resolved }
  claim resolver.are_values_of(@program, @types, @resolved.values)

// What to do with a field that has its default value.
pub type DefaultStyle = spell | omit

// Each stage needs the one before it to be free of problems.
pub fn check(sources: [Source]) -> Checked {
  program = parser.parse(sources)
  types = schema.resolve(program)
  resolved = resolver.read_all(program, types)
  Checked { program, types, resolved }
}

// The values that are defined in the source at `first_file`, or in a later one.
pub fn Checked.values_from(self, first_file: Size) -> List<ValueId> {
  @program.value_names.filter_map((_, named) => if named.place.file >= first_file {
    named.id
  } else {
    none
  })
}

pub fn Checked.value_named(self, name: Text) -> ValueId? { @program.value_names.get(name)?.id }

pub fn Checked.normalized(self, id: ValueId, style: DefaultStyle) -> Text {
  full = @resolved.defaults.restore(@resolved.values[id])
  shown = if style is :omit { @resolved.defaults.omit(full) } else { full }
  printer.definition_text(@types, @program.values[id], shown)
}
