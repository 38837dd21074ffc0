// The whole job, from the files' bytes to checked values. It uses no ports.
import ./defaults { has_field_with, is_spelled_out, keeps_no_default, leaves_out, restores_to }
import ./parser
import ./printer
import ./resolver { Resolved }
import ./restoring
import ./schema { Schema }
import ./shapes { TypeId }
import ./source { Rejected, Source }
import ./syntax { Program, ValueId }
import ./validity
import ./values { Value }

// Only `check` makes one, so whatever is printed has been checked.
pub type Checked { program: Program, types: Schema, resolved: Resolved }
  claim schema.is_schema_of(@program, @types) and schema.follows_names(@program, @types)
  claim resolver.are_values_of(@program, @types, @resolved.values)
  claim resolver.has_every_default(@program, @types, @resolved)

// What to do with a field that has its default value.
pub type DefaultStyle = spell | omit

// Each stage needs the one before it to be free of problems.
pub fn check(sources: [Source]) -> Checked {
  program = parser.parse(sources)
  types = schema.resolve(program)
  resolved = resolver.read_all(program, types)
  Checked { program, types, resolved }
}

// The values that are defined in the source at `first_file`, or in a later one.
pub fn Checked.values_from(self, first_file: Size) -> List<ValueId> {
  @program.value_names.filter_map((_, named) => if named.place.file >= first_file {
    named.id
  } else {
    none
  })
}

pub fn Checked.value_named(self, name: Text) -> ValueId? { @program.value_names.get(name)?.id }

pub fn Checked.normalized(self, id: ValueId, style: DefaultStyle) -> Text {
  require id < @program.values.size and @program.values[id].role is :named(_)
  claim never panics except ["deep recursion", "deep values", printer.Printer.item]

  // This ties the text to the claims of `in_style`.
  claim result == printer.definition_text(@types, @program.values[id], @in_style(id, style))

  printer.definition_text(@types, @program.values[id], @in_style(id, style))
}

// The value that's printed.
fn Checked.in_style(self, id: ValueId, style: DefaultStyle) -> Value {
  require id < @program.values.size
  claim never panics except ["deep recursion", "deep values"]
  claim terminates
  claim validity.belongs_to(@types, @program.values[id].type_id, result)

  // Spelling out adds every default to what was written, and changes nothing else.
  claim if style is :spell {
    is_spelled_out(result) and restores_to(@resolved.defaults.values, @resolved.values[id], result)
  }

  // Omitting leaves no default, and restoring gives back the value that's spelled out.
  claim if style is :omit {
    keeps_no_default(@resolved.defaults.values, @spelled_out(id), result)
      and @resolved.defaults.can_restore(result)
      and @resolved.defaults.restore(result) == @spelled_out(id)
  }

  full = @spelled_out(id)
  if style is :spell { return full }

  proof every_default_is_there(self, @program.values[id].type_id, full)
  short = @resolved.defaults.omit(full)
  proof restoring.omitting_keeps_type(
    @types,
    @resolved.defaults.values,
    @program.values[id].type_id,
    short,
    full,
  )
  short
}

fn Checked.spelled_out(self, id: ValueId) -> Value {
  require id < @program.values.size
  claim validity.belongs_to(@types, @program.values[id].type_id, result)

  spec type_id = @program.values[id].type_id
  proof every_default_is_there(self, type_id, @resolved.values[id])
  full = @resolved.defaults.restore(@resolved.values[id])
  proof restoring.restoring_keeps_type(
    @program.values,
    @types,
    @resolved.defaults.values,
    type_id,
    @resolved.values[id],
    full,
  )
  full
}

// No value of a declared type needs a DEFAULT that's missing.
proof fn every_default_is_there(checked: Checked, type_id: TypeId, value: Value) {
  require validity.belongs_to(checked.types, type_id, value)
  claim checked.resolved.defaults.can_restore(value) and checked.resolved.defaults.can_omit(value)

  // Its fields only name DEFAULTs that were declared, and each of those was read.
  prove every id: ValueId {
    if has_field_with(value, id) or leaves_out(value, id) {
      checked.resolved.defaults.values.has(id)
    }
  } by {
    restoring.defaults_are_declared(checked.program.values, checked.types, type_id, value, id)
  }
}
