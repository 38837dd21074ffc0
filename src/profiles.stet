// The whole job, from the files' bytes to checked values. It uses no ports.
part loops

import graph
import ./defaults { has_field_with, is_spelled_out, keeps_no_default, leaves_out, restores_to }
import ./differences { Difference }
import ./parser
import ./printer
import ./reader { Progress }
import ./references
import ./resolver { Resolved }
import ./restoring
import ./schema { Schema }
import ./shapes { TypeId }
import ./source { Problem, Rejected, Source }
import ./syntax { Program, ValueId }
import ./validity
import ./values { Value }

// Only `check` makes one, so whatever is printed has been checked.
pub type Checked { program: Program, types: Schema, resolved: Resolved }
  claim schema.is_schema_of(@program, @types) and schema.follows_names(@program, @types)
  claim resolver.are_values_of(@program, @types, @resolved.values)
  claim resolver.has_every_default(@program, @types, @resolved)

// What to do with a field that has its default value.
pub type DefaultStyle = spell | omit

// Each stage needs the one before it to be free of problems.
pub fn check(sources: [Source]) -> Checked {
  program = parser.parse(sources)
  types = schema.resolve(program)
  resolved = resolver.read_all(program, types)
  Checked { program, types, resolved }
}

// The values that are defined in the source at `first_file`, or in a later one.
pub fn Checked.values_from(self, first_file: Size) -> List<ValueId> {
  @program.value_names.filter_map((_, named) => if named.place.file >= first_file {
    named.id
  } else {
    none
  })
}

pub fn Checked.value_named(self, name: Text) -> ValueId? { @program.value_names.get(name)?.id }

pub fn Checked.normalized(self, id: ValueId, style: DefaultStyle) -> Text {
  require id < @program.values.size and @program.values[id].role is :named(_)
  claim never panics except ["deep recursion", "deep values", printer.Printer.item]

  // This ties the text to the claims of `in_style`.
  claim result == printer.definition_text(
    @types,
    @program.values[id],
    @in_style(@program.values[id].type_id, @resolved.values[id], style),
  )

  definition = @program.values[id]
  printer.definition_text(
    @types,
    definition,
    @in_style(definition.type_id, @resolved.values[id], style),
  )
}

// The value as changes to `base` if it can be written that way, and otherwise in normal form.
pub fn Checked.compared(self, id: ValueId, base: ValueId, style: DefaultStyle) -> Text {
  changes = @changes_from(base, id, style) else return @normalized(id, style)
  printer.changes_text(@types, @program.values[id], @program.values[base].name, changes)
}

fn Checked.changes_from(
  self,
  base: ValueId,
  id: ValueId,
  style: DefaultStyle,
) -> List<Difference>? {
  claim if result is some(changes) { differences.have_their_types(@types, changes) }

  if id == base { return none }

  definition = @program.values[id]
  fitted = references.convert(
    @types,
    @resolved.values[base],
    @program.values[base].type_id,
    definition.type_id,
    definition.notation.place,
  ) catch Problem(_) {
    return none
  }

  value = @resolved.values[id]
  if not differences.are_comparable(fitted, value) { return none }

  var changes = List<Difference>()
  for found in differences.between(@types, @resolved.defaults, definition.type_id, fitted, value) {
    whole = found.value.map(written => @in_style(found.type_id, written, style))
    changes.push(Difference { ..found, value: whole })
  }

  changes
}

// What's printed for a value, or for a part of one.
fn Checked.in_style(self, type_id: TypeId, written: Value, style: DefaultStyle) -> Value {
  proved require validity.belongs_to(@types, type_id, written)
  claim never panics except ["deep recursion", "deep values"]
  claim terminates
  claim validity.belongs_to(@types, type_id, result)

  // Spelling out adds every default to what was written, and changes nothing else.
  claim if style is :spell {
    is_spelled_out(result) and restores_to(@resolved.defaults.values, written, result)
  }

  // Omitting leaves no default, and restoring gives back the value that's spelled out.
  claim if style is :omit {
    keeps_no_default(@resolved.defaults.values, @spelled_out(type_id, written), result)
      and @resolved.defaults.can_restore(result)
      and @resolved.defaults.restore(result) == @spelled_out(type_id, written)
  }

  full = @spelled_out(type_id, written)
  if style is :spell { return full }

  proof every_default_is_there(self, type_id, full)
  short = @resolved.defaults.omit(full)
  proof restoring.omitting_keeps_type(@types, @resolved.defaults.values, type_id, short, full)
  short
}

fn Checked.spelled_out(self, type_id: TypeId, written: Value) -> Value {
  proved require validity.belongs_to(@types, type_id, written)
  claim validity.belongs_to(@types, type_id, result)

  proof every_default_is_there(self, type_id, written)
  full = @resolved.defaults.restore(written)
  proof restoring.restoring_keeps_type(
    @program.values, @types, @resolved.defaults.values, type_id, written, full,
  )
  full
}

// No value of a declared type needs a DEFAULT that's missing.
proof fn every_default_is_there(checked: Checked, type_id: TypeId, value: Value) {
  require validity.belongs_to(checked.types, type_id, value)
  claim checked.resolved.defaults.can_restore(value) and checked.resolved.defaults.can_omit(value)

  // Its fields only name DEFAULTs that were declared, and each of those was read.
  prove every id: ValueId {
    if has_field_with(value, id) or leaves_out(value, id) {
      checked.resolved.defaults.values.has(id)
    }
  } by {
    restoring.defaults_are_declared(checked.program.values, checked.types, type_id, value, id)
  }
}
