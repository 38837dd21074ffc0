// The whole job, from the files' bytes to checked values. It uses no ports.
part printout, reordering, loops, writer

import graph
import ./comparing { Comparer }
import ./defaults { Defaults, is_spelled_out, keeps_no_default, leaves_out, restores_to }
import ./differences { Difference }
import ./omitting
import ./parser
import ./printer
import ./reader { Progress }
import ./references { Crossings }
import ./resolver { Resolved }
import ./restoring { has_every_default }
import ./sameness
import ./schema { Schema }
import ./set_meaning { is_rearranged, is_sorted }
import ./shapes { TypeId }
import ./sorting
import ./source { Problem, Rejected, Source }
import ./syntax { Program, ValueId }
import ./validity
import ./values { Value }

// Only `check` makes one, so whatever is printed has been checked.
pub type Checked { program: Program, types: Schema, resolved: Resolved }
  claim schema.is_schema_of(@program, @types) and schema.follows_names(@program, @types)
  claim resolver.are_values_of(@program, @types, @resolved.values)
  claim schema.are_defaults_linked(@program.values, @types)
  claim has_every_default(@types, @resolved.defaults)
    and @resolved.defaults.come_from(@resolved.values)

// What to do with a field that has its default value.
pub type DefaultStyle = spell | omit

// Each stage needs the one before it to be free of problems.
pub fn check(sources: [Source]) -> Checked {
  program = parser.parse(sources)
  types = schema.resolve(program)
  resolved = resolver.read_all(program, types)
  Checked { program, types, resolved }
}

// The values that are defined in the source at `first_file`, or in a later one.
pub fn Checked.values_from(self, first_file: Size) -> List<ValueId> {
  @program.value_names.filter_map((_, named) => if named.place.file >= first_file {
    named.id
  } else {
    none
  })
}

pub fn Checked.value_named(self, name: Text) -> ValueId? { @program.value_names.get(name)?.id }

// The value with its defaults spelled out or omitted.
fn Checked.in_style(
  self,
  filled: Defaults,
  type_id: TypeId,
  written: Value,
  style: DefaultStyle,
) -> Value {
  proved require has_every_default(@types, filled) and validity.belongs_to(@types, type_id, written)
  claim never panics except ["deep recursion", "deep values"]
  claim terminates
  claim validity.belongs_to(@types, type_id, result)

  // Spelling out adds every default to what was written, and changes nothing else.
  claim if style is :spell {
    is_spelled_out(result) and restores_to(filled.values, written, result)
  }

  // Omitting leaves no default, and restoring gives back the value that's spelled out.
  claim if style is :omit {
    keeps_no_default(filled.values, @spelled_out(filled, type_id, written), result)
      and filled.can_restore(result)
      and filled.restore(result) == @spelled_out(filled, type_id, written)
  }

  full = @spelled_out(filled, type_id, written)
  if style is :spell { return full }

  proof restoring.no_default_is_missing(@types, filled, type_id, full)
  short = omitting.omit(filled, full)
  proof restoring.omitting_keeps_type(@types, filled.values, type_id, short, full)
  short
}

fn Checked.spelled_out(self, filled: Defaults, type_id: TypeId, written: Value) -> Value {
  proved require has_every_default(@types, filled) and validity.belongs_to(@types, type_id, written)
  claim validity.belongs_to(@types, type_id, result)

  proof restoring.no_default_is_missing(@types, filled, type_id, written)
  full = filled.restore(written)
  proof restoring.restoring_keeps_type(@types, filled.values, type_id, written, full)
  full
}
