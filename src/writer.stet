// Works out the text of each value that's printed.
part of profiles

// It keeps what it learns about the lists that values share, so use one for a whole command.
type Writer { printout: read Printout, comparer: Comparer, crossings: Crossings = Map() }
  claim identical(@comparer.types, @printout.checked.types)
  claim identical(@comparer.defaults, @printout.checked.resolved.defaults)
  claim references.are_right(@printout.checked.types, @crossings)

fn Printout.writer(self) -> Writer {
  resolved = @checked.resolved
  Writer { printout: self, comparer: Comparer(@checked.types, resolved.values, resolved.defaults) }
}

// The value as changes to the base if it can be written that way, and otherwise in normal form.
fn Writer.text(edit self, id: ValueId, style: DefaultStyle) -> Text {
  // What changes give whole gets that style too.
  claim before Checked.in_style(_, _, _, _, used) { used == style }

  base = @printout.base else return @normalized(id, style)
  changes = @changes_from(base, id, style) else return @normalized(id, style)
  definitions = @printout.checked.program.values
  printer.changes_text(@printout.checked.types, definitions[id], definitions[base].name, changes)
}

fn Writer.normalized(edit self, id: ValueId, style: DefaultStyle) -> Text {
  require id < @printout.checked.program.values.size
    and @printout.checked.program.values[id].role is :named(_)
  claim never panics except ["deep recursion", "deep values", printer.Printer.item]

  // This ties the text to the claims of `in_full`.
  claim any value: Value {
    @printout.is_in_full(id, style, value)
      and result == printer.definition_text(
        @printout.checked.types,
        @printout.checked.program.values[id],
        value,
      )
  }

  value = @in_full(id, style)
  printer.definition_text(@printout.checked.types, @printout.checked.program.values[id], value)
}

// This ties what's printed for a definition to the claims of `sorted` and `in_style`.
spec fn Printout.is_in_full(self, id: ValueId, style: DefaultStyle, value: Value) -> Bool {
  id < @checked.program.values.size
    and validity.belongs_to(@checked.types, @checked.program.values[id].type_id, value)
    and if @held.has(id) {
      value == @as_written(id, style)
    } else {
      @is_shown(@checked.program.values[id].type_id, @checked.resolved.values[id], style, value)
    }
}

// `value` is `written` once it's sorted and put in that style. Under :omit, that may start from
// another value that means the same.
spec fn Printout.is_shown(
  self,
  type_id: TypeId,
  written: Value,
  style: DefaultStyle,
  value: Value,
) -> Bool {
  any kept: Value {
    validity.belongs_to(@checked.types, type_id, kept)
      and (if style is :spell {
        kept == written
      } else {
        sameness.mean_the_same(@checked.types, @checked.resolved.defaults, type_id, written, kept)
      })
      and value == @sorted_in_style(type_id, kept, style)
  }
}

// What's printed for a definition in full.
fn Writer.in_full(edit self, id: ValueId, style: DefaultStyle) -> Value {
  require id < @printout.checked.program.values.size
  claim @printout.is_in_full(id, style, result)

  if @printout.held.has(id) { return @printout.as_written(id, style) }

  checked = @printout.checked
  @shown(checked.program.values[id].type_id, checked.resolved.values[id], style)
}

// What's printed for a value, or for a part of one.
fn Writer.shown(edit self, type_id: TypeId, written: Value, style: DefaultStyle) -> Value {
  proved require validity.belongs_to(@printout.checked.types, type_id, written)
  claim validity.belongs_to(@printout.checked.types, type_id, result)
  claim @printout.is_shown(type_id, written, style, result)

  // A large field that will be omitted is dropped first, so that it's never sorted or spelled out.
  kept = if style is :omit { omitting.trim(edit @comparer, type_id, written) } else { written }
  @printout.sorted_in_style(type_id, kept, style)
}

fn Writer.changes_from(
  edit self,
  base: ValueId,
  id: ValueId,
  style: DefaultStyle,
) -> List<Difference>? {
  claim if result is some(changes) {
    differences.have_their_types(@printout.checked.types, changes)
  }

  if id == base or @printout.held.has(id) { return none }

  checked = @printout.checked
  type_id = checked.program.values[id].type_id
  before = try checked.fitted(base, id, edit @crossings)
  var changes = List<Difference>()
  for found in try differences.between(
    edit @comparer,
    type_id,
    before,
    checked.resolved.values[id],
  ) {
    whole = found.value.map(part => @shown(found.type_id, part, style))
    changes.push(Difference { ..found, value: whole })
  }

  changes
}
