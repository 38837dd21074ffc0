// Works out the text of each value that's printed.
part of profiles

// It keeps what it learns about the lists that values share, so use one for a whole command.
pub type Writer {
  pub readonly printout: read Printout,
  comparer: Comparer,
  crossings: Crossings = Map(),
}
  claim identical(@comparer.types, @printout.checked.types)
  claim identical(@comparer.defaults, @printout.checked.resolved.defaults)
  claim references.are_right(@printout.checked.types, @crossings)

pub fn Printout.writer(self) -> Writer {
  resolved = @checked.resolved
  Writer { printout: self, comparer: Comparer(@checked.types, resolved.values, resolved.defaults) }
}

// The value as changes to the base if it can be written that way, and otherwise in normal form.
pub fn Writer.text(edit self, id: ValueId, style: DefaultStyle) -> Text {
  // What changes give whole gets that style too.
  claim before Checked.in_style(_, _, _, _, used) { used == style }

  base = @printout.base else return @normalized(id, style)
  changes = @changes_from(base, id, style) else return @normalized(id, style)
  definitions = @printout.checked.program.values
  printer.changes_text(@printout.checked.types, definitions[id], definitions[base].name, changes)
}

pub fn Writer.normalized(edit self, id: ValueId, style: DefaultStyle) -> Text {
  require @printout.checked.program.values.get(id)?.role is some(:named(_))

  value = @in_full(id, style)
  printer.definition_text(@printout.checked.types, @printout.checked.program.values[id], value)
}

// What's printed for a definition in full.
fn Writer.in_full(edit self, id: ValueId, style: DefaultStyle) -> Value {
  require id < @printout.checked.program.values.size

  if @printout.held.has(id) { return @printout.as_written(id, style) }

  checked = @printout.checked
  @shown(checked.program.values[id].type_id, checked.resolved.values[id], style)
}

// What's printed for a value, or for a part of one.
fn Writer.shown(edit self, type_id: TypeId, written: Value, style: DefaultStyle) -> Value {
  proved require validity.belongs_to(@printout.checked.types, type_id, written)

  // A large field that will be omitted is dropped first, so that it's never sorted or spelled out.
  kept = if style is :omit { @comparer.without_defaults(type_id, written) } else { written }
  @printout.checked.in_style(@printout.defaults, type_id, @printout.sorted(type_id, kept), style)
}

fn Writer.changes_from(
  edit self,
  base: ValueId,
  id: ValueId,
  style: DefaultStyle,
) -> List<Difference>? {
  claim if result is some(changes) {
    differences.have_their_types(@printout.checked.types, changes)
  }

  if id == base or @printout.held.has(id) { return none }

  checked = @printout.checked
  type_id = checked.program.values[id].type_id
  before = try checked.fitted(base, id, edit @crossings)
  var changes = List<Difference>()
  for found in try differences.between(
    edit @comparer,
    type_id,
    before,
    checked.resolved.values[id],
  ) {
    whole = found.value.map(part => @shown(found.type_id, part, style))
    changes.push(Difference { ..found, value: whole })
  }

  changes
}
