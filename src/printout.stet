// Turns checked values into text, with their sets sorted. Checking keeps them in written order,
// since that's how positions count.
part of profiles

// What one command works out for all the values that it prints.
pub type Printout {
  checked: read Checked,
  ids: Set<ValueId>,
  base: ValueId?,
  unread: List<Progress>,          // a reading from here finds all that a definition needs
  defaults: Defaults,              // with their sets sorted
  in_doubt: Set<ValueId> = Set(),  // the DEFAULTs whose order positions can't rely on
  held: Set<ValueId> = Set(),      // the values that keep their written order
}
  claim @checked.has_all(@defaults)

// With a base, values are printed as changes to it where they can be.
pub fn Checked.printout(self, ids: [ValueId], base: ValueId?, style: DefaultStyle) -> Printout {
  (defaults, unsorted) = @sorted_defaults()
  unread = List.filled(@program.values.size, Progress.pending)
  var printout = Printout { checked: self, ids: Set.of(ids), base, unread, defaults }

  used = printout.used_by_defaults()
  may_reorder = printout.may_reorder(used, unsorted)
  if may_reorder { printout.held = printout.counted_by(used) }

  // A base that isn't printed may be put in either normal form.
  if base is some(from) and (style is :omit or not ids.has(from)) {
    printout.in_doubt = if may_reorder { Set.of(@default_ids()) } else { unsorted }
  }

  printout
}

fn Checked.default_ids(self) -> List<ValueId> { @resolved.defaults.values.keys() }

// Also returns those that have a set out of order, once they're spelled out.
fn Checked.sorted_defaults(self) -> (Defaults, Set<ValueId>) {
  var filled = Defaults(), unsorted = Set<ValueId>()
  for id in @default_ids() {
    written = @resolved.values[id]
    inner = left_out(written)
    if not inner.all(other => filled.values.has(other)) {
      panic("a DEFAULT is read after those that it leaves out")
    }

    value = sorting.sorted(@types, filled, @program.values[id].type_id, written)
    if value != written or unsorted.has_any(inner) { unsorted.add(id) }
    filled.add(id, value)
  }

  (filled, unsorted)
}

// Whether it's this command's text that stands for the value, when the output is read back.
fn Printout.is_rewritten(self, id: ValueId) -> Bool { @ids.has(id) or @base == id }

fn Printout.sorted(self, type_id: TypeId, value: Value, twin: Value? = none) -> Value {
  sorting.sorted(@checked.types, @defaults, type_id, value, twin)
}

// What's printed for a definition in full.
fn Printout.in_full(self, id: ValueId, style: DefaultStyle) -> Value {
  if @held.has(id) { return @as_written(id, style) }

  @shown(@checked.program.values[id].type_id, @checked.resolved.values[id], style)
}

fn Printout.as_written(self, id: ValueId, style: DefaultStyle) -> Value {
  resolved = @checked.resolved
  @checked.in_style(
    resolved.defaults,
    @checked.program.values[id].type_id,
    resolved.values[id],
    style,
  )
}

// What's printed for a value, or for a part of one.
fn Printout.shown(self, type_id: TypeId, written: Value, style: DefaultStyle) -> Value {
  @checked.in_style(@defaults, type_id, @sorted(type_id, written), style)
}

pub fn Printout.normalized(self, id: ValueId, style: DefaultStyle) -> Text {
  require id < @checked.program.values.size and @checked.program.values[id].role is :named(_)
  claim never panics except ["deep recursion", "deep values", printer.Printer.item]

  // This ties the text to the claims of `in_full`.
  claim result
    == printer.definition_text(@checked.types, @checked.program.values[id], @in_full(id, style))

  printer.definition_text(@checked.types, @checked.program.values[id], @in_full(id, style))
}

// The value as changes to the base if it can be written that way, and otherwise in normal form.
pub fn Printout.text(self, id: ValueId, style: DefaultStyle) -> Text {
  base = @base else return @normalized(id, style)
  changes = @changes_from(base, id, style) else return @normalized(id, style)
  definitions = @checked.program.values
  printer.changes_text(@checked.types, definitions[id], definitions[base].name, changes)
}

fn Printout.changes_from(
  self,
  base: ValueId,
  id: ValueId,
  style: DefaultStyle,
) -> List<Difference>? {
  claim if result is some(changes) { differences.have_their_types(@checked.types, changes) }

  if id == base or @held.has(id) or @held.has(base) { return none }

  written = @checked.resolved.values[id]
  written_base = @checked.resolved.values[base]
  base_type = @checked.program.values[base].type_id
  definition = @checked.program.values[id]
  if not differences.are_comparable(
    try @checked.fitted(written_base, base_type, definition),
    written,
  ) {
    return none
  }

  // Positions are those of the base's normal form, so it's sorted under its own type.
  before =
    try @checked.fitted(@sorted(base_type, written_base, twin: written), base_type, definition)
  after = @sorted(definition.type_id, written, twin: written_base)
  var changes = List<Difference>()
  for found in differences.between(
    @checked.types, @defaults, @in_doubt, definition.type_id, before, after,
  ) {
    whole = found.value.map(part => @shown(found.type_id, part, style))
    changes.push(Difference { ..found, value: whole })
  }

  changes
}

// The value as the definition would have it through a reference, if it fits.
fn Checked.fitted(self, value: Value, from: TypeId, definition: Definition) -> Value? {
  proved require validity.belongs_to(@types, from, value)

  references.convert(
    @types, value, from, definition.type_id, definition.notation.place,
  ) catch Problem(_) {
    return none
  }
}
