// Turns checked values into text, with their sets sorted. Checking keeps them in written order,
// since that's how positions count.
part of profiles

// What one command works out for all the values that it prints.
pub type Printout {
  checked: read Checked,
  ids: Set<ValueId>,
  base: ValueId?,
  unread: List<Progress>,      // a reading from here finds all that a definition needs
  defaults: Defaults,          // with their sets sorted
  held: Set<ValueId> = Set(),  // the values that keep their written order
}
  claim @checked.has_all(@defaults) and @checked.are_rearranged(@defaults)
  claim differences.has_defaults_for(@checked.types, @defaults)
  claim @unread.size == @checked.program.values.size and every each in @unread { each is :pending }

// With a base, values are printed as changes to it where they can be.
pub fn Checked.printout(self, ids: [ValueId], base: ValueId?) -> Printout {
  // Nothing escapes sorting unless a change names an item of a set.
  claim if @resolved.counting.is_empty() { result.held.is_empty() }
  claim result.base == base and every id: ValueId { result.ids.has(id) == ids.has(id) }

  defaults = @sorted_defaults()
  unread = List.filled(@program.values.size, Progress.pending)
  var printout = Printout { checked: self, ids: Set.of(ids), base, unread, defaults }

  used = printout.relied_on()
  if printout.may_reorder(used) { printout.held = printout.counted_by(used) }
  printout
}

fn Checked.default_ids(self) -> List<ValueId> { @resolved.defaults.values.keys() }

// Each DEFAULT is as it was written, but for the order of its sets, with its own spelled out.
spec fn Checked.are_rearranged(self, filled: Defaults) -> Bool {
  every id, full in filled.values {
    id < @program.values.size and any short: Value {
      is_rearranged(@types, @program.values[id].type_id, @resolved.values[id], short)
        and restores_to(filled.values, short, full)
    }
  }
}

fn Checked.sorted_defaults(self) -> Defaults {
  claim @has_all(result) and @are_rearranged(result)

  var filled = Defaults()
  ids = @default_ids()
  for at, id in ids {
    invariant restoring.have_their_types(@program.values, @types, filled.values)
    invariant every done in ids[..at] { filled.values.has(done) }
    invariant @are_rearranged(filled)
      and every later in at..ids.size { not filled.values.has(ids[later]) }

    written = @resolved.values[id]
    if not left_out(written).all(other => filled.values.has(other)) {
      panic("a DEFAULT is read after those that it leaves out")
    }

    value = sorting.sorted(@types, filled, @program.values[id].type_id, written)
    spec before = filled.values
    filled.add(id, value)
    proof restoring.restoring_lasts(before, filled.values)
    proof restoring.filling_keeps_type(
      @types,
      before,
      @program.values[id].type_id,
      value,
      filled.values[id],
    )
  }

  filled
}

// A base that isn't printed may be read back as it was written, or in either normal form.
fn Printout.unprinted_base(self) -> ValueId? {
  if @base is some(from) and not @ids.has(from) { from } else { none }
}

fn Printout.sorted(self, type_id: TypeId, value: Value) -> Value {
  proved require validity.belongs_to(@checked.types, type_id, value)
  claim is_rearranged(@checked.types, type_id, value, result)
  claim is_sorted(@checked.types, @defaults, type_id, result)

  proof every_default_is_there(@checked, @defaults, type_id, value)
  sorting.sorted(@checked.types, @defaults, type_id, value)
}

// What's printed for a definition in full.
fn Printout.in_full(self, id: ValueId, style: DefaultStyle) -> Value {
  require id < @checked.program.values.size

  // This ties the value to the claims of `sorted` and `in_style`.
  spec type_id = @checked.program.values[id].type_id
  spec written = @checked.resolved.values[id]
  claim result
    == if @held.has(id) {
      @checked.in_style(@checked.resolved.defaults, type_id, written, style)
    } else {
      @checked.in_style(@defaults, type_id, @sorted(type_id, written), style)
    }

  if @held.has(id) { return @as_written(id, style) }

  @shown(@checked.program.values[id].type_id, @checked.resolved.values[id], style)
}

fn Printout.as_written(self, id: ValueId, style: DefaultStyle) -> Value {
  resolved = @checked.resolved
  @checked.in_style(
    resolved.defaults,
    @checked.program.values[id].type_id,
    resolved.values[id],
    style,
  )
}

// What's printed for a value, or for a part of one.
fn Printout.shown(self, type_id: TypeId, written: Value, style: DefaultStyle) -> Value {
  proved require validity.belongs_to(@checked.types, type_id, written)

  @checked.in_style(@defaults, type_id, @sorted(type_id, written), style)
}

pub fn Printout.normalized(self, id: ValueId, style: DefaultStyle) -> Text {
  require id < @checked.program.values.size and @checked.program.values[id].role is :named(_)
  claim never panics except ["deep recursion", "deep values", printer.Printer.item]

  // This ties the text to the claims of `in_full`.
  claim result
    == printer.definition_text(@checked.types, @checked.program.values[id], @in_full(id, style))

  printer.definition_text(@checked.types, @checked.program.values[id], @in_full(id, style))
}

// The value as changes to the base if it can be written that way, and otherwise in normal form.
pub fn Printout.text(self, id: ValueId, style: DefaultStyle) -> Text {
  // What changes give whole gets that style too.
  claim before Checked.in_style(_, _, _, _, used) { used == style }

  base = @base else return @normalized(id, style)
  changes = @changes_from(base, id, style) else return @normalized(id, style)
  definitions = @checked.program.values
  printer.changes_text(@checked.types, definitions[id], definitions[base].name, changes)
}

fn Printout.changes_from(
  self,
  base: ValueId,
  id: ValueId,
  style: DefaultStyle,
) -> List<Difference>? {
  claim if result is some(changes) { differences.have_their_types(@checked.types, changes) }

  if id == base or @held.has(id) { return none }

  type_id = @checked.program.values[id].type_id
  before = try @checked.fitted(base, id)
  after = @checked.resolved.values[id]
  var changes = List<Difference>()
  for found in try differences.between(@checked.types, @defaults, type_id, before, after) {
    whole = found.value.map(part => @shown(found.type_id, part, style))
    changes.push(Difference { ..found, value: whole })
  }

  changes
}

// The base's value as the definition `id` would have it through a reference, if it fits.
fn Checked.fitted(self, base: ValueId, id: ValueId) -> Value? {
  definition = @program.values[id]
  var crossings: Crossings = Map()
  references.convert(
    @types,
    @resolved.values[base],
    @program.values[base].type_id,
    definition.type_id,
    definition.notation.place,
    edit crossings,
  ) catch Problem(_) {
    return none
  }
}
