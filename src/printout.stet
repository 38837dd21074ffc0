// Prepares checked values for printing, with their sets sorted. Checking keeps them in written
// order, since that's how positions count.
part of profiles

// What one command works out for all the values that it prints.
type Printout {
  checked: read Checked,
  ids: Set<ValueId>,
  base: ValueId?,
  unread: List<Progress>,  // a reading from here finds all that a definition needs
  sorted_defaults: Defaults,
  held: Set<ValueId> = Set(),  // the values that keep their written order
}
  claim has_every_default(@checked.types, @sorted_defaults)
    and @checked.are_rearranged(@sorted_defaults)
  claim @unread.size == @checked.program.values.size and every each in @unread { each is :pending }

// Passes on the text of each value, along with its position in `ids`. With a base, values are
// printed as changes to it where they can be.
pub fn Checked.each_text<E>(
  self,
  ids: [ValueId],
  base: ValueId?,
  style: DefaultStyle,
  handle: fn(Int, Str) fails E,
) {
  // Each value gets the style that was asked for, unless its text would then depend on itself.
  claim before Writer.normalized(used_writer, id, used) {
    ids.has(id)
      and (used == style or (style is :omit and used_writer.printout.depends_on_itself(id, style)))
  }

  claim before Writer.text(_, id, used) { ids.has(id) and used == style }
  claim before Checked.printout(_, printed, from) { printed == ids and from == base }

  printout = @printout(ids, base)
  on_loops = printout.on_loops(style)
  var writer = printout.writer()
  for index, id in ids {
    text = if on_loops.has(id) { writer.normalized(id, :spell) } else { writer.text(id, style) }
    handle(index, text)
  }
}

fn Checked.printout(self, ids: [ValueId], base: ValueId?) -> Printout {
  // Nothing escapes sorting unless a change names an item of a set.
  claim if @resolved.counting.is_empty() { result.held.is_empty() }
  claim result.base == base and every id: ValueId { result.ids.has(id) == ids.has(id) }

  sorted_defaults = @sort_defaults()
  unread = List.filled(@program.values.size, Progress.pending)
  var printout = Printout { checked: self, ids: Set.of(ids), base, unread, sorted_defaults }

  used = printout.relied_on()
  counted = printout.counted_by(used)
  if not counted.is_empty() and printout.may_reorder(used) { printout.held = counted }
  printout
}

fn Checked.default_ids(self) -> List<ValueId> { @resolved.defaults.values.keys() }

// Each DEFAULT is as it was written, but for the order of its sets, with its own spelled out.
spec fn Checked.are_rearranged(self, filled: Defaults) -> Bool {
  every id, full in filled.values {
    id < @program.values.size and any short: Value {
      is_rearranged(@types, @program.values[id].type_id, @resolved.values[id], short)
        and restores_to(filled.values, short, full)
    }
  }
}

fn Checked.sort_defaults(self) -> Defaults {
  claim has_every_default(@types, result) and @are_rearranged(result)

  var filled = Defaults()
  ids = @default_ids()
  for at, id in ids {
    invariant restoring.suit_fields(@types, filled.values)
    invariant every done in ids[..at] { filled.values.has(done) }
    invariant @are_rearranged(filled)
      and every later in at..ids.size { not filled.values.has(ids[later]) }

    written = @resolved.values[id]
    if not left_out(written).all(other => filled.values.has(other)) {
      panic("a DEFAULT is read after those that it leaves out")
    }

    value = sorting.sorted(@types, filled, @program.values[id].type_id, written)
    spec before = filled.values
    filled.add(id, value)
    proof restoring.restoring_lasts(before, filled.values)
    proof restoring.restoring_keeps_type(
      @types,
      before,
      @program.values[id].type_id,
      value,
      filled.values[id],
    )
  }

  filled
}

// A base that isn't printed may be read back as it was written, or in either normal form.
fn Printout.unprinted_base(self) -> ValueId? {
  if @base is some(from) and not @ids.has(from) { from } else { none }
}

fn Printout.sorted(self, type_id: TypeId, value: Value) -> Value {
  proved require validity.belongs_to(@checked.types, type_id, value)
  claim is_rearranged(@checked.types, type_id, value, result)
  claim is_sorted(@checked.types, @sorted_defaults, type_id, result)

  proof restoring.no_default_is_missing(@checked.types, @sorted_defaults, type_id, value)
  sorting.sorted(@checked.types, @sorted_defaults, type_id, value)
}

fn Printout.as_written(self, id: ValueId, style: DefaultStyle) -> Value {
  require id < @checked.program.values.size

  resolved = @checked.resolved
  @checked.in_style(
    resolved.defaults,
    @checked.program.values[id].type_id,
    resolved.values[id],
    style,
  )
}

fn Printout.sorted_in_style(self, type_id: TypeId, written: Value, style: DefaultStyle) -> Value {
  proved require validity.belongs_to(@checked.types, type_id, written)
  claim validity.belongs_to(@checked.types, type_id, result)

  @checked.in_style(@sorted_defaults, type_id, @sorted(type_id, written), style)
}

// These two are for looking at one value ahead of time.
fn Printout.in_full(self, id: ValueId, style: DefaultStyle) -> Value {
  var writer = @writer()
  writer.in_full(id, style)
}

fn Printout.changes_from(
  self,
  base: ValueId,
  id: ValueId,
  style: DefaultStyle,
) -> List<Difference>? {
  var writer = @writer()
  writer.changes_from(base, id, style)
}

// The base's value as the definition `id` would have it through a reference, if it fits.
fn Checked.fitted(self, base: ValueId, id: ValueId, edit crossings: Crossings) -> Value? {
  proved require references.are_right(@types, crossings)
  claim references.are_right(@types, crossings)
  claim if result is some(value) {
    validity.belongs_to(@types, @program.values[id].type_id, value)
  }

  definition = @program.values[id]
  references.convert(
    @types,
    @resolved.values[base],
    @program.values[base].type_id,
    definition.type_id,
    definition.notation.place,
    edit crossings,
  ) catch Problem(_) {
    return none
  }
}
