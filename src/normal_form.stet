// Puts a value in the form that it's printed in: its sets are sorted, and then its defaults are
// spelled out or omitted. Checking leaves sets in written order, since that's how positions count.
part of printout

// The normal form of a value, or of a part of one.
fn Printout.sorted_form(edit self, type_id: TypeId, written: Value, style: DefaultStyle) -> Value {
  proved require belongs_to(@checked.types, type_id, written)
  claim belongs_to(@checked.types, type_id, result)
  claim @is_sorted_form(type_id, written, style, result)

  types = @checked.types
  kept = if style is :omit { omitting.trim(edit @comparer, type_id, written) } else { written }
  sorted = sort_sets(types, @sorted_defaults, type_id, kept)
  spell_or_omit(types, @sorted_defaults, type_id, sorted, style)
}

// This ties `value` to the claims of `sort_sets` and `spell_or_omit`. Under :omit, they may start
// from another value that means the same as `written`.
spec fn Printout.is_sorted_form(
  self,
  type_id: TypeId,
  written: Value,
  style: DefaultStyle,
  value: Value,
) -> Bool {
  types = @checked.types
  any kept: Value {
    belongs_to(types, type_id, kept)
      and (if style is :spell {
        kept == written
      } else {
        mean_the_same(types, @checked.resolved.defaults, type_id, written, kept)
      })
      and value == spell_or_omit(
        types,
        @sorted_defaults,
        type_id,
        sort_sets(types, @sorted_defaults, type_id, kept),
        style,
      )
  }
}

// The form of a definition that keeps its written order, as do the DEFAULTs that fill it in.
fn unsorted_form(checked: Checked, id: ValueId, style: DefaultStyle) -> Value {
  require id < checked.program.values.size

  type_id = checked.program.values[id].type_id
  written = checked.resolved.values[id]
  spell_or_omit(checked.types, checked.resolved.defaults, type_id, written, style)
}

fn sort_sets(types: [Type], sorted_defaults: Defaults, type_id: TypeId, value: Value) -> Value {
  proved require has_every_default(types, sorted_defaults) and belongs_to(types, type_id, value)
  claim belongs_to(types, type_id, result)
  claim is_rearranged(types, type_id, value, result)
  claim is_sorted(types, sorted_defaults, type_id, result)

  proof restoring.no_default_is_missing(types, sorted_defaults, type_id, value)
  sorting.sorted(types, sorted_defaults, type_id, value)
}

// The value with its defaults spelled out or omitted.
fn spell_or_omit(
  types: [Type],
  filled: Defaults,
  type_id: TypeId,
  written: Value,
  style: DefaultStyle,
) -> Value {
  proved require has_every_default(types, filled) and belongs_to(types, type_id, written)
  claim never panics except ["deep recursion", "deep values"]
  claim terminates
  claim belongs_to(types, type_id, result)

  // Spelling out adds every default to what was written, and changes nothing else.
  claim if style is :spell {
    is_spelled_out(result) and restores_to(filled.values, written, result)
  }

  // Omitting leaves no default, and restoring gives back the value that's spelled out.
  claim if style is :omit {
    keeps_no_default(filled.values, spelled_out(types, filled, type_id, written), result)
      and filled.can_restore(result)
      and filled.restore(result) == spelled_out(types, filled, type_id, written)
  }

  full = spelled_out(types, filled, type_id, written)
  if style is :spell { return full }

  proof restoring.no_default_is_missing(types, filled, type_id, full)
  short = omitting.omit(filled, full)
  proof restoring.omitting_keeps_type(types, filled.values, type_id, short, full)
  short
}

fn spelled_out(types: [Type], filled: Defaults, type_id: TypeId, written: Value) -> Value {
  proved require has_every_default(types, filled) and belongs_to(types, type_id, written)
  claim belongs_to(types, type_id, result)

  proof restoring.no_default_is_missing(types, filled, type_id, written)
  full = filled.restore(written)
  proof restoring.restoring_keeps_type(types, filled.values, type_id, written, full)
  full
}

// Each DEFAULT is as it was written, but for the order of its sets, with its own spelled out.
spec fn are_sorted_defaults_of(checked: Checked, filled: Defaults) -> Bool {
  every id, full in filled.values {
    id < checked.program.values.size and any short: Value {
      is_rearranged(
        checked.types,
        checked.program.values[id].type_id,
        checked.resolved.values[id],
        short,
      ) and restores_to(filled.values, short, full)
    }
  }
}

fn sort_defaults(checked: Checked) -> Defaults {
  claim has_every_default(checked.types, result) and are_sorted_defaults_of(checked, result)

  var filled = Defaults()
  ids = checked.resolved.defaults.values.keys()
  for at, id in ids {
    invariant restoring.suit_fields(checked.types, filled.values)
    invariant every done in ids[..at] { filled.values.has(done) }
    invariant are_sorted_defaults_of(checked, filled)
      and every later in at..ids.size { not filled.values.has(ids[later]) }

    written = checked.resolved.values[id]
    if not left_out(written).all(other => filled.values.has(other)) {
      panic("a DEFAULT is read after those that it leaves out")
    }

    value = sorting.sorted(checked.types, filled, checked.program.values[id].type_id, written)
    spec before = filled.values
    filled.add(id, value)
    proof restoring.restoring_lasts(before, filled.values)
    proof restoring.restoring_keeps_type(
      checked.types,
      before,
      checked.program.values[id].type_id,
      value,
      filled.values[id],
    )
  }

  filled
}
