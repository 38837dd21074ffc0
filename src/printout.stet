// Decides what `normalize` and `diff` print for each value. `each_text` is the only way in.
//
// A value is printed as changes to the base if it can be, and otherwise in full. Whatever is given
// whole is in normal form (normal_form.stet). So that the output reads back, a few values keep
// their written order (written_order.stet), and a few have their defaults spelled out
// (loops.stet). printer.stet lays out the text of what's decided here.
part normal_form, needs, written_order, loops

import graph
import ./comparing { Comparer }
import ./defaults { Defaults, is_spelled_out, keeps_no_default, leaves_out, restores_to }
import ./differences { Difference }
import ./omitting
import ./printer
import ./profiles { Checked }
import ./references { Crossings }
import ./restoring { has_every_default }
import ./sameness { mean_the_same }
import ./schema { Type }
import ./set_meaning { is_rearranged, is_sorted }
import ./shapes { TypeId }
import ./sorting
import ./source { Problem }
import ./syntax { ValueId }
import ./validity { belongs_to }
import ./values { Value }

// What to do with a field that has its default value.
pub type DefaultStyle = spell | omit

// Passes on the text of each value, along with its position in `ids`.
pub fn each_text<E>(
  checked: Checked,
  ids: [ValueId],
  base: ValueId?,
  style: DefaultStyle,
  handle: fn(Int, Str) fails E,
) {
  // Each value gets the style that was asked for, unless its text would then depend on itself.
  claim before Printout.text_in_full(printout, id, used) {
    ids.has(id) and (used == style or (style is :omit and printout.depends_on_itself(id, style)))
  }

  claim before Printout.text(_, id, used) { ids.has(id) and used == style }
  claim before Printout.new(_, printed, from) { printed == ids and from == base }

  var output = Printout(checked, ids, base)
  on_loops = output.on_loops(style)
  for index, id in ids {
    text = if on_loops.has(id) { output.text_in_full(id, :spell) } else { output.text(id, style) }
    handle(index, text)
  }
}

// One command's work. The last two fields keep what it learns about the lists that values share.
type Printout {
  checked: read Checked,
  ids: Set<ValueId>,
  base: ValueId?,
  sorted_defaults: Defaults,
  in_written_order: Set<ValueId> = Set(),  // the values that keep their written order
  comparer: Comparer,
  crossings: Crossings = Map(),
}
  claim has_every_default(@checked.types, @sorted_defaults)
  claim are_sorted_defaults_of(@checked, @sorted_defaults)
  claim identical(@comparer.types, @checked.types)
  claim identical(@comparer.defaults, @checked.resolved.defaults)
  claim references.are_right(@checked.types, @crossings)

fn Printout.new(checked: read Checked, ids: [ValueId], base: ValueId?) -> Printout {
  // No value keeps its written order unless some set is changed by position.
  claim if checked.resolved.changing_by_position.is_empty() { result.in_written_order.is_empty() }
  claim result.base == base and every id: ValueId { result.ids.has(id) == ids.has(id) }

  var printout = Printout {
    checked,
    ids: Set.of(ids),
    base,
    sorted_defaults: sort_defaults(checked),
    comparer: Comparer(checked.types, checked.resolved.values, checked.resolved.defaults),
  }

  printout.in_written_order = printout.find_written_order()
  printout
}

// The value as changes to the base if it can be written that way, and otherwise in full.
fn Printout.text(edit self, id: ValueId, style: DefaultStyle) -> Text {
  // What changes give whole gets that style too.
  claim before spell_or_omit(_, _, _, _, used) { used == style }

  base = @base else return @text_in_full(id, style)
  changes = @changes_from(base, id, style) else return @text_in_full(id, style)
  definitions = @checked.program.values
  printer.changes_text(@checked.types, definitions[id], definitions[base].name, changes)
}

fn Printout.text_in_full(edit self, id: ValueId, style: DefaultStyle) -> Text {
  require id < @checked.program.values.size and @checked.program.values[id].role is :named(_)
  claim never panics except ["deep recursion", "deep values", printer.Printer.item]
  claim terminates

  // This ties the text to the claims of `value_in_full`.
  claim any value: Value {
    @is_value_in_full(id, style, value)
      and result == printer.definition_text(@checked.types, @checked.program.values[id], value)
  }

  value = @value_in_full(id, style)
  printer.definition_text(@checked.types, @checked.program.values[id], value)
}

// What's printed for a definition that isn't given as changes.
fn Printout.value_in_full(edit self, id: ValueId, style: DefaultStyle) -> Value {
  require id < @checked.program.values.size
  claim @is_value_in_full(id, style, result)

  if @in_written_order.has(id) { return unsorted_form(@checked, id, style) }
  @sorted_form(@checked.program.values[id].type_id, @checked.resolved.values[id], style)
}

spec fn Printout.is_value_in_full(self, id: ValueId, style: DefaultStyle, value: Value) -> Bool {
  id < @checked.program.values.size
    and belongs_to(@checked.types, @checked.program.values[id].type_id, value)
    and if @in_written_order.has(id) {
      value == unsorted_form(@checked, id, style)
    } else {
      @is_sorted_form(
        @checked.program.values[id].type_id,
        @checked.resolved.values[id],
        style,
        value,
      )
    }
}

// Returns none if the value has to be printed in full.
fn Printout.changes_from(
  edit self,
  base: ValueId,
  id: ValueId,
  style: DefaultStyle,
) -> List<Difference>? {
  claim if result is some(changes) { differences.have_their_types(@checked.types, changes) }

  if id == base or @in_written_order.has(id) { return none }

  type_id = @checked.program.values[id].type_id
  before = try @fitted(base, id)
  after = @checked.resolved.values[id]
  var changes = List<Difference>()
  for found in try differences.between(edit @comparer, type_id, before, after) {
    whole = found.value.map(part => @sorted_form(found.type_id, part, style))
    changes.push(Difference { ..found, value: whole })
  }

  changes
}

// The base's value as the definition `id` would have it through a reference, if it fits.
fn Printout.fitted(edit self, base: ValueId, id: ValueId) -> Value? {
  claim if result is some(value) {
    belongs_to(@checked.types, @checked.program.values[id].type_id, value)
  }

  definitions = @checked.program.values
  references.convert(
    @checked.types,
    @checked.resolved.values[base],
    definitions[base].type_id,
    definitions[id].type_id,
    definitions[id].notation.place,
    edit @crossings,
  ) catch Problem(_) {
    return none
  }
}

fn Printout.default_ids(self) -> List<ValueId> { @checked.resolved.defaults.values.keys() }
