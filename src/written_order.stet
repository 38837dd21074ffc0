// Finds the printed values that keep their written order, because one of their sets may be changed
// by position when the output is read back. Here, sorting `x` would turn the DEFAULT from { 1, 2 }
// into { 2, 3 }:
//
//     T ::= SET { s S DEFAULT x WITH { [0] ABSENT } }
//     x S ::= { 3, 1, 2 }
part of printout

fn Printout.find_written_order(edit self) -> Set<ValueId> {
  claim if @checked.resolved.changing_by_position.is_empty() { result.is_empty() }

  read_with = @read_with()
  changed = @changed_by_position(read_with)
  if changed.is_empty() or @is_written_in_sorted_order(read_with) { Set() } else { changed }
}

// The printed values whose sets may be changed by position in one of these definitions.
fn Printout.changed_by_position(self, read_with: Set<ValueId>) -> Set<ValueId> {
  claim if @checked.resolved.changing_by_position.is_empty() { result.is_empty() }

  changing =
    read_with.filter(id => @checked.resolved.changing_by_position.has(id) and not @ids.has(id))
  reached = graph.reachable(changing.keys(), id => @needs_for_order(id))
  prove if reached.size > 0 { changing.has(reached.keys()[0]) }
  reached.filter(id => @ids.has(id))
}

// If so, sorting moves nothing that these definitions are made from. A value that's printed as
// changes gets the base's order for the sets that it leaves unchanged, so the base has to be in
// order under that value's type too.
fn Printout.is_written_in_sorted_order(edit self, read_with: Set<ValueId>) -> Bool {
  printed = read_with.filter(id => @ids.has(id))
  if not (@default_ids() + printed.keys()).all(id => @is_in_order(id)) { return false }

  base = @base else return true
  printed.all(id => @is_base_in_order_for(base, id)) and @is_in_order(base)
}

fn Printout.is_in_order(self, id: ValueId) -> Bool {
  written = @checked.resolved.values[id]
  sort_sets(@checked.types, @sorted_defaults, @checked.program.values[id].type_id, written)
    == written
}

fn Printout.is_base_in_order_for(edit self, base: ValueId, id: ValueId) -> Bool {
  fitted = @fitted(base, id) else return true
  sort_sets(@checked.types, @sorted_defaults, @checked.program.values[id].type_id, fitted) == fitted
}
