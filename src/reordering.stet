// Finds what sorting a printed value would do to a DEFAULT or a base that's made from it, when the
// output is read back. Here, sorting `x` would turn the DEFAULT from { 1, 2 } into { 2, 3 }:
//
//     T ::= SET { s S DEFAULT x WITH { [0] ABSENT } }
//     x S ::= { 3, 1, 2 }
part of printout

// The definitions that the output is read with: the DEFAULTs, the base, and all that they're made
// from, as far as the first printed values.
fn Printout.relied_on(self) -> Set<ValueId> {
  var starts = @default_ids()
  if @unprinted_base() is some(from) { starts.push(from) }
  graph.reachable(starts, id => if @ids.has(id) { [] } else { @written_needs(id) })
}

// If not, all of those read back just as they are now.
fn Printout.may_reorder(edit self, used: Set<ValueId>) -> Bool {
  printed = used.filter(id => @ids.has(id))
  @default_ids().any(id => @is_unsorted(id, id))
    or printed.any(id => @is_unsorted(id, id) or (@base is some(from) and @is_unsorted(from, id)))
    or (@base is some(from) and @is_unsorted(from, from))
}

// Whether the value of `id` has a set out of order, if it's used under the type of `user`. A value
// that's printed as changes gets the base's order for the sets that it leaves unchanged.
fn Printout.is_unsorted(edit self, id: ValueId, user: ValueId) -> Bool {
  written = @fitted(id, user) else return false
  sort_sets(@checked.types, @sorted_defaults, @checked.program.values[user].type_id, written)
    != written
}

// The printed values whose items those definitions may count. The DEFAULTs of such a value's
// fields have to keep their order too, since that decides whether a field is left out.
fn Printout.counted_by(self, used: Set<ValueId>) -> Set<ValueId> {
  claim if @checked.resolved.counting.is_empty() { result.is_empty() }

  counting = used.filter(id => @checked.resolved.counting.has(id) and not @ids.has(id))
  reached = graph.reachable(counting.keys(), id => @order_sources(id))
  prove if reached.size > 0 { counting.has(reached.keys()[0]) }
  reached.filter(id => @ids.has(id))
}

// The definitions that the order of this one's sets may come from. A value that isn't printed here
// may be in another run, with its defaults omitted.
fn Printout.order_sources(self, id: ValueId) -> List<ValueId> {
  if @ids.has(id) { return defaults_in(unsorted_form(@checked, id, :spell)) }
  if @checked.program.values[id].role is :default { return @written_needs(id) }

  @written_needs(id) + left_out(unsorted_form(@checked, id, :omit)).keys()
}

fn defaults_in(value: Value) -> List<ValueId> {
  match value {
    :simple(_) => []
    :choice(_, inner) => defaults_in(inner)
    :list(_, items) => items.flat_map(item => defaults_in(item))
    :record(fields) => fields.filter_map(field => field.default)
      + fields.filter_map(field => field.value).flat_map(inner => defaults_in(inner))
  }
}
