// Finds what sorting a printed value would do to a DEFAULT that's made from it, when the output is
// read back. Here, sorting `x` would turn the DEFAULT from { 1, 2 } into { 2, 3 }:
//
//     T ::= SET { s S DEFAULT x WITH { [0] ABSENT } }
//     x S ::= { 3, 1, 2 }
part of profiles

// The DEFAULTs and all that they're made from, as far as the first printed values.
fn Printout.used_by_defaults(self) -> Set<ValueId> {
  graph.reachable(@checked.default_ids(), id => if @is_rewritten(id) {
    []
  } else {
    @written_needs(id)
  })
}

// If not, every DEFAULT reads back just as it is now.
fn Printout.may_reorder(self, used: Set<ValueId>) -> Bool {
  printed = used.filter(id => @is_rewritten(id))
  not printed.is_empty()
    and (@checked.default_ids().any(id => @is_unsorted(id, id))
      or printed.any(id => @is_unsorted(id, id) or (@base is some(from) and @is_unsorted(from, id)))
      or (@base is some(from) and @is_unsorted(from, from)))
}

// Whether the value of `id` has a set out of order, if it's used under the type of `user`. A value
// that's printed as changes gets the base's order for the sets that it leaves unchanged.
fn Printout.is_unsorted(self, id: ValueId, user: ValueId) -> Bool {
  written = @checked.fitted(id, user) else return false
  @sorted(@checked.program.values[user].type_id, written) != written
}

// The printed values whose items those definitions may count. The DEFAULTs of such a value's
// fields have to keep their order too, since that decides whether a field is left out.
fn Printout.counted_by(self, used: Set<ValueId>) -> Set<ValueId> {
  claim if @checked.resolved.counting.is_empty() { result.is_empty() }

  counting = used.filter(id => @checked.resolved.counting.has(id) and not @is_rewritten(id))
  reached = graph.reachable(counting.keys(), id => if @is_rewritten(id) {
    defaults_in(@as_written(id, :spell))
  } else {
    @written_needs(id)
  })

  prove if reached.size > 0 { counting.has(reached.keys()[0]) }
  reached.filter(id => @is_rewritten(id))
}

fn defaults_in(value: Value) -> List<ValueId> {
  match value {
    :simple(_) => []
    :choice(_, inner) => defaults_in(inner)
    :list(items) => items.flat_map(item => defaults_in(item))
    :record(fields) => fields.filter_map(field => field.default)
      + fields.filter_map(field => field.value).flat_map(inner => defaults_in(inner))
  }
}
