// What each definition needs when the output is read back, along with the input that wasn't
// printed. loops.stet and written_order.stet both search through these needs.
part of printout

// The form that a definition is read back in.
type ReadAs =
  | printed  // as it is in the output
  | default  // as it's written
  | base     // an unprinted base, as it's written or in either normal form
  | shared   // any other value, as it's written, though another run may normalize it

fn Printout.read_as(self, id: ValueId) -> ReadAs {
  if @ids.has(id) { return :printed }
  if @base == id { return :base }
  if @checked.program.values[id].role is :default { :default } else { :shared }
}

// The definitions that the output is read with: the DEFAULTs, an unprinted base, and all that
// they're made from, as far as the first printed values.
fn Printout.read_with(self) -> Set<ValueId> {
  var starts = @default_ids()
  if @base is some(base) and @read_as(base) is :base { starts.push(base) }
  graph.reachable(starts, id => if @read_as(id) is :printed {
    []
  } else {
    @checked.resolved.needs[id]
  })
}

// Whether the output needs only itself, since it leaves out no DEFAULT and has any base in it.
fn Printout.is_self_contained(self, style: DefaultStyle) -> Bool {
  style is :spell and not (@base is some(base) and @read_as(base) is :base)
}

// The definitions that have to be read before this one can be.
fn Printout.needs_for_value(edit self, id: ValueId, style: DefaultStyle) -> List<ValueId> {
  claim every other in result { @takes(id, other, style) }

  match @read_as(id) {
    :printed => @needs_of_text(id, style)
    :base => left_out(@value_in_full(id, :omit)).keys() + @checked.resolved.needs[id]
    :default | :shared => @checked.resolved.needs[id]
  }
}

// The definitions that the order of this one's sets may come from. For a printed value that's the
// DEFAULTs of all its fields, since their order decides whether a field is left out.
fn Printout.needs_for_order(self, id: ValueId) -> List<ValueId> {
  match @read_as(id) {
    :printed => defaults_in(unsorted_form(@checked, id, :spell))
    :base | :shared =>
      left_out(unsorted_form(@checked, id, :omit)).keys() + @checked.resolved.needs[id]
    :default => @checked.resolved.needs[id]
  }
}

fn Printout.needs_of_text(edit self, id: ValueId, style: DefaultStyle) -> List<ValueId> {
  claim if @ids.has(id) {
    every other in result { @takes(id, other, style) }
  }

  if @base is some(base) and @changes_from(base, id, style) is some(changes) {
    var needs = Set.of([base])
    for change in changes {
      if change.value is some(whole) { add_left_out(whole, edit needs) }
    }

    return needs.keys()
  }

  left_out(@value_in_full(id, style)).keys()
}

// Reading `id` back may take `other`. A value that's printed takes its base and the DEFAULTs that
// it leaves out, and any other takes what it does in the input. A base that isn't printed may also
// be read with its defaults omitted. This is for claims, and is written apart from the code above.
spec fn Printout.takes(self, id: ValueId, other: ValueId, style: DefaultStyle) -> Bool {
  if not @ids.has(id) {
    (@checked.resolved.needs.get(id) is some(written) and written.has(other))
      or (@base == id and leaves_out_in_full(id, other, :omit))
  } else if @base is some(from) {
    any Printout.changes_from(_, base, of, used) returned found {
      base == from
        and of == id
        and used == style
        and if found is some(changes) {
          other == from
            or any change in changes { change.value is some(whole) and leaves_out(whole, other) }
        } else {
          leaves_out_in_full(id, other, style)
        }
    }
  } else {
    leaves_out_in_full(id, other, style)
  }
}

// The value has been worked out in full in that style, and leaves out the DEFAULT `other`.
spec fn leaves_out_in_full(id: ValueId, other: ValueId, style: DefaultStyle) -> Bool {
  any Printout.value_in_full(_, of, used) returned value {
    of == id and used == style and leaves_out(value, other)
  }
}

// The DEFAULTs that the value leaves out, at any depth.
fn left_out(value: Value) -> Set<ValueId> {
  claim every id: ValueId { result.has(id) == leaves_out(value, id) }

  var ids = Set<ValueId>()
  add_left_out(value, edit ids)
  ids
}

fn add_left_out(value: Value, edit ids: Set<ValueId>) {
  claim every id: ValueId { ids.has(id) == ((old ids).has(id) or leaves_out(value, id)) }

  match value {
    :simple(_) => {}
    :choice(_, inner) => add_left_out(inner, edit ids)
    :list(_, items) => for item in items.value { add_left_out(item, edit ids) }
    :record(fields) => for field in fields.value {
      if field.value is some(inner) {
        add_left_out(inner, edit ids)
      } else if field.default is some(id) {
        ids.add(id)
      }
    }
  }
}

// The DEFAULTs of all the fields in the value, whether or not they're left out.
fn defaults_in(value: Value) -> List<ValueId> {
  match value {
    :simple(_) => []
    :choice(_, inner) => defaults_in(inner)
    :list(_, items) => items.flat_map(item => defaults_in(item))
    :record(fields) => fields.filter_map(field => field.default)
      + fields.filter_map(field => field.value).flat_map(inner => defaults_in(inner))
  }
}
