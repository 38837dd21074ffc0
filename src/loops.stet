// Finds the values whose text would depend on itself, through the base or a DEFAULT that's made
// from a printed value. Here, `leaf` takes `base`, which takes the DEFAULT, which takes `leaf`:
//
//     T ::= SET { kids SEQUENCE OF T DEFAULT { leaf } }
//     base T ::= {}
//     leaf T ::= base WITH { kids[0] ABSENT }
part of printout

// Reading `id` back may take `other`. A value that's printed takes its base and the DEFAULTs that
// it leaves out, and any other takes what it does in the input. A base that isn't printed may also
// be read with its defaults omitted.
spec fn Printout.takes(self, id: ValueId, other: ValueId, style: DefaultStyle) -> Bool {
  if not @ids.has(id) {
    @written_needs(id).has(other) or (@base == id and leaves_out_in_full(id, other, :omit))
  } else if @base is some(from) {
    any Printout.changes_from(_, base, of, used) returned found {
      base == from
        and of == id
        and used == style
        and if found is some(changes) {
          other == from
            or any change in changes { change.value is some(whole) and leaves_out(whole, other) }
        } else {
          leaves_out_in_full(id, other, style)
        }
    }
  } else {
    leaves_out_in_full(id, other, style)
  }
}

spec fn leaves_out_in_full(id: ValueId, other: ValueId, style: DefaultStyle) -> Bool {
  any Printout.value_in_full(_, of, used) returned value {
    of == id and used == style and leaves_out(value, other)
  }
}

// `id` is among definitions that are each taken by `id` itself or by one that comes before.
spec fn Printout.depends_on_itself(self, id: ValueId, style: DefaultStyle) -> Bool {
  any chain: List<ValueId> {
    chain.has(id) and every at, link in chain {
      @takes(id, link, style) or any earlier in 0..at { @takes(chain[earlier], link, style) }
    }
  }
}

// Returns the values that have to be printed in full with their defaults spelled out, which depends
// on nothing.
fn Printout.on_loops(edit self, style: DefaultStyle) -> Set<ValueId> {
  claim every id in result { @depends_on_itself(id, style) }

  var looped = Set<ValueId>()
  if style is :spell and @unprinted_base() is none { return looped }

  needs = @needs_on_loops(style)
  for id, _ in needs {
    invariant every each in looped { @depends_on_itself(each, style) }

    if not @ids.has(id) { continue }
    reached = graph.reachable(needs[id], other => needs.get(other) else [])
    if reached.has(id) { looped.add(id) }
  }

  looped
}

// What each definition needs, for all that may be on a loop. Every loop goes through a DEFAULT, or
// through something that the base is written with.
fn Printout.needs_on_loops(edit self, style: DefaultStyle) -> Map<ValueId, List<ValueId>> {
  claim @are_taken(result, style)
  claim every _, others in result {
    every other in others { result.has(other) }
  }

  var needs = Map<ValueId, List<ValueId>>(), stack = @default_ids()
  if @unprinted_base() is some(from) { stack.extend(@written_needs(from)) }

  while stack.pop() is some(id) {
    invariant @are_taken(needs, style)
    invariant every _, others in needs {
      every other in others { needs.has(other) or stack.has(other) }
    }

    if needs.has(id) { continue }

    found = if @ids.has(id) { @printed_needs(id, style) } else { @unprinted_needs(id) }
    stack.extend(found)
    needs[id] = found
  }

  needs
}

spec fn Printout.are_taken(self, needs: Map<ValueId, List<ValueId>>, style: DefaultStyle) -> Bool {
  every id, others in needs {
    every other in others { @takes(id, other, style) }
  }
}

// The definitions that one depends on, as it's written in the input.
fn Printout.written_needs(self, id: ValueId) -> List<ValueId> { @checked.resolved.needs[id] }

fn Printout.unprinted_needs(edit self, id: ValueId) -> List<ValueId> {
  claim if not @ids.has(id) {
    every other in result {
      every style: DefaultStyle { @takes(id, other, style) }
    }
  }

  if @base != id { return @written_needs(id) }

  @written_needs(id) + left_out(@value_in_full(id, :omit)).keys()
}

// The definitions that a value's text depends on.
fn Printout.printed_needs(edit self, id: ValueId, style: DefaultStyle) -> List<ValueId> {
  claim if @ids.has(id) {
    every other in result { @takes(id, other, style) }
  }

  if @base is some(from) and @changes_from(from, id, style) is some(changes) {
    var needs = Set.of([from])
    for change in changes {
      if change.value is some(whole) { add_left_out(whole, edit needs) }
    }

    return needs.keys()
  }

  left_out(@value_in_full(id, style)).keys()
}

// The DEFAULTs that the value leaves out, at any depth.
fn left_out(value: Value) -> Set<ValueId> {
  claim every id: ValueId { result.has(id) == leaves_out(value, id) }

  var ids = Set<ValueId>()
  add_left_out(value, edit ids)
  ids
}

fn add_left_out(value: Value, edit ids: Set<ValueId>) {
  claim every id: ValueId { ids.has(id) == ((old ids).has(id) or leaves_out(value, id)) }

  match value {
    :simple(_) => {}
    :choice(_, inner) => add_left_out(inner, edit ids)
    :list(_, items) => for item in items.value { add_left_out(item, edit ids) }
    :record(fields) => for field in fields.value {
      if field.value is some(inner) {
        add_left_out(inner, edit ids)
      } else if field.default is some(id) {
        ids.add(id)
      }
    }
  }
}
