// Finds the values whose text would depend on itself if it left out defaults. That takes a type
// that recurses, and a DEFAULT that's made from a printed value:
//
//     T ::= SET { kids SET OF T DEFAULT { leaf } }
//     base T ::= {}
//     leaf T ::= base WITH { kids[0] ABSENT }
part of profiles

// Reading the text of `id` takes `other`, if defaults are omitted. A value that's printed takes its
// base and the DEFAULTs that it leaves out, and any other takes what it does in the input.
spec fn Printout.takes(self, id: ValueId, other: ValueId) -> Bool {
  opaque

  if not (@ids.has(id) or @base == id) {
    @written_needs(id).has(other)
  } else if @base is some(from) and @changes_from(from, id, :omit) is some(changes) {
    other == from
      or any change in changes { change.value is some(whole) and leaves_out(whole, other) }
  } else {
    id < @checked.program.values.size and leaves_out(@in_full(id, :omit), other)
  }
}

// `id` is among definitions that are each taken by `id` itself or by one that comes before.
pub spec fn Printout.depends_on_itself(self, id: ValueId) -> Bool {
  any chain: List<ValueId> {
    chain.has(id) and every at, link in chain {
      @takes(id, link) or any earlier in 0..at { @takes(chain[earlier], link) }
    }
  }
}

// Returns the values that have to be printed in full with their defaults spelled out, which depends
// on nothing.
pub fn Printout.on_loops(self) -> Set<ValueId> {
  claim every id in result { @depends_on_itself(id) }

  needs = @needs_from_defaults()
  var looped = Set<ValueId>()
  for id, _ in needs {
    if @ids.has(id) and @leads_back(needs, id) { looped.add(id) }
  }

  looped
}

// What each definition needs, for all that the DEFAULTs lead to. Every loop has a DEFAULT on it.
fn Printout.needs_from_defaults(self) -> Map<ValueId, List<ValueId>> {
  claim @are_taken(result)
  claim every _, others in result {
    every other in others { result.has(other) }
  }

  var needs = Map<ValueId, List<ValueId>>(), stack = @checked.default_ids()
  while stack.pop() is some(id) {
    invariant @are_taken(needs)
    invariant every _, others in needs {
      every other in others { needs.has(other) or stack.has(other) }
    }

    if needs.has(id) { continue }

    found = if @is_rewritten(id) { @printed_needs(id) } else { @written_needs(id) }
    stack.extend(found)
    needs[id] = found
  }

  needs
}

spec fn Printout.are_taken(self, needs: Map<ValueId, List<ValueId>>) -> Bool {
  every id, others in needs {
    every other in others { @takes(id, other) }
  }
}

fn Printout.leads_back(self, needs: Map<ValueId, List<ValueId>>, id: ValueId) -> Bool {
  proved require @are_taken(needs)
  claim if result { @depends_on_itself(id) }

  // `needs` is proved to have all that it leads to, so the `else` is never reached.
  reached = graph.reachable(needs[id], other => needs.get(other) else [])
  reached.has(id)
}

// The definitions that one depends on, as it's written in the input.
fn Printout.written_needs(self, id: ValueId) -> List<ValueId> {
  reader.read_definition(@checked.program, @checked.types, @unread, id).needs
}

// The definitions that a value's text depends on, when its defaults are omitted.
fn Printout.printed_needs(self, id: ValueId) -> List<ValueId> {
  claim if @is_rewritten(id) {
    every other in result { @takes(id, other) }
  }

  if @base is some(from) and @changes_from(from, id, :omit) is some(changes) {
    var needs = Set.of([from])
    for change in changes {
      if change.value is some(whole) { add_left_out(whole, edit needs) }
    }

    return needs.keys()
  }

  left_out(@in_full(id, :omit)).keys()
}

// The DEFAULTs that the value leaves out, at any depth.
fn left_out(value: Value) -> Set<ValueId> {
  claim every id: ValueId { result.has(id) == leaves_out(value, id) }

  var ids = Set<ValueId>()
  add_left_out(value, edit ids)
  ids
}

fn add_left_out(value: Value, edit ids: Set<ValueId>) {
  claim every id: ValueId { ids.has(id) == ((old ids).has(id) or leaves_out(value, id)) }

  match value {
    :simple(_) => {}
    :choice(_, inner) => add_left_out(inner, edit ids)
    :list(items) => for item in items.value { add_left_out(item, edit ids) }
    :record(fields) => for field in fields.value {
      if field.value is some(inner) {
        add_left_out(inner, edit ids)
      } else if field.default is some(id) {
        ids.add(id)
      }
    }
  }
}
