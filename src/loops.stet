// Finds the values whose text would depend on itself if it left out defaults. That takes a type
// that recurses, and a DEFAULT that's made from a printed value:
//
//     T ::= SET { kids SET OF T DEFAULT { leaf } }
//     base T ::= {}
//     leaf T ::= base WITH { kids[0] ABSENT }
part of profiles

// Returns the values that have to be printed in full with their defaults spelled out, which depends
// on nothing.
pub fn Printout.on_loops(self) -> Set<ValueId> {
  // Every such loop has a DEFAULT on it.
  var stack = @checked.default_ids(), seen = Set<ValueId>(), edges = List<(ValueId, ValueId)>()
  while stack.pop() is some(id) {
    if seen.has(id) { continue }

    seen.add(id)
    needs = if @is_rewritten(id) { @printed_needs(id) } else { @written_needs(id) }
    for need in needs { edges.push((id, need)) }
    stack.extend(needs)
  }

  groups = graph.strongly_connected_components(seen.keys(), edges)
  Set.of(groups.filter(group => group.size > 1).flat_map(group => group)).intersection(@ids)
}

// The definitions that one depends on, as it's written in the input.
fn Printout.written_needs(self, id: ValueId) -> List<ValueId> {
  reader.read_definition(@checked.program, @checked.types, @unread, id).needs
}

// The definitions that a value's text depends on, when its defaults are omitted.
fn Printout.printed_needs(self, id: ValueId) -> List<ValueId> {
  if @base is some(from) and @changes_from(from, id, :omit) is some(changes) {
    var needs = Set.of([from])
    for change in changes {
      if change.value is some(whole) { add_left_out(whole, edit needs) }
    }

    return needs.keys()
  }

  left_out(@in_full(id, :omit)).keys()
}

// The DEFAULTs that the value leaves out, at any depth.
fn left_out(value: Value) -> Set<ValueId> {
  claim every id: ValueId { result.has(id) == leaves_out(value, id) }

  var ids = Set<ValueId>()
  add_left_out(value, edit ids)
  ids
}

fn add_left_out(value: Value, edit ids: Set<ValueId>) {
  claim every id: ValueId { ids.has(id) == ((old ids).has(id) or leaves_out(value, id)) }

  match value {
    :simple(_) => {}
    :choice(_, inner) => add_left_out(inner, edit ids)
    :list(items) => for item in items.value { add_left_out(item, edit ids) }
    :record(fields) => for field in fields.value {
      if field.value is some(inner) {
        add_left_out(inner, edit ids)
      } else if field.default is some(id) {
        ids.add(id)
      }
    }
  }
}
