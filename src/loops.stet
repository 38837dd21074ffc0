// Finds the values whose text would depend on itself if it left out defaults. That takes a type
// that recurses, and a DEFAULT that's made from a printed value:
//
//     T ::= SET { kids SET OF T DEFAULT { leaf } }
//     base T ::= {}
//     leaf T ::= base WITH { kids[0] ABSENT }
part of profiles

// Returns those of `ids` that have to be printed in full with their defaults spelled out, which
// depends on nothing.
pub fn Checked.on_loops(self, ids: [ValueId], base: ValueId?) -> Set<ValueId> {
  printed = Set.of(ids)
  unread = List.filled(@program.values.size, Progress.pending)

  // Every such loop has a DEFAULT on it.
  var stack = List<ValueId>(), seen = Set<ValueId>(), edges = List<(ValueId, ValueId)>()
  for id, definition in @program.values {
    if definition.role is :default { stack.push(id) }
  }

  while stack.pop() is some(id) {
    if seen.has(id) { continue }

    seen.add(id)
    needs = if printed.has(id) or base == id {
      @printed_needs(id, base)
    } else {
      reader.read_definition(@program, @types, unread, id).needs
    }

    for need in needs { edges.push((id, need)) }
    stack.extend(needs)
  }

  groups = graph.strongly_connected_components(seen.keys(), edges)
  Set.of(groups.filter(group => group.size > 1).flat_map(group => group)).intersection(printed)
}

// The definitions that a value's text depends on, when its defaults are omitted.
fn Checked.printed_needs(self, id: ValueId, base: ValueId?) -> List<ValueId> {
  var needs = Set<ValueId>()
  if base is some(from) and @changes_from(from, id, :omit) is some(changes) {
    needs.add(from)
    for change in changes {
      if change.value is some(whole) { add_left_out(whole, edit needs) }
    }
  } else {
    add_left_out(@in_style(@program.values[id].type_id, @resolved.values[id], :omit), edit needs)
  }

  needs.keys()
}

fn add_left_out(value: Value, edit ids: Set<ValueId>) {
  match value {
    :simple(_) => {}
    :choice(_, inner) => add_left_out(inner, edit ids)
    :list(items) => for item in items.value { add_left_out(item, edit ids) }
    :record(fields) => for field in fields.value {
      if field.value is some(inner) {
        add_left_out(inner, edit ids)
      } else if field.default is some(id) {
        ids.add(id)
      }
    }
  }
}
