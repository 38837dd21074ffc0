// Finds the values whose text would depend on itself, through the base or a DEFAULT that's made
// from a printed value. Here, `leaf` takes `base`, which takes the DEFAULT, which takes `leaf`:
//
//     T ::= SET { kids SEQUENCE OF T DEFAULT { leaf } }
//     base T ::= {}
//     leaf T ::= base WITH { kids[0] ABSENT }
part of printout

// `id` is among definitions that are each taken by `id` itself or by one that comes before.
spec fn Printout.depends_on_itself(self, id: ValueId, style: DefaultStyle) -> Bool {
  any chain: List<ValueId> {
    chain.has(id) and every at, link in chain {
      @takes(id, link, style) or any earlier in 0..at { @takes(chain[earlier], link, style) }
    }
  }
}

// Returns the values that have to be printed in full with their defaults spelled out, which depends
// on nothing.
fn Printout.on_loops(edit self, style: DefaultStyle) -> Set<ValueId> {
  claim every id in result { @depends_on_itself(id, style) }

  var looped = Set<ValueId>()
  if @is_self_contained(style) { return looped }

  needs = @needs_on_loops(style)
  for id, others in needs {
    invariant every each in looped { @depends_on_itself(each, style) }

    if not @ids.has(id) { continue }

    // `needs` is proved to have all that it leads to, so the `else` is never reached.
    reached = graph.reachable(others, other => needs.get(other) else [])
    if reached.has(id) { looped.add(id) }
  }

  looped
}

// What each definition needs, for all that may be on a loop. A printed value can only lead back to
// itself through the base or a DEFAULT, so the search starts from those that they're made from.
fn Printout.needs_on_loops(edit self, style: DefaultStyle) -> Map<ValueId, List<ValueId>> {
  claim @are_taken(result, style)
  claim every _, others in result {
    every other in others { result.has(other) }
  }

  var needs = Map<ValueId, List<ValueId>>()
  var stack = @read_with().filter(id => @ids.has(id)).keys()
  while stack.pop() is some(id) {
    invariant @are_taken(needs, style)
    invariant every _, others in needs {
      every other in others { needs.has(other) or stack.has(other) }
    }

    if needs.has(id) { continue }

    found = @needs_for_value(id, style)
    stack.extend(found)
    needs[id] = found
  }

  needs
}

spec fn Printout.are_taken(self, needs: Map<ValueId, List<ValueId>>, style: DefaultStyle) -> Bool {
  every id, others in needs {
    every other in others { @takes(id, other, style) }
  }
}
