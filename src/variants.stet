// Finds the parts that changes name, and builds a variant that shares all the rest with its base.
import ./changes { Changes, Step }
import ./defaults { leaves_out }
import ./meaning { action_at, member_at, moved_to, part_after }
import ./schema { Type }
import ./shapes { Member, Members, Shape }
import ./simple_reader { one_of }
import ./syntax { ValueId }
import ./validity { belongs_to, has_shape }
import ./values { Field, Value }

// What's wrong with a path at one of its steps.
pub data WrongStep { message: Text }

pub fn wrong_step(take message: Text) -> WrongStep { WrongStep { message } }

// What the type declares at this step. An item counts as optional, since it can be removed.
pub fn declared_at(declared: Type, step: Step) -> Member {
  claim if succeeds {
    member_at(declared.shape, step) == result
  } else {
    member_at(declared.shape, step) is none
  }

  match (declared.shape.value, step) {
    (:record(fields, _), :member(name)) =>
      fields.get(name) else fail wrong_step("{declared.label} has no field '{name}'")
    (:choice(alternatives), :member(name)) => alternatives.get(name) else fail wrong_step(
      "{declared.label} has no alternative '{name}'; expected {one_of(alternatives.keys())}"
    )
    (:list(element, _), :item(_)) => Member { type_id: element.type_id, presence: :optional }
    (_, :member(name)) => fail wrong_step("{declared.label} has no field '{name}'")
    (_, :item(at)) => fail wrong_step("{declared.label} isn't a list, so it has no item [{at}]")
  }
}

// What the base has at a step that its type declares, or none if that's absent or past its end.
pub fn part_at(shape: Shape, base: Value, step: Step) -> Value? {
  claim if succeeds { result == meaning.part_of(shape, base, step) }

  match (base, step) {
    (:record(given), :member(name)) => {
      :record(fields, _) = shape else panic("a record was read under this type")
      given[fields.position(name) else panic("the field is declared")].value
    }
    (:choice(chosen, inner), :member(name)) => {
      if chosen != name {
        fail wrong_step("the base has the alternative '{chosen}', not '{name}'")
      }

      inner.value
    }
    (:list(_, items), :item(at)) => items.get(at)
    else => panic("the step is declared")
  }
}

// The position after a list's last item, counting those that are added without a gap.
fn end_of(size: Size, changes: Changes) -> Int {
  claim result >= size and action_at(changes, result) is none
  claim every at in size..result { action_at(changes, at) is not none }

  var end = size
  while changes.has(:item(end)) { end += 1 }
  end
}

// The first position that's left out, and the first after it that a change names.
pub fn gap(base: Value, changes: Changes) -> (Int, Int)? {
  claim if result is none and base is :list(_, items) {
    every step, _ in changes {
      if step is :item(at) { at < end_of(items.size, changes) }
    }
  }

  :list(_, items) = base else return none
  end = end_of(items.size, changes)
  beyond = changes.filter_map((step, _) => if step is :item(at) and at > end { at } else { none })
  (end, try beyond.min())
}

// `parts` has the new value at each step of `changes`, unless it's to be absent.
pub fn with_parts(
  types: [Type],
  shape: Shape,
  base: Value,
  changes: Changes,
  parts: Map<Step, Value>,
) -> Value {
  spec is_right = are_parts_for(types, shape, base, changes, parts) and gap(base, changes) is none
  claim if is_right { has_shape(types, shape, result) }
  claim if is_right { meaning.keeps_the_rest(shape, base, changes, result) }
  claim if is_right {
    every step, _ in changes { part_after(shape, changes, result, step) == parts.get(step) }
  }

  // Any DEFAULT that's newly left out is in a new part, or belongs to a field that's ABSENT.
  claim if is_right {
    every id: ValueId {
      if leaves_out(result, id) {
        leaves_out(base, id) or any step, _ in changes {
          if parts.get(step) is some(part) {
            leaves_out(part, id)
          } else {
            member_at(shape, step) is some(member) and member.presence == :default(id)
          }
        }
      }
    }
  }

  if changes.is_empty() { return base }

  match base {
    :simple(_) => panic("a simple value has no parts")
    :choice(name, _) => :choice(name, Frozen.of(parts[:member(name)]))
    :record(given) => {
      :record(fields, _) = shape else panic("a record was read under this type")
      :record(Frozen.of(changed_fields(fields, given, changes, parts)))
    }
    :list(_, items) => {
      proof items_are_added(changes, items.size, end_of(items.size, changes))
      :list(
        Frozen.of(changes.value_at(0).starts[0]),
        Frozen.of(changed_items(items, changes, parts)),
      )
    }
  }
}

pub spec fn are_parts_for(
  types: [Type],
  shape: Shape,
  base: Value,
  changes: Changes,
  parts: Map<Step, Value>,
) -> Bool {
  has_shape(types, shape, base) and every step, change in changes {
    meaning.can_name(base, step, change)
      and member_at(shape, step) is some(member)
      and if change.action is :absent {
        not parts.has(step) and member.presence is not :required
      } else {
        parts.get(step) is some(part) and belongs_to(types, member.type_id, part)
      }
  }
}

fn changed_fields(
  fields: Members,
  given: [Field],
  changes: Changes,
  parts: Map<Step, Value>,
) -> List<Field> {
  List.filled_by(given.size, at => {
    step = Step.member(fields.key_at(at))
    if changes.has(step) { Field { ..given[at], value: parts.get(step) } } else { given[at] }
  })
}

fn changed_items(items: [Value], changes: Changes, parts: Map<Step, Value>) -> List<Value> {
  spec is_right = every step, change in changes {
    parts.has(step) == (change.action is not :absent)
  }

  claim if is_right {
    is_changed_up_to(items, changes, parts, end_of(items.size, changes), result)
  }

  end = end_of(items.size, changes)
  var changed = List<Value>()
  changed.reserve(end)  // Each variant keeps its list, so spare room would add up.
  for at in 0..end {
    invariant if is_right { is_changed_up_to(items, changes, parts, at, changed) }

    if not changes.has(:item(at)) {
      changed.push(items[at])
    } else if parts.get(:item(at)) is some(item) {
      changed.push(item)
    }
  }

  changed
}

spec fn is_changed_up_to(
  items: [Value],
  changes: Changes,
  parts: Map<Step, Value>,
  end: Int,
  changed: [Value],
) -> Bool {
  changed.size == moved_to(changes, end)
    and (every at in 0..end {
      action_at(changes, at) is some(:absent)
        or (moved_to(changes, at) < changed.size
          and item_for(items, changes, parts, at) == changed[moved_to(changes, at)])
    })
    and every item in changed {
      any at in 0..end { item_for(items, changes, parts, at) == item }
    }
}

spec fn item_for(
  items: [Value],
  changes: Changes,
  parts: Map<Step, Value>,
  position: Int,
) -> Value? {
  at = try Size.of(position)
  if changes.has(:item(at)) {
    parts.get(:item(at))
  } else if at < items.size {
    items[at]
  } else {
    none
  }
}

// Where nothing is ABSENT, each position takes one place.
proof fn items_are_added(changes: Changes, from: Int, to: Int) {
  claim if 0 <= from <= to
      and every at in from..to { action_at(changes, at) is not some(:absent) } {
    moved_to(changes, to) == moved_to(changes, from) + to - from
  }
}
