// Finds the parts that changes name, and builds a variant that shares all the rest with its base.
import ./changes { Changes, Step }
import ./schema { Type }
import ./shapes { Member, Shape }
import ./simple_reader { one_of }
import ./values { Field, Value }

// What's wrong with a path at one of its steps.
pub data WrongStep { message: Text }

pub fn wrong_step(take message: Text) -> WrongStep { WrongStep { message } }

// What the type declares at this step. An item counts as optional, since it can be removed.
pub fn declared_at(declared: Type, step: Step) -> Member {
  match (declared.shape.value, step) {
    (:record(fields, _), :member(name)) =>
      fields.get(name) else fail wrong_step("{declared.label} has no field '{name}'")
    (:choice(alternatives), :member(name)) => alternatives.get(name) else fail wrong_step(
      "{declared.label} has no alternative '{name}'; expected {one_of(alternatives.keys())}"
    )
    (:list(element, _), :item(_)) => Member { type_id: element.type_id, presence: :optional }
    (_, :member(name)) => fail wrong_step("{declared.label} has no field '{name}'")
    (_, :item(at)) => fail wrong_step("{declared.label} isn't a list, so it has no item [{at}]")
  }
}

// What the base has at a step that its type declares, or none if that's absent or past its end.
pub fn part_at(shape: Shape, base: Value, step: Step) -> Value? {
  match (base, step) {
    (:record(given), :member(name)) => {
      :record(fields, _) = shape else panic("a record was read under this type")
      given[fields.position(name) else panic("the field is declared")].value
    }
    (:choice(chosen, inner), :member(name)) => {
      if chosen != name {
        fail wrong_step("the base has the alternative '{chosen}', not '{name}'")
      }

      inner.value
    }
    (:list(items), :item(at)) => items.get(at)
    else => panic("the step is declared")
  }
}

// The position after a list's last item, counting those that are added without a gap.
fn end_of(size: Int, changes: Changes) -> Int {
  var end = size
  while changes.has(:item(end)) { end += 1 }
  end
}

// The first position that's left out, and the first after it that a change names.
pub fn gap(base: Value, changes: Changes) -> (Int, Int)? {
  :list(items) = base else return none
  end = end_of(items.size, changes)
  beyond = changes.filter_map((step, _) => if step is :item(at) and at > end { at } else { none })
  (end, try beyond.min())
}

// `parts` has the new value at each step of `changes`, unless it's to be absent.
pub fn with_parts(shape: Shape, base: Value, changes: Changes, parts: Map<Step, Value>) -> Value {
  if changes.is_empty() { return base }

  match base {
    :simple(_) => panic("a simple value has no parts")
    :choice(name, _) => :choice(name, Frozen.of(parts[:member(name)]))
    :record(given) => {
      :record(fields, _) = shape else panic("a record was read under this type")
      var changed = List<Field>()
      for at, field in given.value {
        step = Step.member(fields.key_at(at))
        changed.push(
          if changes.has(step) { Field { ..field, value: parts.get(step) } } else { field }
        )
      }

      :record(Frozen.of(changed))
    }
    :list(items) => {
      var changed = List<Value>()
      for at in 0..end_of(items.size, changes) {
        if not changes.has(:item(at)) {
          changed.push(items[at])
        } else if parts.get(:item(at)) is some(item) {
          changed.push(item)
        }
      }

      :list(Frozen.of(changed))
    }
  }
}
