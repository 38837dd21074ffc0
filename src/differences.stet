// Works out the changes that turn one value into another.
import ./changes { Step }
import ./defaults { Defaults, restores_to }
import ./schema { Type }
import ./set_meaning { are_alike }
import ./shapes { TypeId }
import ./sorting
import ./validity { belongs_to }
import ./values { Field, Value }

// The part at `path` becomes `value`, which is none if only the base has that part.
pub data Difference { path: Text, type_id: TypeId, value: Value? }

pub spec fn have_their_types(types: [Type], changes: [Difference]) -> Bool {
  every change in changes {
    if change.value is some(value) { belongs_to(types, change.type_id, value) }
  }
}

// Every field's DEFAULT is there, and belongs to the field's type.
pub spec fn has_defaults_for(types: [Type], defaults: Defaults) -> Bool {
  every id in 0..types.size {
    if types[id].shape is :record(fields, _) {
      every _, field in fields {
        if field.presence is :default(key) {
          defaults.values.get(key) is some(value) and belongs_to(types, field.type_id, value)
        }
      }
    }
  }
}

// With their defaults spelled out, they're the same value but for the order of its sets.
pub spec fn mean_the_same(
  types: [Type],
  defaults: Defaults,
  id: TypeId,
  base: Value?,
  value: Value?,
) -> Bool {
  if base is some(before) and value is some(after) {
    every first: Value {
      every second: Value {
        if restores_to(defaults.values, before, first)
            and restores_to(defaults.values, after, second) {
          are_alike(types, id, first, second)
        }
      }
    }
  } else {
    base is none and value is none
  }
}

// The result is in declared order, or none if `value` can't be written as changes to `base`.
// Defaults are only filled in as they're reached, so that what a variant shares with its base is
// never gone through.
pub fn between(
  types: [Type],
  defaults: Defaults,
  type_id: TypeId,
  base: Value,
  value: Value,
) -> List<Difference>? {
  proved require has_defaults_for(types, defaults)
  proved require belongs_to(types, type_id, base) and belongs_to(types, type_id, value)
  claim if result is some(changes) { have_their_types(types, changes) }

  // A profile that differs from the base never passes for the same.
  claim if result is some([]) { mean_the_same(types, defaults, type_id, base, value) }

  var finder = Finder { types, defaults }
  if finder.compare_parts(type_id, base, value) { finder.found } else { none }
}

type Finder {
  types: [Type],
  defaults: read Defaults,
  path: List<Step> = [],
  found: List<Difference> = [],
}
  claim has_defaults_for(@types, @defaults) and have_their_types(@types, @found)

// Returns false if `value` has to be given whole.
fn Finder.compare_parts(edit self, type_id: TypeId, base: Value, value: Value) -> Bool {
  proved require belongs_to(@types, type_id, base) and belongs_to(@types, type_id, value)
  claim @found.size >= (old @found).size
  claim if result and @found.size == (old @found).size {
    mean_the_same(@types, @defaults, type_id, base, value)
  }

  match (@types[type_id].shape.value, base, value) {
    (:record(fields, _), :record(before), :record(after)) => for at in 0..fields.size {
      @compare(
        :member(fields.key_at(at)),
        fields.value_at(at).type_id,
        value_of(@defaults, before[at]),
        value_of(@defaults, after[at]),
      )
    }
    (:list(element, :sequence), :list(_, before), :list(_, after)) => for at in 0..max(
      before.size, after.size,
    ) {
      @compare(:item(at), element.type_id, before.get(at), after.get(at))
    }

    // A position in a set would depend on how the base is written when the output is read.
    (:list(_, :set), :list(_, before), :list(_, after)) => return before == after
      or (before.size == after.size and @in_order(type_id, base) == @in_order(type_id, value))
    (:choice(alternatives), :choice(name, before), :choice(chosen, after)) if chosen == name =>
      @compare(:member(name), alternatives[name].type_id, before.value, after.value)
    else => return false
  }

  true
}

fn Finder.in_order(self, type_id: TypeId, value: Value) -> Value {
  sorting.sorted(@types, @defaults, type_id, @defaults.restore(value))
}

fn value_of(defaults: Defaults, field: Field) -> Value? {
  field.value else field.default.map(id => defaults.values[id])
}

fn Finder.compare(edit self, take step: Step, type_id: TypeId, base: Value?, value: Value?) {
  proved require if value is some(after) { belongs_to(@types, type_id, after) }
  proved require if base is some(before) { belongs_to(@types, type_id, before) }
  claim @found.size >= (old @found).size
  claim if @found.size == (old @found).size {
    mean_the_same(@types, @defaults, type_id, base, value)
  }

  if base == value { return }

  @path.push(step)
  is_done = base is some(before) and value is some(after) and @compare_parts(type_id, before, after)
  if not is_done { @add_whole(type_id, value) }
  _ = @path.pop()
}

fn Finder.add_whole(edit self, type_id: TypeId, value: Value?) {
  proved require if value is some(after) { belongs_to(@types, type_id, after) }

  path = @path.map(each => each.text()).join("")
  @found.push(Difference { path: path.trim_prefix("."), type_id, value })
}
