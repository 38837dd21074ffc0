// Works out the changes that turn one value into another.
import ./changes { Step }
import ./defaults { Defaults, restores_to }
import ./schema { Type }
import ./shapes { TypeId }
import ./sorting
import ./syntax { ValueId }
import ./validity { belongs_to }
import ./values { Field, Value }

// The part at `path` becomes `value`, which is none if only the base has that part.
pub data Difference { path: Text, type_id: TypeId, value: Value? }

pub spec fn have_their_types(types: [Type], changes: [Difference]) -> Bool {
  every change in changes {
    if change.value is some(value) { belongs_to(types, change.type_id, value) }
  }
}

// Every field's DEFAULT is there, and belongs to the field's type.
pub spec fn has_defaults_for(types: [Type], defaults: Defaults) -> Bool {
  every id in 0..types.size {
    if types[id].shape is :record(fields, _) {
      every _, field in fields {
        if field.presence is :default(key) {
          defaults.values.get(key) is some(value) and belongs_to(types, field.type_id, value)
        }
      }
    }
  }
}

// With their defaults spelled out, they're the same value.
pub spec fn mean_the_same(defaults: Defaults, base: Value?, value: Value?) -> Bool {
  if base is some(before) and value is some(after) {
    every full: Value {
      restores_to(defaults.values, before, full) == restores_to(defaults.values, after, full)
    }
  } else {
    base is none and value is none
  }
}

// Whether `value` can be written as changes to `base`, which has the same type.
pub fn are_comparable(base: Value, value: Value) -> Bool {
  match (base, value) {
    (:record(_), :record(_)) | (:list(_), :list(_)) => true
    (:choice(before, _), :choice(after, _)) => before == after
    else => false
  }
}

// The result is in declared order. Defaults are only filled in as they're reached, so that what a
// variant shares with its base is never gone through. A set that differs is given whole if the base
// may leave it to a DEFAULT that's `in_doubt`, since positions would then count in that one's
// order.
pub fn between(
  types: [Type],
  defaults: Defaults,
  in_doubt: Set<ValueId>,
  type_id: TypeId,
  base: Value,
  value: Value,
) -> List<Difference> {
  require are_comparable(base, value)
  proved require has_defaults_for(types, defaults)
  proved require belongs_to(types, type_id, base) and belongs_to(types, type_id, value)
  claim have_their_types(types, result)

  // A profile that differs from the base never passes for the same.
  claim if result.is_empty() { mean_the_same(defaults, base, value) }

  var finder = Finder { types, defaults, in_doubt }
  finder.compare_parts(type_id, base, value, can_count: true)
  finder.found
}

type Finder {
  types: [Type],
  defaults: read Defaults,
  in_doubt: read Set<ValueId>,
  path: List<Step> = [],
  found: List<Difference> = [],
}
  claim has_defaults_for(@types, @defaults) and have_their_types(@types, @found)

// `can_count` is whether positions can name the items of the sets in `base`.
fn Finder.compare_parts(edit self, type_id: TypeId, base: Value, value: Value, can_count: Bool) {
  proved require belongs_to(@types, type_id, base) and belongs_to(@types, type_id, value)
  proved require are_comparable(base, value)
  claim @found.size >= (old @found).size
  claim if @found.size == (old @found).size { mean_the_same(@defaults, base, value) }

  match (@types[type_id].shape.value, base, value) {
    (:record(fields, _), :record(before), :record(after)) => {
      for at in 0..fields.size {
        invariant @found.size >= (old @found).size
        invariant if @found.size == (old @found).size {
          every done in 0..at {
            mean_the_same(
              @defaults,
              value_of(@defaults, before[done]),
              value_of(@defaults, after[done]),
            )
          }
        }

        step = Step.member(fields.key_at(at))
        field_type = fields.value_at(at).type_id
        is_in_doubt = before[at] != after[at] and @has_doubtful_default(field_type, before[at])
        @compare(
          step,
          field_type,
          value_of(@defaults, before[at]),
          value_of(@defaults, after[at]),
          can_count and not is_in_doubt,
        )
      }

      proof spelled_out_stays(@defaults.values)
    }
    (:list(element, _), :list(before), :list(after)) => for at in 0..max(before.size, after.size) {
      invariant @found.size >= (old @found).size
      invariant if @found.size == (old @found).size {
        at <= min(before.size, after.size)
          and every done in 0..at { mean_the_same(@defaults, before[done], after[done]) }
      }

      @compare(:item(at), element.type_id, before.get(at), after.get(at), can_count)
    }
    (:choice(alternatives), :choice(name, before), :choice(_, after)) =>
      @compare(:member(name), alternatives[name].type_id, before.value, after.value, can_count)
    else => panic("both values were read under this type")
  }
}

// Whether the field equals a DEFAULT that's in doubt.
fn Finder.has_doubtful_default(self, type_id: TypeId, field: Field) -> Bool {
  proved require if field.value is some(given) { belongs_to(@types, type_id, given) }

  id = field.default else return false
  if not @in_doubt.has(id) { return false }

  given = field.value else return true
  proof can_restore_any(@types, @defaults, type_id, given)
  @defaults.restore(sorting.sorted(@types, @defaults, type_id, given)) == @defaults.values[id]
}

fn value_of(defaults: Defaults, field: Field) -> Value? {
  field.value else field.default.map(id => defaults.values[id])
}

fn Finder.compare(
  edit self,
  take step: Step,
  type_id: TypeId,
  base: Value?,
  value: Value?,
  can_count: Bool,
) {
  proved require if value is some(after) { belongs_to(@types, type_id, after) }
  proved require if base is some(before) { belongs_to(@types, type_id, before) }
  claim @found.size >= (old @found).size
  claim if @found.size == (old @found).size { mean_the_same(@defaults, base, value) }

  if base == value { return }

  @path.push(step)
  if base is some(before) and value is some(after) and are_comparable(before, after) {
    start = @found.size
    @compare_parts(type_id, before, after, can_count)
    if not can_count and @found.size > start and has_an_order(@types[type_id], before) {
      @found.truncate(start)
      @add_whole(type_id, value)
    }
  } else {
    @add_whole(type_id, value)
  }

  _ = @path.pop()
}

// Whether it's a set that could be written in another order.
fn has_an_order(declared: Type, value: Value) -> Bool {
  declared.shape is :list(_, :set) and value is :list(items) and items.size > 1
}

fn Finder.add_whole(edit self, type_id: TypeId, value: Value?) {
  proved require if value is some(after) { belongs_to(@types, type_id, after) }

  path = @path.map(each => each.text()).join("")
  @found.push(Difference { path: path.trim_prefix("."), type_id, value })
}

proof fn can_restore_any(types: [Type], filled: Defaults, type_id: TypeId, value: Value) {
  require has_defaults_for(types, filled)
  claim if belongs_to(types, type_id, value) { filled.can_restore(value) }
}

proof fn spelled_out_stays(filled: Map<Size, Value>) {
  claim every value: Value {
    every full: Value {
      if defaults.is_spelled_out(value) { restores_to(filled, value, full) == (full == value) }
    }
  } by {
    one_stays(filled, value, full)
  }
}

proof fn one_stays(filled: Map<Size, Value>, value: Value, full: Value) {
  claim if defaults.is_spelled_out(value) { restores_to(filled, value, full) == (full == value) }
}
