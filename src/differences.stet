// Works out the changes that turn one value into another.
import ./changes { Step }
import ./defaults { Defaults }
import ./schema { Type }
import ./shapes { TypeId }
import ./validity { belongs_to }
import ./values { Field, Value }

// The part at `path` becomes `value`, which is none if only the base has that part.
pub data Difference { path: Text, type_id: TypeId, value: Value? }

pub spec fn have_their_types(types: [Type], changes: [Difference]) -> Bool {
  every change in changes {
    if change.value is some(value) { belongs_to(types, change.type_id, value) }
  }
}

// Every field's DEFAULT is there, and belongs to the field's type.
pub spec fn has_defaults_for(types: [Type], defaults: Defaults) -> Bool {
  every id in 0..types.size {
    if types[id].shape is :record(fields, _) {
      every _, field in fields {
        if field.presence is :default(key) {
          defaults.values.get(key) is some(value) and belongs_to(types, field.type_id, value)
        }
      }
    }
  }
}

// Whether `value` can be written as changes to `base`, which has the same type.
pub fn are_comparable(base: Value, value: Value) -> Bool {
  match (base, value) {
    (:record(_), :record(_)) | (:list(_), :list(_)) => true
    (:choice(before, _), :choice(after, _)) => before == after
    else => false
  }
}

// The result is in declared order. Defaults are only filled in as they're reached, so that what a
// variant shares with its base is never gone through.
pub fn between(
  types: [Type],
  defaults: Defaults,
  type_id: TypeId,
  base: Value,
  value: Value,
) -> List<Difference> {
  require are_comparable(base, value)
  proved require has_defaults_for(types, defaults) and belongs_to(types, type_id, value)
  claim have_their_types(types, result)

  var finder = Finder { types, defaults }
  finder.compare_parts(type_id, base, value)
  finder.found
}

type Finder {
  types: [Type],
  defaults: read Defaults,
  path: List<Step> = [],
  found: List<Difference> = [],
}
  claim has_defaults_for(@types, @defaults) and have_their_types(@types, @found)

fn Finder.compare_parts(edit self, type_id: TypeId, base: Value, value: Value) {
  proved require belongs_to(@types, type_id, value) and are_comparable(base, value)

  match (@types[type_id].shape.value, base, value) {
    (:record(fields, _), :record(before), :record(after)) => for at in 0..fields.size {
      step = Step.member(fields.key_at(at))
      @compare(step, fields.value_at(at).type_id, @value_of(before[at]), @value_of(after[at]))
    }
    (:list(element, _), :list(before), :list(after)) => for at in 0..max(before.size, after.size) {
      @compare(:item(at), element.type_id, before.get(at), after.get(at))
    }
    (:choice(alternatives), :choice(name, before), :choice(_, after)) =>
      @compare(:member(name), alternatives[name].type_id, before.value, after.value)
    else => panic("both values were read under this type")
  }
}

fn Finder.value_of(self, field: Field) -> Value? {
  field.value else field.default.map(id => @defaults.values[id])
}

fn Finder.compare(edit self, take step: Step, type_id: TypeId, base: Value?, value: Value?) {
  proved require if value is some(after) { belongs_to(@types, type_id, after) }

  if base == value { return }

  @path.push(step)
  if base is some(before) and value is some(after) and are_comparable(before, after) {
    @compare_parts(type_id, before, after)
  } else {
    path = @path.map(each => each.text()).join("")
    @found.push(Difference { path: path.trim_prefix("."), type_id, value })
  }

  _ = @path.pop()
}
