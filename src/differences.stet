// Works out the changes that turn one value into another.
import ./changes { Step }
import ./comparing { Comparer }
import ./restoring
import ./sameness
import ./schema { Type }
import ./shapes { TypeId }
import ./validity { belongs_to }
import ./values { Value }

// The part at `path` becomes `value`, which is none if only the base has that part.
pub data Difference { path: Text, type_id: TypeId, value: Value? }

pub spec fn have_their_types(types: [Type], changes: [Difference]) -> Bool {
  every change in changes {
    if change.value is some(value) { belongs_to(types, change.type_id, value) }
  }
}

// The result is in declared order, or none if `value` can't be written as changes to `base`.
pub fn between(
  edit comparer: Comparer,
  type_id: TypeId,
  base: Value,
  value: Value,
) -> List<Difference>? {
  proved require belongs_to(comparer.types, type_id, base)
    and belongs_to(comparer.types, type_id, value)
  claim if result is some(changes) { have_their_types(comparer.types, changes) }

  // A profile that differs from the base never passes for the same.
  claim if result is some([]) { comparer.mean_the_same(type_id, base, value) }

  if base is :simple(_) { return none }

  var finder = Finder {}
  if finder.compare_parts(edit comparer, type_id, base, value) { finder.found } else { none }
}

type Finder { path: List<Step> = [], found: List<Difference> = [] }

// Returns false if `value` has to be given whole.
fn Finder.compare_parts(
  edit self,
  edit comparer: Comparer,
  type_id: TypeId,
  base: Value,
  value: Value,
) -> Bool {
  proved require belongs_to(comparer.types, type_id, base)
    and belongs_to(comparer.types, type_id, value)
  proved require have_their_types(comparer.types, @found)
  claim have_their_types(comparer.types, @found) and @found.size >= (old @found).size
  claim if result and @found.size == (old @found).size {
    comparer.mean_the_same(type_id, base, value)
  }

  proof sameness.by_parts(comparer.types, comparer.written, comparer.defaults, type_id, base, value)
  proof restoring.written_defaults_keep_types(comparer.types, comparer.defaults, comparer.written)
  match (comparer.types[type_id].shape.value, base, value) {
    (:record(fields, _), :record(before), :record(after)) => for at in 0..fields.size {
      invariant if @found.size == (old @found).size {
        every done in 0..at {
          comparer.mean_the_same(
            fields.value_at(done).type_id,
            comparer.value_of(before[done]),
            comparer.value_of(after[done]),
          )
        }
      }

      @compare(
        edit comparer,
        :member(fields.key_at(at)),
        fields.value_at(at).type_id,
        comparer.value_of(before[at]),
        comparer.value_of(after[at]),
      )
    }

    (:list(element, :sequence), :list(_, before), :list(_, after)) => {
      shorter = min(before.size, after.size)
      beyond = List.filled_by(max(before.size, after.size) - shorter, n => Size(shorter + n))
      positions = comparer.unequal_items(type_id, base, value).value + beyond
      prove before.size == after.size or positions[positions.size - 1] >= shorter
      for count, at in positions {
        invariant if @found.size == (old @found).size {
          every done in positions[..count] {
            comparer.mean_the_same(element.type_id, before.get(done), after.get(done))
          }
        }

        @compare(edit comparer, :item(at), element.type_id, before.get(at), after.get(at))
      }
    }
    (:choice(alternatives), :choice(name, before), :choice(chosen, after)) if chosen == name =>
      @compare(edit comparer, :member(name), alternatives[name].type_id, before.value, after.value)

    // That includes sets, where a position would depend on how the base is written when it's read.
    else => return comparer.is_same(type_id, base, value)
  }

  true
}

fn Finder.compare(
  edit self,
  edit comparer: Comparer,
  take step: Step,
  type_id: TypeId,
  base: Value?,
  value: Value?,
) {
  proved require if value is some(after) { belongs_to(comparer.types, type_id, after) }
  proved require if base is some(before) { belongs_to(comparer.types, type_id, before) }
  proved require have_their_types(comparer.types, @found)
  claim have_their_types(comparer.types, @found) and @found.size >= (old @found).size
  claim if @found.size == (old @found).size { comparer.mean_the_same(type_id, base, value) }

  if base == value { return }

  @path.push(step)
  is_done = base is some(before)
    and value is some(after)
    and @compare_parts(edit comparer, type_id, before, after)
  if not is_done {
    path = @path.map(each => each.text()).join("")
    @found.push(Difference { path: path.trim_prefix("."), type_id, value })
  }

  _ = @path.pop()
}
