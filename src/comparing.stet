// Tells whether two values mean the same, without spelling them out.
import ./defaults { Defaults }
import ./printer
import ./restoring { has_every_default }
import ./sameness { are_only_changes, is_same_part, value_or_default }
import ./schema { Type }
import ./shapes { TypeId }
import ./sorting
import ./validity { belongs_to }
import ./values { Field, ListPlace, Value }
import ./weights { weight }

// Sets are compared item by item, and sorted if that fails. One that's inside this many others is
// left for them to sort, or a deep value would be sorted again at every level.
const max_sets_above = 2

type SetDepth = Int where 0 <= it <= max_sets_above

// `written` has each definition's value, and `defaults` has the DEFAULTs among them spelled out.
pub type Comparer {
  pub readonly types: [Type],
  pub readonly written: [Value],
  pub readonly defaults: read Defaults,
  earlier: Map<Pair, Comparison>,
  sets_above: SetDepth = 0,  // how many sets the values that are being compared are inside
}
  claim has_every_default(@types, @defaults) and @defaults.come_from(@written)
  claim schema.agree_with_origins(@types)
  claim every pair, done in @earlier {
    every id in 0..@types.size {
      if @types[id].origin == pair.origin {
        are_only_changes(@types, @defaults, id, done.first, done.second, done.unequal)
      }
    }
  }

data Pair { origin: TypeId, first: ListPlace?, second: ListPlace?, sets_above: SetDepth }

data Comparison { first: Value, second: Value, unequal: Frozen<List<Size>> }

pub fn Comparer.new(types: [Type], written: [Value], defaults: read Defaults) -> Comparer {
  proved require has_every_default(types, defaults) and defaults.come_from(written)
  proved require schema.agree_with_origins(types)

  Comparer { types, written, defaults, earlier: Map() }
}

pub spec fn Comparer.mean_the_same(self, id: TypeId, first: Value?, second: Value?) -> Bool {
  is_same_part(@types, @defaults, id, first, second)
}

// The field's value, or its DEFAULT as that was written.
pub fn Comparer.value_of(self, field: Field) -> Value? {
  proved require if field.default is some(id) { id < @written.size }
  claim result == value_or_default(@written, field)

  field.value else field.default.map(id => @written[id])
}

pub fn Comparer.is_same(edit self, type_id: TypeId, first: Value, second: Value) -> Bool {
  proved require belongs_to(@types, type_id, first) and belongs_to(@types, type_id, second)
  claim never panics except ["deep recursion", "deep values", printer.Printer.item]
  claim if result { @mean_the_same(type_id, first, second) }
  claim terminates

  // A list goes through three more functions before its items come back here.
  decreases (weight(@defaults, first), 3)

  if first == second { return true }

  proof sameness.by_parts(@types, @written, @defaults, type_id, first, second)
  proof restoring.written_defaults_keep_types(@types, @defaults, @written)
  proof restoring.no_default_is_missing(@types, @defaults, type_id, first)
  proof weights.fields_are_lighter(@defaults, @written, first)
  match (@types[type_id].shape.value, first, second) {
    (:record(members, _), :record(ones), :record(others)) => {
      for at in 0..members.size {
        invariant every done in 0..at {
          @mean_the_same(
            members.value_at(done).type_id,
            @value_of(ones[done]),
            @value_of(others[done]),
          )
        }

        is_same = match (@value_of(ones[at]), @value_of(others[at])) {
          (some(one), some(other)) => @is_same(members.value_at(at).type_id, one, other)
          (none, none) => true
          else => false
        }

        if not is_same { return false }
      }

      true
    }
    (_, :list(_, ones), :list(_, others)) =>
      ones.size == others.size and @unequal_items(type_id, first, second).is_empty()
    (:choice(alternatives), :choice(name, one), :choice(chosen, other)) =>
      name == chosen and @is_same(alternatives[name].type_id, one, other)
    else => false
  }
}

// The positions that both lists have, and differ at. Sets with the same items have none. The
// answer is kept, since thousands of profiles may share the lists.
pub fn Comparer.unequal_items(
  edit self,
  type_id: TypeId,
  first: Value,
  second: Value,
) -> Frozen<List<Size>> {
  proved require belongs_to(@types, type_id, first) and belongs_to(@types, type_id, second)
  proved require first is :list(_, _) and second is :list(_, _)
  claim never panics except ["deep recursion", "deep values", printer.Printer.item]
  claim are_only_changes(@types, @defaults, type_id, first, second, result)
  decreases (weight(@defaults, first), 2)

  (:list(first_place, _), :list(second_place, _)) = (first, second) else panic("both are lists")
  pair = Pair {
    origin: @types[type_id].origin,
    first: first_place,
    second: second_place,
    sets_above: @sets_above,
  }

  if @earlier.get(pair) is some(done) and done.first == first and done.second == second {
    return done.unequal
  }

  positions = @compare_lists(type_id, first, second)
  prove every id in 0..@types.size {
    if @types[id].origin == pair.origin {
      are_only_changes(@types, @defaults, id, first, second, positions)
    }
  } by {
    sameness.under_alias(@types, @defaults, type_id, id, first, second)
  }

  unequal = Frozen.of(positions)
  @earlier[pair] = Comparison { first, second, unequal }
  unequal
}

// Works out the answer that `unequal_items` keeps.
fn Comparer.compare_lists(edit self, type_id: TypeId, first: Value, second: Value) -> List<Size> {
  proved require belongs_to(@types, type_id, first) and belongs_to(@types, type_id, second)
  proved require first is :list(_, _) and second is :list(_, _)
  claim never panics except ["deep recursion", "deep values", printer.Printer.item]
  claim are_only_changes(@types, @defaults, type_id, first, second, result)
  decreases (weight(@defaults, first), 1)

  (:list(element, order), :list(_, ones), :list(_, others)) =
    (@types[type_id].shape.value, first, second) else panic("both are lists of this type")

  sets_above = @sets_above
  may_sort = order is :set and sets_above < max_sets_above
  if may_sort { @sets_above += 1 }
  positions = @compare_items(element.type_id, ones, others)
  @sets_above = sets_above

  // Lists mean the same if their items do. Sets also do if they sort to the same value.
  proof sameness.by_parts(@types, @written, @defaults, type_id, first, second)
  if not may_sort or positions.is_empty() { return positions }
  if @spelled_and_sorted(type_id, first) == @spelled_and_sorted(type_id, second) { return [] }
  positions
}

// Compares the items position by position.
fn Comparer.compare_items(
  edit self,
  type_id: TypeId,
  ones: [Value],
  others: [Value],
) -> List<Size> {
  proved require every item in ones { belongs_to(@types, type_id, item) }
  proved require every item in others { belongs_to(@types, type_id, item) }
  claim never panics except ["deep recursion", "deep values", printer.Printer.item]
  claim every at in 0..min(ones.size, others.size) {
    result.has(at) or @mean_the_same(type_id, ones[at], others[at])
  }

  decreases (1 + ones.sum(item => weight(@defaults, item)), 0)

  var positions = List<Size>()
  for at in 0..min(ones.size, others.size) {
    if not @is_same(type_id, ones[at], others[at]) { positions.push(at) }
  }

  positions
}

fn Comparer.spelled_and_sorted(self, type_id: TypeId, value: Value) -> Value {
  proved require belongs_to(@types, type_id, value)
  claim sameness.sorts_to(@types, @defaults, type_id, value, result)

  proof restoring.no_default_is_missing(@types, @defaults, type_id, value)
  full = @defaults.restore(value)
  proof restoring.restoring_keeps_type(@types, @defaults.values, type_id, value, full)

  sorting.sorted(@types, @defaults, type_id, full)
}
