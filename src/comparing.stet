// Tells whether two values mean the same, without spelling them out. Each pair of lists is only
// compared once, since thousands of profiles may share them.
import ./defaults { Defaults, restores_to }
import ./schema { Type }
import ./set_meaning { mean_the_same }
import ./shapes { TypeId }
import ./sorting
import ./validity { belongs_to }
import ./values { Field, ListPlace, Value }

// Sets are compared item by item, and sorted if that fails. One that's inside this many others is
// left for them to sort, or a deep value would be sorted again at every level.
const max_sets_above = 2

type SetDepth = Int where 0 <= it <= max_sets_above

// `written` has each definition's value, and `defaults` has the DEFAULTs among them spelled out.
pub type Comparer {
  pub readonly types: [Type],
  pub readonly written: [Value],
  pub readonly defaults: read Defaults,
  earlier: Map<Pair, Comparison>,
}
  claim has_defaults_for(@types, @written, @defaults) and schema.agree_with_origins(@types)
  claim every pair, done in @earlier {
    every id in 0..@types.size {
      if @types[id].origin == pair.origin
          and have_one_size(done.first, done.second)
          and done.unequal.is_empty() {
        mean_the_same(@types, @defaults, id, done.first, done.second)
      }
    }
  }

data Pair { origin: TypeId, first: ListPlace?, second: ListPlace?, sets_above: SetDepth }

data Comparison { first: Value, second: Value, unequal: Frozen<List<Size>> }

pub spec fn have_one_size(first: Value, second: Value) -> Bool {
  first is :list(_, ones) and second is :list(_, others) and ones.size == others.size
}

// Every field's DEFAULT is there, and belongs to the field's type.
pub spec fn has_defaults_for(types: [Type], written: [Value], defaults: Defaults) -> Bool {
  every id in 0..types.size {
    if types[id].shape is :record(fields, _) {
      every _, field in fields {
        if field.presence is :default(key) {
          key < written.size
            and belongs_to(types, field.type_id, written[key])
            and defaults.values.get(key) is some(full)
            and belongs_to(types, field.type_id, full)
            and restores_to(defaults.values, written[key], full)
        }
      }
    }
  }
}

pub fn Comparer.new(types: [Type], written: [Value], defaults: read Defaults) -> Comparer {
  proved require has_defaults_for(types, written, defaults) and schema.agree_with_origins(types)

  Comparer { types, written, defaults, earlier: Map() }
}

// The field's value, or its DEFAULT as that was written.
pub fn Comparer.value_of(self, field: Field) -> Value? {
  field.value else field.default.map(id => @written[id])
}

pub fn Comparer.is_same(
  edit self,
  type_id: TypeId,
  first: Value,
  second: Value,
  sets_above: SetDepth = 0,
) -> Bool {
  proved require belongs_to(@types, type_id, first) and belongs_to(@types, type_id, second)
  claim if result { mean_the_same(@types, @defaults, type_id, first, second) }

  if first == second { return true }

  match (@types[type_id].shape.value, first, second) {
    (:record(members, _), :record(ones), :record(others)) => {
      for at in 0..members.size {
        is_same = match (@value_of(ones[at]), @value_of(others[at])) {
          (some(one), some(other)) => @is_same(members.value_at(at).type_id, one, other, sets_above)
          (none, none) => true
          else => false
        }

        if not is_same { return false }
      }

      true
    }
    (_, :list(_, ones), :list(_, others)) =>
      ones.size == others.size and @unequal_items(type_id, first, second, sets_above).is_empty()
    (:choice(alternatives), :choice(name, one), :choice(chosen, other)) =>
      name == chosen and @is_same(alternatives[name].type_id, one, other, sets_above)
    else => false
  }
}

// The positions that both lists have, and differ at. Sets with the same items have none.
pub fn Comparer.unequal_items(
  edit self,
  type_id: TypeId,
  first: Value,
  second: Value,
  sets_above: SetDepth = 0,
) -> Frozen<List<Size>> {
  proved require belongs_to(@types, type_id, first) and belongs_to(@types, type_id, second)
  claim if have_one_size(first, second) and result.is_empty() {
    mean_the_same(@types, @defaults, type_id, first, second)
  }

  (:list(element, order), :list(first_place, ones), :list(second_place, others)) =
    (@types[type_id].shape.value, first, second) else panic("both are lists of this type")

  pair = Pair {
    origin: @types[type_id].origin,
    first: first_place,
    second: second_place,
    sets_above,
  }

  if @earlier.get(pair) is some(done) and done.first == first and done.second == second {
    return done.unequal
  }

  may_sort = order is :set and sets_above < max_sets_above
  var positions = List<Size>()
  for at in 0..min(ones.size, others.size) {
    if not @is_same(
      element.type_id,
      ones[at],
      others[at],
      sets_above + if may_sort { 1 } else { 0 },
    ) {
      positions.push(at)
    }
  }

  if may_sort
      and not positions.is_empty()
      and @in_order(type_id, first) == @in_order(type_id, second) {
    positions = []
  }

  unequal = Frozen.of(positions)
  @earlier[pair] = Comparison { first, second, unequal }
  unequal
}

fn Comparer.in_order(self, type_id: TypeId, value: Value) -> Value {
  sorting.sorted(@types, @defaults, type_id, @defaults.restore(value))
}

// Leaves out each field that means the same as its DEFAULT, at any depth.
pub fn Comparer.without_defaults(edit self, type_id: TypeId, value: Value) -> Value {
  proved require belongs_to(@types, type_id, value)
  claim belongs_to(@types, type_id, result)
  claim mean_the_same(@types, @defaults, type_id, value, result)

  match (@types[type_id].shape.value, value) {
    (_, :simple(_)) => value
    (:choice(alternatives), :choice(name, inner)) =>
      :choice(name, Frozen.of(@without_defaults(alternatives[name].type_id, inner)))
    (:record(members, _), :record(fields)) => {
      var kept = List<Field>()
      for at, field in fields.value {
        field_type = members.value_at(at).type_id
        inner: Value? = match field.value {
          some(given) if field.default is some(id) and @is_same(field_type, given, @written[id]) =>
            none
          some(given) => @without_defaults(field_type, given)
          none => none
        }

        kept.push(Field { default: field.default, value: inner })
      }

      :record(Frozen.of(kept))
    }
    (:list(element, _), :list(place, items)) => {
      var kept = List<Value>()
      for item in items.value { kept.push(@without_defaults(element.type_id, item)) }
      :list(place, Frozen.of(kept))
    }
    else => panic("the value was read under this type")
  }
}
