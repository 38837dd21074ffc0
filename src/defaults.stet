// The DEFAULTs, and how they fill in the fields that a value leaves out.
import ./syntax { ValueId }
import ./values { Field, Value }

// The value of each DEFAULT, with any defaults inside it spelled out.
pub type Defaults { pub readonly values: Map<ValueId, Value> }
  claim every _, value in @values { is_spelled_out(value) }

pub fn Defaults.new() -> Defaults { Defaults { values: Map() } }

// The defaults that `written` leaves out have to be added first.
pub fn Defaults.add(edit self, id: ValueId, written: Value) {
  proved require @can_restore(written)
  claim @values.has(id) and restores_to(old @values, written, @values[id])
  claim every other: ValueId {
    other == id or @values.get(other) == (old @values).get(other)
  }

  @values[id] = @restore(written)
}

// Each one spells out its definition's value, which is in `written`.
pub spec fn Defaults.come_from(self, written: [Value]) -> Bool {
  every id, full in @values {
    id < written.size and restores_to(@values, written[id], full)
  }
}

pub spec fn Defaults.can_restore(self, value: Value) -> Bool {
  every id: ValueId {
    if leaves_out(value, id) { @values.has(id) }
  }
}

pub spec fn Defaults.can_omit(self, value: Value) -> Bool {
  every id: ValueId {
    if has_field_with(value, id) { @values.has(id) }
  }
}

// Fills in every field that was left to its default, at any depth.
pub fn Defaults.restore(self, value: Value) -> Value {
  proved require @can_restore(value)
  claim never panics except ["deep recursion"]
  claim terminates
  claim restores_to(@values, value, result)
  claim is_spelled_out(result)

  match value {
    :simple(_) => value
    :choice(name, inner) => :choice(name, Frozen.of(@restore(inner)))
    :list(_, items) => {
      var restored = List<Value>()
      for item in items.value { restored.push(@restore(item)) }
      :list(none, Frozen.of(restored))
    }
    :record(fields) => {
      var restored = List<Field>()
      for field in fields.value {
        inner: Value? = match field.value {
          some(given) => @restore(given)
          none if field.default is some(id) => @values[id]
          none => none
        }

        restored.push(Field { default: field.default, value: inner })
      }

      :record(Frozen.of(restored))
    }
  }
}

// No field that has a default is absent and no list has a place, at any depth.
pub spec fn is_spelled_out(value: Value) -> Bool {
  match value {
    :simple(_) => true
    :choice(_, inner) => is_spelled_out(inner)
    :list(place, items) => place is none and every item in items.value { is_spelled_out(item) }
    :record(fields) => every field in fields.value {
      if field.value is some(inner) { is_spelled_out(inner) } else { field.default is none }
    }
  }
}

// A field that has this default is absent, at some depth.
pub spec fn leaves_out(value: Value, id: ValueId) -> Bool {
  match value {
    :simple(_) => false
    :choice(_, inner) => leaves_out(inner, id)
    :list(_, items) => any item in items.value { leaves_out(item, id) }
    :record(fields) => any field in fields.value {
      if field.value is some(inner) { leaves_out(inner, id) } else { field.default == id }
    }
  }
}

// A field at some depth has this default, whether or not it's absent.
pub spec fn has_field_with(value: Value, id: ValueId) -> Bool {
  match value {
    :simple(_) => false
    :choice(_, inner) => has_field_with(inner, id)
    :list(_, items) => any item in items.value { has_field_with(item, id) }
    :record(fields) => any field in fields.value {
      field.default == id or (field.value is some(inner) and has_field_with(inner, id))
    }
  }
}

// `full` is `short` with its absent defaults filled in and its lists' places dropped, and with
// nothing else changed.
pub spec fn restores_to(defaults: Map<ValueId, Value>, short: Value, full: Value) -> Bool {
  match short {
    :simple(_) => full == short
    :choice(name, inner) => full is :choice(full_name, full_inner)
      and full_name == name
      and restores_to(defaults, inner, full_inner)
    :list(_, items) => full is :list(none, full_items)
      and full_items.size == items.size
      and every at in 0..items.size { restores_to(defaults, items[at], full_items[at]) }
    :record(fields) => full is :record(full_fields)
      and full_fields.size == fields.size
      and every at in 0..fields.size {
        full_fields[at].default == fields[at].default and match fields[at].value {
          some(inner) =>
            full_fields[at].value is some(full_inner) and restores_to(defaults, inner, full_inner)
          none if fields[at].default is some(id) =>
            defaults.has(id) and full_fields[at].value == some(defaults[id])
          none => full_fields[at].value is none
        }
      }
  }
}

// No field that `short` keeps, at any depth, has its default value in `full`.
pub spec fn keeps_no_default(defaults: Map<ValueId, Value>, full: Value, short: Value) -> Bool {
  match full {
    :simple(_) => true
    :choice(_, inner) => short is :choice(_, kept) and keeps_no_default(defaults, inner, kept)
    :list(_, items) => short is :list(_, kept)
      and kept.size == items.size
      and every at in 0..items.size { keeps_no_default(defaults, items[at], kept[at]) }
    :record(fields) => short is :record(kept)
      and kept.size == fields.size
      and every at in 0..fields.size {
        if fields[at].value is some(inner) and kept[at].value is some(kept_inner) {
          not (fields[at].default is some(id) and defaults.has(id) and defaults[id] == inner)
            and keeps_no_default(defaults, inner, kept_inner)
        }
      }
  }
}

proof fn restores_one_way(
  defaults: Map<ValueId, Value>,
  short: Value,
  first: Value,
  second: Value,
) {
  require restores_to(defaults, short, first), restores_to(defaults, short, second)

  about restores_to(defaults, short, first), restores_to(defaults, short, second)
  claim first == second
}
