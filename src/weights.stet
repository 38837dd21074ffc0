// Measures that show why comparing and printing a value end. A comparison may go on from an absent
// field into its DEFAULT, so it counts those too. There's no code here.
import ./defaults { Defaults, restores_to }
import ./sameness
import ./values { Value }

// How many parts the value has at any depth, counting itself, once its defaults are spelled out.
pub spec fn weight(defaults: Defaults, value: Value) -> Int {
  claim result >= 1

  1 + match value {
    :simple(_) => 0
    :choice(_, inner) => weight(defaults, inner)
    :list(_, items) => items.value.sum(item => weight(defaults, item))
    :record(fields) => fields.value.sum(field => if field.value is some(inner) {
      weight(defaults, inner)
    } else if field.default is some(id) and defaults.values.get(id) is some(full) {
      part_count(full)
    } else {
      0
    })
  }
}

// The same, without the defaults that it leaves out.
pub spec fn part_count(value: Value) -> Int {
  claim result >= 1

  1 + match value {
    :simple(_) => 0
    :choice(_, inner) => part_count(inner)
    :list(_, items) => items.value.sum(item => part_count(item))
    :record(fields) =>
      fields.value.sum(field => if field.value is some(inner) { part_count(inner) } else { 0 })
  }
}

proof fn weighs_as_spelled_out(defaults: Defaults, short: Value, full: Value) {
  claim if restores_to(defaults.values, short, full) { weight(defaults, short) == part_count(full) }
}

// Each field is lighter than its record, even if it's left to a DEFAULT that's taken as written.
pub proof fn fields_are_lighter(defaults: Defaults, written: [Value], value: Value) {
  require defaults.come_from(written) and defaults.can_restore(value)
  claim if value is :record(fields) {
    every field in fields.value {
      if sameness.value_or_default(written, field) is some(part) {
        weight(defaults, part) < weight(defaults, value)
      }
    }
  }

  prove every id, full in defaults.values { weight(defaults, written[id]) == part_count(full) } by {
    weighs_as_spelled_out(defaults, written[id], full)
  }
}
