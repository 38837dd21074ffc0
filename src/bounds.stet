// Works out the bounds of a constraint, which may be names.
import big { Integer }
import ./constraints { Constraint, Measure, WrittenRange }
import ./limits { Limit, Range }
import ./notation { Notation }
import ./schema { Type }
import ./shapes { Shape }
import ./source { problem }
import ./syntax { Program }

// `types` needs only its shapes. `shape` is that of the type that's constrained.
pub fn limit_of(program: Program, types: [Type], shape: Shape, constraint: Constraint) -> Limit {
  measure = constraint.measure
  if not can_limit(measure, shape) {
    fail problem(constraint.place, "{measure.noun} can't be used with {shape.keyword()}")
  }

  scope = Scope { program, types, shape, measure }
  ranges = constraint.ranges.flat_map(range => scope.ranges(range))
  shown = ranges.map(range => range_text(measure, range)).join(" | ")
  Limit { measure, ranges, text: "{measure.prefix}({shown})" }
}

table can_limit(measure: Measure, shape: Shape) -> Bool {
  :value    | :integer(_) => true
  :size     | :bits(_) or :octets or :string(_) or :list(_, _) => true
  :alphabet | :string(_)  => true
  _         | _           => false
}

type Scope { program: read Program, types: [Type], shape: read Shape, measure: Measure }

fn Scope.ranges(self, written: WrittenRange) -> List<Range> {
  match written {
    :single(only) => @numbers(only).map(n => Range { low: n, high: n })
    :between(from, to) => {
      range = Range {
        low: from.map(bound => @number(bound)),
        high: to.map(bound => @number(bound)),
      }

      if range.low is some(low) and range.high is some(high) and low.compare(high) > 0 {
        start = from else panic("a range with a low bound was written with one")
        fail problem(start.place, "the range {range_text(@measure, range)} is empty")
      }

      [range]
    }
  }
}

fn Scope.number(self, bound: Notation) -> Integer {
  numbers = @numbers(bound)
  [only] = numbers else fail problem(bound.place, "each end of a range has to be one character")
  only
}

// One number, or in an alphabet, one for each character of a string.
fn Scope.numbers(self, bound: Notation) -> List<Integer> {
  literal = @follow_names(bound)
  if @measure is :alphabet {
    :string(text) = literal.form else fail problem(
      bound.place,
      "expected a \"...\" string, found {literal.form.description()}",
    )

    return text.char_list().map(char => Integer.from_int(Int(char)))
  }

  :number(digits) = literal.form
    else fail problem(bound.place, "expected a number, found {literal.form.description()}")

  number = notation.integer_of(digits, bound.place)
  if @measure is :size and number.negative { fail problem(bound.place, "a size can't be negative") }
  [number]
}

// This goes by the notation, since a value can't be checked until its type's limits are known, and
// `top Level ::= 9` may be a bound of Level itself.
fn Scope.follow_names(self, bound: Notation) -> Notation {
  var written = bound, shape: read Shape = @shape, seen = Set<Text>()
  while written.form is :name(name) {
    if shape is :integer(names) and names.numbers.get(name) is some(number) {
      return Notation { place: written.place, form: :number(number.decimal()) }
    }

    if shape.has_item(name) { break }
    if seen.has(name) {
      fail problem(bound.place, "{name} is defined in terms of itself")
    }

    seen.add(name)

    named = @program.value_names.get(name) else fail problem(bound.place, "'{name}' isn't defined")
    definition = @program.values[named.id]
    shape = @types[definition.type_id].shape.value
    written = definition.notation
  }

  written
}

fn range_text(measure: Measure, range: Range) -> Text {
  low = range.low.map(n => bound_text(measure, n)) else "MIN"
  high = range.high.map(n => bound_text(measure, n)) else "MAX"
  if low == high { low } else { "{low}..{high}" }
}

fn bound_text(measure: Measure, bound: Integer) -> Text {
  if measure is not :alphabet { return bound.decimal() }

  code = bound.to_int() else panic("an alphabet's bounds come from characters")
  notation.show_char(Char.of(u32(code)) else panic("an alphabet's bounds come from characters"))
}
