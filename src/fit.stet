// Tests a value against the limits of its type. Its parts are tested as they're read.
import big { Integer }
import ./bits { Bits }
import ./constraints { Measure }
import ./limits
import ./notation
import ./schema { Type }
import ./source { Place, Problem, problem }
import ./validity { has_allowed_chars, meets_limits, simple_meets_limits }
import ./values { Simple, Value }

pub fn check(declared: Type, value: Value, place: Place) {
  claim succeeds == meets_limits(declared, value)
  claim if fails Problem(found) { found.place == place }

  if value is :simple(:bits(given)) {
    proof limits.can_pad_to(declared.limits, given.size, limits.Length { bits: given.size })
  }

  if declared.limits.is_empty() { return }

  misfit = match value {
    :simple(simple) => simple_misfit(declared, simple)
    :list(_, items) => size_misfit(declared, items.size, "item", "items")
    :record(_) | :choice(_, _) => none
  }

  if misfit is some(message) { fail problem(place, message) }
}

fn simple_misfit(declared: Type, simple: Simple) -> Text? {
  claim (result is none) == simple_meets_limits(declared, simple)

  match simple {
    :integer(number) => allows_only(declared, :value, number).map(text => "{text}, found {number}")
    :bits(given) => bits_misfit(declared, given)
    :octets(octets) => size_misfit(declared, octets.size, "octet", "octets")
    :string(text) => size_misfit(declared, text.char_count(), "character", "characters")
      else alphabet_misfit(declared, text)
    :boolean(_) | :null | :enumerated(_) | :identifier(_) => none
  }
}

// Named bits fit if they would with more zeros at the end.
fn bits_misfit(declared: Type, given: Bits) -> Text? {
  has_names = declared.shape is :bits(names) and not names.numbers.is_empty()
  if has_names and limits.padded_size(declared.limits, given) is not none { return none }

  size_misfit(declared, given.size, "bit", "bits")
}

fn size_misfit(declared: Type, size: Int, one: Str, many: Str) -> Text? {
  "{try allows_only(declared, :size, Integer.from_int(size))}, found {size.with_noun(one, many)}"
}

fn alphabet_misfit(declared: Type, text: Str) -> Text? {
  claim (result is none) == has_allowed_chars(declared, text)

  for char in text.chars {
    invariant has_allowed_chars(declared, text) == has_allowed_chars(declared, _rest)

    if allows_only(declared, :alphabet, Integer.from_int(Int(char))) is some(allowed) {
      return "{allowed}, found {notation.show_char(char)}"
    }
  }

  none
}

// Says what the type allows, if it doesn't allow `n`.
fn allows_only(declared: Type, measure: Measure, n: Integer) -> Text? {
  limit = try limits.broken_by(declared.limits, measure, n)
  "{declared.label} allows {limit.text}"
}
