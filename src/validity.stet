// When a value belongs to a type. This is for claims, and is written apart from the code that tests
// values so that a slip in that can't change it.
import ./limits { fits_when_padded, is_allowed }
import ./schema { Type }
import ./shapes { Alphabet, Shape }
import ./values { Simple, Value }

// The value itself is inside every range, SIZE and FROM of the type. This doesn't look at its
// parts.
pub spec fn meets_limits(declared: Type, value: Value) -> Bool {
  match value {
    :simple(simple) => simple_meets_limits(declared, simple)
    :list(items) => is_allowed(declared.limits, :size, items.size)
    :record(_) | :choice(_, _) => true
  }
}

pub spec fn simple_meets_limits(declared: Type, simple: Simple) -> Bool {
  all = declared.limits
  match simple {
    :integer(number) => is_allowed(all, :value, number.value())
    :bits(given) => if declared.shape is :bits(names) and not names.numbers.is_empty() {
      fits_when_padded(all, given.size)
    } else {
      is_allowed(all, :size, given.size)
    }
    :octets(octets) => is_allowed(all, :size, octets.size)
    :string(text) => is_allowed(all, :size, text.char_count()) and has_allowed_chars(declared, text)
    :boolean(_) | :null | :enumerated(_) | :identifier(_) => true
  }
}

pub spec fn has_allowed_chars(declared: Type, text: Str) -> Bool {
  every char in text.chars { is_allowed(declared.limits, :alphabet, Int(char)) }
}

// The value is of the kind that the shape calls for.
pub spec fn is_simple_of(shape: Shape, simple: Simple) -> Bool {
  match simple {
    :boolean(_) => shape is :boolean
    :null => shape is :null
    :integer(_) => shape is :integer(_)
    :enumerated(name) => shape is :enumerated(items) and items.has(name)
    :bits(given) =>
      shape is :bits(names) and (names.numbers.is_empty() or given.has_no_trailing_zero())
    :octets(_) => shape is :octets
    :identifier(_) => shape is :identifier
    :string(text) => shape is :string(alphabet) and is_string_of(alphabet, text)
  }
}

pub spec fn is_string_of(alphabet: Alphabet, text: Str) -> Bool {
  every char in text.chars { is_char_of(alphabet, Int(char)) }
}

// X.680's tables, by code point.
pub spec fn is_char_of(alphabet: Alphabet, code: Int) -> Bool {
  match alphabet {
    :numeric => code is 0x20 | 0x30..=0x39
    :printable => code is 0x20 | 0x27..=0x29 | 0x2B..=0x3A | 0x3D | 0x3F | 0x41..=0x5A | 0x61..=0x7A
    :visible => code is 0x20..=0x7E
    :ia5 => code is 0..=0x7F
    :utf8 => true
  }
}
