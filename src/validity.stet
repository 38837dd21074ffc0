// When a value belongs to a type. This is for claims, and is written apart from the code that tests
// values so that a slip in that can't change it.
import ./limits { fits_when_padded, is_allowed }
import ./schema { Type }
import ./shapes { Alphabet, Member, Shape, TypeId }
import ./values { Field, Simple, Value }

// The value and every part of it, at any depth, is of its type's kind and inside its type's limits.
pub spec fn belongs_to(types: [Type], id: TypeId, value: Value) -> Bool {
  id < types.size and has_shape(types, types[id].shape, value) and meets_limits(types[id], value)
}

// The same, but for the limits on the value itself.
pub spec fn has_shape(types: [Type], shape: Shape, value: Value) -> Bool {
  match value {
    :simple(simple) => is_simple_of(shape, simple)
    :choice(name, inner) => shape is :choice(alternatives)
      and alternatives.get(name) is some(chosen)
      and belongs_to(types, chosen.type_id, inner)
    :list(_, items) => shape is :list(element, _)
      and every item in items.value { belongs_to(types, element.type_id, item) }
    :record(fields) => shape is :record(members, _)
      and fields.size == members.size
      and every at in 0..fields.size {
        has_default_of(members.value_at(at), fields[at])
          and if fields[at].value is some(inner) {
            belongs_to(types, members.value_at(at).type_id, inner)
          } else {
            members.value_at(at).presence is not :required
          }
      }
  }
}

pub spec fn has_default_of(member: Member, field: Field) -> Bool {
  if member.presence is :default(id) { field.default == id } else { field.default is none }
}

// The value itself is inside every range, SIZE and FROM of the type. This doesn't look at its
// parts.
pub spec fn meets_limits(declared: Type, value: Value) -> Bool {
  match value {
    :simple(simple) => simple_meets_limits(declared, simple)
    :list(_, items) => is_allowed(declared.limits, :size, items.size)
    :record(_) | :choice(_, _) => true
  }
}

pub spec fn simple_meets_limits(declared: Type, simple: Simple) -> Bool {
  all = declared.limits
  match simple {
    :integer(number) => is_allowed(all, :value, number.value())
    :bits(given) => if declared.shape is :bits(names) and not names.numbers.is_empty() {
      fits_when_padded(all, given.size)
    } else {
      is_allowed(all, :size, given.size)
    }
    :octets(octets) => is_allowed(all, :size, octets.size)
    :string(text) => is_allowed(all, :size, text.char_count()) and has_allowed_chars(declared, text)
    :boolean(_) | :null | :enumerated(_) | :identifier(_) => true
  }
}

pub spec fn has_allowed_chars(declared: Type, text: Str) -> Bool {
  every char in text.chars { is_allowed(declared.limits, :alphabet, Int(char)) }
}

// The value is of the kind that the shape calls for.
pub spec fn is_simple_of(shape: Shape, simple: Simple) -> Bool {
  match simple {
    :boolean(_) => shape is :boolean
    :null => shape is :null
    :integer(_) => shape is :integer(_)
    :enumerated(name) => shape is :enumerated(items) and items.has(name)
    :bits(given) =>
      shape is :bits(names) and (names.numbers.is_empty() or given.has_no_trailing_zero())
    :octets(_) => shape is :octets
    :identifier(_) => shape is :identifier
    :string(text) => shape is :string(alphabet) and is_string_of(alphabet, text)
  }
}

pub spec fn is_string_of(alphabet: Alphabet, text: Str) -> Bool {
  every char in text.chars { is_char_of(alphabet, Int(char)) }
}

// X.680's tables, by code point.
pub spec fn is_char_of(alphabet: Alphabet, code: Int) -> Bool {
  match alphabet {
    :numeric => code is 0x20 | 0x30..=0x39
    :printable => code is 0x20 | 0x27..=0x29 | 0x2B..=0x3A | 0x3D | 0x3F | 0x41..=0x5A | 0x61..=0x7A
    :visible => code is 0x20..=0x7E
    :ia5 => code is 0..=0x7F
    :utf8 => true
  }
}
