// What notation means under a type. This is for claims, and is written apart from the readers so
// that a slip in them can't change it.
import big { Integer }
import ./bits { Bits }
import ./notation { Form, Item }
import ./shapes { Names, Shape }
import ./values { Simple }

// `form` stands for this value. The shape picks the rule, and the notation has to suit it.
pub spec fn means_simple(shape: Shape, form: Form, simple: Simple) -> Bool {
  match shape {
    :boolean => form is :boolean(truth) and simple == :boolean(truth)
    :null => form is :null and simple is :null
    :integer(names) => simple is :integer(number) and means_number(names, form, number)
    :enumerated(_) => form is :name(name) and simple == :enumerated(name)
    :bits(names) => simple is :bits(given) and means_bits(names, form, given)
    :octets => simple is :octets(octets) and means_octets(form, octets)
    :string(_) => form is :string(text) and simple == :string(text)
    :identifier | :record(_, _) | :choice(_) | :list(_, _) => false
  }
}

// Digits that begin with a zero are never taken for a number.
pub spec fn means_number(names: Names, form: Form, number: Integer) -> Bool {
  match form {
    :name(name) => names.numbers.get(name) == number
    :number(digits) => not has_leading_zero(digits) and every other: Integer {
      if digits == signed_decimal(other.value()) { number == other }
    }
    else => false
  }
}

pub spec fn has_leading_zero(digits: [u8]) -> Bool {
  (digits.size > 1 and digits[0] == '0')
    or (digits.size > 2 and digits[0] == '-' and digits[1] == '0')
}

// Every digit is in an octet, and no digit is added.
pub spec fn means_octets(form: Form, octets: [u8]) -> Bool {
  match form {
    :hex(digits) => are_hex_of(digits, octets)
    :binary(digits) => digits.size == 8 * octets.size and every at in 0..octets.size {
      octets[at] == 16 * binary_value(digits, 8 * at) + binary_value(digits, 8 * at + 4)
    }
    else => false
  }
}

pub spec fn are_hex_of(digits: [u8], octets: [u8]) -> Bool {
  digits.size == 2 * octets.size and every at in 0..octets.size {
    octets[at] == 16 * digit_of(digits[2 * at]) + digit_of(digits[2 * at + 1])
  }
}

// The value of the four binary digits from `start`.
pub spec fn binary_value(digits: [u8], start: Int) -> Int {
  8 * one_at(digits, start)
    + 4 * one_at(digits, start + 1)
    + 2 * one_at(digits, start + 2)
    + one_at(digits, start + 3)
}

pub spec fn one_at(digits: [u8], at: Int) -> Int {
  if digits.get(at) == '1' { 1 } else { 0 }
}

// The bits that `form` stands for, under a type that has these names.
pub spec fn means_bits(names: Names, form: Form, given: Bits) -> Bool {
  match form {
    :braces(items) => means_named_bits(names, items, given)
    :binary(digits) => has_length(names, given, digits.size)
      and every at in 0..digits.size { given.ones.has(at) == (digits[at] == '1') }
    :hex(digits) => has_length(names, given, 4 * digits.size)
      and every at in 0..digits.size { given.hex_digit(at) == digit_of(digits[at]) }
    else => false
  }
}

// Just the bits that are named are set.
pub spec fn means_named_bits(names: Names, items: [Item], given: Bits) -> Bool {
  given.has_no_trailing_zero()
    and (every item in items { bit_named(names, item) is some(at) and given.ones.has(at) })
    and every at in given.ones {
      any item in items { bit_named(names, item) == at }
    }
}

pub spec fn bit_named(names: Names, item: Item) -> Int? {
  if item.size == 1 and item[0].form is :name(name) and names.numbers.get(name) is some(number) {
    number.value()
  } else {
    none
  }
}

// The length is kept, unless the type names its bits.
pub spec fn has_length(names: Names, given: Bits, written: Int) -> Bool {
  if names.numbers.is_empty() {
    given.size == written
  } else {
    given.size <= written and given.has_no_trailing_zero()
  }
}
