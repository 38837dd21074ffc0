// What notation means under a type. This is for claims, and is written apart from the readers so
// that a slip in them can't change it.
import ./bits { Bits }
import ./notation { Form, Item }
import ./shapes { Names }

// The bits that `form` stands for, under a type that has these names.
pub spec fn means_bits(names: Names, form: Form, given: Bits) -> Bool {
  match form {
    :braces(items) => means_named_bits(names, items, given)
    :binary(digits) => has_length(names, given, digits.size)
      and every at in 0..digits.size { given.ones.has(at) == (digits[at] == '1') }
    :hex(digits) => has_length(names, given, 4 * digits.size)
      and every at in 0..digits.size { given.hex_digit(at) == digit_of(digits[at]) }
    else => false
  }
}

// Just the bits that are named are set.
pub spec fn means_named_bits(names: Names, items: [Item], given: Bits) -> Bool {
  given.has_no_trailing_zero()
    and (every item in items { bit_named(names, item) is some(at) and given.ones.has(at) })
    and every at in given.ones {
      any item in items { bit_named(names, item) == at }
    }
}

pub spec fn bit_named(names: Names, item: Item) -> Int? {
  if item.size == 1 and item[0].form is :name(name) and names.numbers.get(name) is some(number) {
    number.value()
  } else {
    none
  }
}

// The length is kept, unless the type names its bits.
pub spec fn has_length(names: Names, given: Bits, written: Int) -> Bool {
  if names.numbers.is_empty() {
    given.size == written
  } else {
    given.size <= written and given.has_no_trailing_zero()
  }
}
