// Reads the values that have no other values inside them.
import codec
import ./bits { Bits }
import ./meaning
import ./notation { Item, Notation }
import ./schema { Type }
import ./shapes { Alphabet, Names, Shape }
import ./source { Place, Problem, problem }
import ./validity
import ./values { Simple }

pub fn parse(declared: Type, written: Notation) -> Simple {
  claim if succeeds { meaning.means_simple(declared.shape, written.form, result) }
  claim if succeeds { validity.is_simple_of(declared.shape, result) }

  // Decimal digits in quotes are a value of every string type.
  claim if declared.shape is :string(_) and written.form is :string(text) {
    if every byte in text.bytes { byte.is_digit() } { succeeds }
  }

  place = written.place
  match declared.shape.value {
    :boolean if written.form is :boolean(truth) => :boolean(truth)
    :null if written.form is :null => :null
    :integer(_) if written.form is :number(digits) => :integer(notation.integer_of(digits, place))
    :integer(names) if written.form is :name(name) and names.numbers.get(name) is some(number) =>
      :integer(number)
    :enumerated(items) if written.form is :name(name) and items.has(name) => :enumerated(name)
    :bits(names) if written.form is :braces(items) => :bits(named_bits(declared, names, items))
    :bits(names) if written.form is :binary(digits) =>
      :bits(bits_under(names, Bits.of_binary(digits)))
    :bits(names) if written.form is :hex(digits) => :bits(bits_under(names, Bits.of_hex(digits)))
    :octets if written.form is :hex(digits) => :octets(octets_of_hex(digits, place))
    :octets if written.form is :binary(digits) => :octets(octets_of_binary(digits, place))
    :string(alphabet) if written.form is :string(text) => {
      check_characters(alphabet, text, place)
      :string(text)
    }
    else => fail mismatch(declared, written)
  }
}

// The problem with notation that can't be a value of this type.
pub fn mismatch(declared: Type, written: Notation) -> Problem {
  problem(
    written.place,
    "expected {wanted(declared.shape)} for {declared.label}, found {written.form.description()}",
  )
}

fn wanted(shape: Shape) -> Text {
  match shape {
    :boolean => "TRUE or FALSE"
    :null => "NULL"
    :integer(names) if names.numbers.is_empty() => "a number"
    :integer(names) => "a number or {one_of(names.numbers.keys())}"
    :enumerated(items) => one_of(items.keys())
    :bits(names) if names.numbers.is_empty() => "a '...'B or '...'H string"
    :bits(_) => "named bits in braces"
    :octets => "a '...'H string"
    :identifier => "arcs in braces"
    :string(_) => "a \"...\" string"
    :record(_, _) => "fields in braces"
    :choice(_) => "'alternative : value'"
    :list(_, _) => "a list in braces"
  }
}

// Lists the names that would do, or the first few of many.
pub fn one_of(names: [Text]) -> Text {
  shown = 8
  listed = names.first_items(shown).join(", ")
  if names.size > shown { "one of ({listed}, ...)" } else { "one of ({listed})" }
}

// What a bit string means under a type that has these names for its bits.
fn bits_under(names: Names, take given: Bits) -> Bits {
  claim result.ones == old given.ones and meaning.has_length(names, result, old given.size)

  if names.numbers.is_empty() { given } else { given.without_trailing_zeros() }
}

fn named_bits(declared: Type, names: Names, items: [Item]) -> Bits {
  claim if succeeds { meaning.means_named_bits(names, items, result) }

  var positions = Set<Int>()
  for done, item in items {
    invariant every each in items[..done] {
      meaning.bit_named(names, each) is some(at) and positions.has(at)
    }

    invariant every at in positions {
      any each in items[..done] { meaning.bit_named(names, each) == at }
    }

    place = item[0].place
    :name(name) = item[0].form else fail problem(
      place,
      "expected the name of a bit of {declared.label}, found {item[0].form.description()}",
    )

    number =
      names.numbers.get(name) else fail problem(place, "{declared.label} has no bit '{name}'")
    if item.get(1) is some(extra) {
      fail problem(extra.place, "expected ',' before {extra.form.description()}")
    }

    position = number.to_int() else panic("a bit's number was checked when it was declared")
    if positions.has(position) { fail problem(place, "the bit '{name}' is given twice") }
    positions.add(position)
  }

  Bits.of_positions(positions)
}

// X.680 would pad an odd number of digits with a zero, which changes an identifier unnoticed.
fn octets_of_hex(digits: Str, place: Place) -> List<u8> {
  claim if succeeds { meaning.are_hex_of(digits, result) }

  proof decodes_each_pair(digits)
  codec.from_hex(digits) else fail problem(
    place,
    "{digits.size.with_noun("hex digit", "hex digits")} can't fill whole octets",
  )
}

proof fn decodes_each_pair(digits: [u8]) {
  claim if codec.hex_decoded(digits) is some(octets) { meaning.are_hex_of(digits, octets) }

  if digits.size >= 2 {
    decodes_each_pair(digits[..digits.size - 2])
    decodes_each_pair(digits[2..])
  }
}

fn octets_of_binary(digits: Str, place: Place) -> List<u8> {
  claim if succeeds { meaning.means_octets(:binary(digits), result) }

  if digits.size % 8 != 0 {
    fail problem(place, "{digits.size.with_noun("bit", "bits")} can't fill whole octets")
  }

  Bits.of_binary(digits).octets()
}

pub fn check_characters(alphabet: Alphabet, text: Str, place: Place) {
  claim succeeds == validity.is_string_of(alphabet, text)

  for char in text.chars {
    invariant validity.is_string_of(alphabet, text) == validity.is_string_of(alphabet, _rest)

    if not allows(alphabet, char) {
      fail problem(place, "{notation.show_char(char)} isn't allowed in {alphabet.keyword}")
    }
  }
}

fn allows(alphabet: Alphabet, char: Char) -> Bool {
  claim result == validity.is_char_of(alphabet, Int(char))

  match alphabet {
    :numeric => char is '0'..='9' | ' '
    :printable => char is 'A'..='Z' | 'a'..='z' | '0'..='9' | ' ' | '\'' | '(' | ')' | '+' | ','
      | '-' | '.' | '/' | ':' | '=' | '?'
    :visible => char is ' '..='~'
    :ia5 => Int(char) < 128
    :utf8 => true
  }
}
