// Writes a value in its normal form, which depends only on the value and its type.
import big { Integer }
import codec
import ./bits { Bits }
import ./differences { Difference }
import ./limits
import ./meaning
import ./schema { Type }
import ./shapes { Names, Shape, TypeId }
import ./syntax { Definition }
import ./validity
import ./values { Simple, Value }
import ./weights { part_count }

const max_padded_bits = 4096

pub fn definition_text(types: [Type], definition: Definition, value: Value) -> Text {
  // Nothing that breaks its type is printed.
  proved require validity.belongs_to(types, definition.type_id, value)
  require definition.role is :named(_)

  // Printer.item counts the depth, which the reader limits.
  claim never panics except ["deep recursion", Printer.item]

  var printer = Printer { types, out: heading(definition) }
  printer.value(definition.type_id, value)
  printer.out.push('\n')
  printer.out
}

// Just the value, as it would follow a definition's `::=`.
pub fn value_text(types: [Type], type_id: TypeId, value: Value) -> Text {
  proved require validity.belongs_to(types, type_id, value)
  claim never panics except ["deep recursion", Printer.item]

  var printer = Printer { types, out: "" }
  printer.value(type_id, value)
  printer.out
}

// The definition as changes to the value that's named `base`.
pub fn changes_text(
  types: [Type],
  definition: Definition,
  base: Str,
  changes: [Difference],
) -> Text {
  proved require differences.have_their_types(types, changes)
  require definition.role is :named(_)
  claim never panics except ["deep recursion", Printer.item]

  var printer = Printer { types, out: "{heading(definition)}{base} WITH " }
  for at, change in changes { printer.item(at, change.path, change.type_id, change.value) }
  printer.close(changes.size)
  printer.out.push('\n')
  printer.out
}

fn heading(definition: Definition) -> Text {
  :named(type_text) = definition.role else panic("only named values are printed")
  "{definition.name} {type_text} ::= "
}

type Printer { types: [Type], out: Text, depth: Size = 0 }

fn Printer.value(edit self, type_id: TypeId, value: Value) {
  proved require validity.belongs_to(@types, type_id, value)
  decreases (part_count(value), 0)

  declared = @types[type_id]
  match value {
    :simple(simple) => @out.add(simple_text(declared, simple))
    :record(given) => {
      :record(fields, _) = declared.shape.value else panic("a record was read under this type")
      var count = 0
      for at, field in given.value {
        if field.value is some(inner) {
          @item(count, fields.key_at(at), fields.value_at(at).type_id, inner)
          count += 1
        }
      }

      @close(count)
    }
    :list(_, items) => {
      :list(element, _) = declared.shape.value else panic("a list was read under this type")
      for at, item in items.value { @item(at, element.name, element.type_id, item) }
      @close(items.size)
    }
    :choice(name, inner) => {
      :choice(alternatives) = declared.shape.value else panic("a choice was read under this type")
      @out.add("{name} : ")
      @value(alternatives[name].type_id, inner)
    }
  }
}

// Each item of a record or a list has its own line, so that profiles compare well line by line.
fn Printer.item(edit self, index: Int, label: Str?, type_id: TypeId, value: Value?) {
  proved require if value is some(given) { validity.belongs_to(@types, type_id, given) }
  decreases (if value is some(given) { part_count(given) } else { 0 }, 1)

  @out.add(if index == 0 { "\{" } else { "," })
  @depth += 1
  @new_line()
  if label is some(name) { @out.add("{name} ") }
  if value is some(given) { @value(type_id, given) } else { @out.add("ABSENT") }
  @depth -= 1
}

fn Printer.close(edit self, item_count: Int) {
  if item_count == 0 { @out.add("\{") } else { @new_line() }
  @out.add("}")
}

fn Printer.new_line(edit self) {
  @out.push('\n')
  for _ in 0..@depth { @out.add("  ") }
}

fn simple_text(declared: Type, simple: Simple) -> Text {
  proved require validity.is_simple_of(declared.shape, simple)
    and validity.simple_meets_limits(declared, simple)

  // A string of digits is printed as it is, and octets with two digits each.
  claim if simple is :string(text) and every byte in text.bytes { byte.is_digit() } {
    result.bytes == ['"'] + text.bytes + ['"']
  }

  claim if simple is :octets(octets) {
    is_quoted(result, 'H') and meaning.are_hex_of(digits_in(result), octets)
  }

  claim if simple is :bits(given) and declared.shape is :bits(names) {
    shows_bits(names, given, result)
  }

  match simple {
    :boolean(truth) => if truth { "TRUE" } else { "FALSE" }
    :null => "NULL"
    :integer(number) => {
      :integer(names) = declared.shape.value else panic("a number was read under this type")
      names.by_number.get(number) else number.decimal()
    }
    :enumerated(name) => name
    :bits(given) => bits_text(declared, given)
    :octets(octets) => hex_text(octets)
    :identifier(arcs) => "\{ {arcs.map(arc => arc.decimal()).join(" ")} }"
    :string(text) => "\"" + text.replace("\"", "\"\"") + "\""
  }
}

// `text` is '...'B or '...'H.
spec fn is_quoted(text: [u8], radix: u8) -> Bool {
  text.size >= 3
    and text[0] == '\''
    and text[text.size - 2] == '\''
    and text[text.size - 1] == radix
}

spec fn digits_in(text: [u8]) -> [u8] {
  if text.size >= 3 { text[1..text.size - 2] } else { [] }
}

// The digits set the same bits, and only a type that names its bits may get more zeros or braces.
// `bit_names` says what's in the braces.
spec fn shows_bits(names: Names, given: Bits, text: [u8]) -> Bool {
  digits = digits_in(text)
  has_names = not names.numbers.is_empty()
  if is_quoted(text, 'H') {
    4 * digits.size == given.size
      and every at in 0..digits.size { digit_of(digits[at]) == given.hex_digit(at) }
  } else if is_quoted(text, 'B') {
    (digits.size == given.size or (has_names and digits.size > given.size))
      and every at in 0..digits.size {
        digits[at] == if given.ones.has(at) { '1' } else { '0' }
      }
  } else {
    has_names and text.get(0) == '{'
  }
}

fn hex_text(octets: [u8]) -> Text {
  claim is_quoted(result, 'H') and digits_in(result).size == 2 * octets.size
  claim every at in 0..octets.size {
    digit_of(digits_in(result)[2 * at]) == octets[at] / 16
      and digit_of(digits_in(result)[2 * at + 1]) == octets[at] % 16
  }

  proof codec.hex_digits_match_bytes(octets)
  "'{codec.hex(octets).upper_ascii()}'H"
}

fn binary_text(given: Bits, size: Int) -> Text {
  claim is_quoted(result, 'B') and digits_in(result) == given.binary(size)

  "'{given.binary(size).utf8_lossy()}'B"
}

fn bits_text(declared: Type, given: Bits) -> Text {
  proved require declared.shape is :bits(_) and validity.simple_meets_limits(declared, :bits(given))
  claim if declared.shape is :bits(names) { shows_bits(names, given, result) }

  :bits(names) = declared.shape.value else panic("bits were read under this type")
  if names.numbers.is_empty() {
    return if given.size % 8 == 0 {
      hex_text(given.octets())
    } else {
      binary_text(given, given.size)
    }
  }

  // Braces can't hold a bit that has no name.
  labels = bit_names(names, given) else return binary_text(given, written_size(declared, given))
  if labels.is_empty() { "\{}" } else { "\{ {labels.join(", ")} }" }
}

// The name of each bit that's set, in order, or none if one has no name.
fn bit_names(names: Names, given: Bits) -> List<Text>? {
  claim (result is none) == any at in given.ones { not names.by_number.has(Integer.from_int(at)) }
  claim if result is some(labels) {
    labels.size == given.ones.size and every at, label in labels {
      names.numbers.get(label) is some(number) and number.value() == given.ones[at]
    }
  }

  var labels = List<Text>()
  for position in given.ones {
    labels.push(try names.by_number.get(Integer.from_int(position)))
  }

  labels
}

// Adds the zeros that the type's SIZE asks for. They don't change the value, so they're left off if
// the size is too large to read.
fn written_size(declared: Type, given: Bits) -> Int {
  padded = limits.padded_size(declared.limits, given) else panic("the bits were checked to fit")
  if padded.to_int() is some(size) and size <= max_padded_bits { size } else { given.size }
}
