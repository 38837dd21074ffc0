// Values as they're written. Nothing here knows about types, so braces have no meaning yet.
import big { Integer }
import ./changes { Changes }
import ./meaning
import ./recovery
import ./source { Place, problem }
import ./stream { Stream }

pub data Notation { place: Place, form: Form }

pub type Form =
  | name(Text)
  | boolean(Bool)
  | null
  | number(Text)          // with any leading zeros
  | numbered(Text, Text)  // name(number)
  | string(Text)
  | binary(Text)
  | hex(Text)
  | chosen(Text, Box<Notation>)  // name : value
  | braces(List<Item>)
  | changed(Text, Box<Changes>)  // name WITH { changes }

// What stands between two commas, such as a field's name and its value. It's never empty.
pub type Item = List<Notation>

// The limit on nesting, which keeps recursion inside the stack.
pub const max_nesting = 500

pub fn too_deep() -> Text { "this is nested more than {max_nesting} levels deep" }

// Reads a number token. ASN.1 has no leading zeros, and dropping them could spoil an identifier.
pub fn integer_of(digits: Str, place: Place) -> Integer {
  claim fails == meaning.has_leading_zero(digits)

  magnitude = digits.trim_prefix("-")
  if magnitude.size > 1 and magnitude.starts_with("0") {
    fail problem(
      place,
      "a number can't have leading zeros; digits that keep them need a string type",
    )
  }

  Integer.parse_decimal(digits, digits.size) else panic("a number token holds only digits")
}

// Says what was written, for a message.
pub fn Form.description(self) -> Text {
  match self {
    :name(name) => "'{name}'"
    :boolean(truth) => if truth { "TRUE" } else { "FALSE" }
    :null => "NULL"
    :number(digits) => "the number {digits}"
    :numbered(name, digits) => "'{name}({digits})'"
    :string(_) => "a \"...\" string"
    :binary(_) => "a '...'B string"
    :hex(_) => "a '...'H string"
    :chosen(name, _) => "the choice '{name} : ...'"
    :braces(_) => "braces"
    :changed(name, _) => "'{name} WITH ...'"
  }
}

pub fn parse(edit input: Stream) -> Notation {
  // This leaves room for the braces of named bits, inside a value that's nested to the limit.
  max_depth max_nesting + 1

  // What's in quotes is passed on as text, so no digit is lost to a number.
  claim if succeeds and (old input).peek().text != "\{" {
    match (old input).peek().kind {
      :string => result.form == :string((old input).peek().characters())
      :binary => result.form == :binary((old input).peek().digits())
      :hex => result.form == :hex((old input).peek().digits())
      else => true
    }
  }

  token = input.peek()
  place = token.place
  if input.eat("\{") {
    return Notation { place, form: :braces(parse_items(edit input, place)) }
  }

  form: Form = match token.kind {
    :lower_name => :name(token.text)
    :number => :number(token.text)
    :string => :string(token.characters())
    :binary => :binary(token.digits())
    :hex => :hex(token.digits())
    :upper_name if token.text is "TRUE" | "FALSE" => :boolean(token.text == "TRUE")
    :upper_name if token.text == "NULL" => :null
    else => fail input.unexpected("a value")
  }

  input.advance()
  if form is :name(name) and input.eat(":") {
    return Notation { place, form: :chosen(name, Box.of(parse(edit input))) }
  }

  if form is :name(name) and input.eat("(") {
    digits = input.need_kind(:number, "a number")
    input.need(")")
    return Notation { place, form: :numbered(name, digits) }
  }

  if form is :name(name) and input.is_at_changes() {
    input.advance()
    written = changes.parse(edit input)
    if input.is_at_changes() {
      fail problem(input.place(), "changes can only follow a name")
    }

    return Notation { place, form: :changed(name, Box.of(written)) }
  }

  Notation { place, form }
}

fn parse_items(edit input: Stream, opening: Place) -> List<Item> {
  var items = List<Item>(), item = List<Notation>()
  if input.eat("}") { return items }

  loop {
    recovery.refuse_unclosed_brace(input, opening)
    item.push(parse(edit input))
    if input.is_at(",") or input.is_at("}") {
      items.push(replace(edit item, []))
      if input.eat("}") { return items }
      input.advance()
    }
  }
}

// Gives the code of anything but plain ASCII, since it may be invisible or look like a digit.
pub fn show_char(char: Char) -> Text {
  if char is ' '..='~' { "\"{char}\"" } else { "U+{Int(char).hex(4).upper_ascii()}" }
}
