// Parses a type, and adds it and the types inside it to the program.
import ./constraints
import ./notation
import ./shapes { Alphabet, Element, Member, Members, Names, Order, Presence, Shape, TypeId }
import ./source { problem }
import ./stream { Stream }
import ./syntax { Body, Definition, Program, WrittenType }

// Types of ASN.1 that are outside the subset. They get a plainer message than "isn't defined".
const unsupported: List<Text> = [
  "ANY", "BMPString", "CHARACTER", "CLASS", "DATE", "DATE-TIME", "DURATION", "EMBEDDED", "EXTERNAL",
  "GeneralizedTime", "GeneralString", "GraphicString", "INSTANCE", "ISO646String", "OID-IRI",
  "ObjectDescriptor", "REAL", "RELATIVE-OID", "T61String", "TeletexString", "TIME", "TIME-OF-DAY",
  "UniversalString", "UTCTime", "VideotexString",
]

const keywords: List<Text> = [
  "BEGIN", "BIT", "BOOLEAN", "CHOICE", "DEFAULT", "END", "ENUMERATED", "FALSE", "INTEGER", "MAX",
  "MIN", "NULL", "OBJECT", "OCTET", "OF", "OPTIONAL", "SEQUENCE", "SET", "SIZE", "STRING", "TRUE",
]

pub fn is_reserved(word: Text) -> Bool {
  keywords.has(word) or unsupported.has(word) or Alphabet.all.any(each => each.keyword == word)
}

pub fn parse(edit input: Stream, edit program: Program) -> TypeId {
  max_depth notation.max_nesting
  claim program.extends(old program)

  skip_tags(edit input)
  place = input.place()
  word = input.need_kind(:upper_name, "a type")
  if unsupported.has(word) { fail problem(place, "{word} isn't supported") }

  leading = if word is "SEQUENCE" | "SET" { constraints.parse_before_of(edit input) } else { [] }
  body: Body = if parse_builtin(word, edit input, edit program) is some(shape) {
    :builtin(Frozen.of(shape))
  } else if is_reserved(word) {
    fail problem(place, "expected a type, found '{word}'")
  } else {
    :reference(word)
  }

  program.types.push(WrittenType {
    place,
    body,
    constraints: leading + constraints.parse_all(edit input),
  })

  program.types.size - 1
}

// Tags such as [APPLICATION 3] IMPLICIT only matter to an encoding.
fn skip_tags(edit input: Stream) {
  while input.eat("[") {
    if input.peek().text is "APPLICATION" | "PRIVATE" | "UNIVERSAL" { input.advance() }
    _ = input.need_kind(:number, "a tag number")
    input.need("]")
    if input.peek().text is "IMPLICIT" | "EXPLICIT" { input.advance() }
  }
}

// Parses what follows `word`. Returns none if no built-in type starts with it.
fn parse_builtin(word: Str, edit input: Stream, edit program: Program) -> Shape? {
  claim program.extends(old program)
  claim if succeeds and result is some(shape) { syntax.has_defaults_for(program.values, shape) }

  match word {
    "BOOLEAN" => :boolean
    "NULL" => :null
    "INTEGER" => :integer(parse_names(edit input))
    "ENUMERATED" => :enumerated(parse_enumeration(edit input))
    "BIT" => {
      input.need("STRING")
      :bits(parse_named_bits(edit input))
    }
    "OCTET" => {
      input.need("STRING")
      :octets
    }
    "OBJECT" => {
      input.need("IDENTIFIER")
      :identifier
    }
    "CHOICE" => {
      place = input.place()
      members = parse_members(edit input, edit program, is_record: false)
      if members.is_empty() { fail problem(place, "a CHOICE needs an alternative") }
      :choice(members)
    }
    "SEQUENCE" => parse_record_or_list(:sequence, edit input, edit program)
    "SET" => parse_record_or_list(:set, edit input, edit program)
    else => :string(try Alphabet.all.first_where(alphabet => alphabet.keyword == word))
  }
}

fn parse_record_or_list(order: Order, edit input: Stream, edit program: Program) -> Shape {
  claim program.extends(old program)
  claim if succeeds { syntax.has_defaults_for(program.values, result) }

  if input.is_at("\{") {
    return :record(parse_members(edit input, edit program, is_record: true), order)
  }

  if not input.eat("OF") { fail input.unexpected("'\{' or 'OF'") }

  name: Text? = if input.peek().kind is :lower_name {
    input.need_kind(:lower_name, "a name")
  } else {
    none
  }

  :list(Element { type_id: parse(edit input, edit program), name }, order)
}

fn parse_members(edit input: Stream, edit program: Program, is_record: Bool) -> Members {
  claim program.extends(old program)
  claim if succeeds { syntax.has_each_default(program.values, result) }

  var members = Map<Text, Member>()
  input.need("\{")
  if input.eat("}") { return members }

  loop {
    invariant program.extends(old program) and syntax.has_each_default(program.values, members)

    if not input.eat("...") {
      name = parse_new_name(edit input, each => members.has(each))
      type_id = parse(edit input, edit program)
      presence: Presence = if is_record {
        parse_presence(name, type_id, edit input, edit program)
      } else {
        :required
      }

      members[name] = Member { type_id, presence }
    }

    if not input.has_more_items() { return members }
  }
}

fn parse_presence(
  name: Text,
  type_id: TypeId,
  edit input: Stream,
  edit program: Program,
) -> Presence {
  if input.eat("OPTIONAL") { return :optional }
  if not input.eat("DEFAULT") { return :required }

  program.values.push(Definition {
    name,
    role: :default,
    type_id,
    notation: notation.parse(edit input),
  })

  :default(program.values.size - 1)
}

fn parse_new_name(edit input: Stream, is_taken: fn(Text) -> Bool) -> Text {
  place = input.place()
  name = input.need_kind(:lower_name, "a name that starts in lower case")
  if is_taken(name) {
    fail problem(place, "'{name}' is declared twice in this type")
  }

  name
}

// The items' numbers only matter to an encoding, so they're checked and then dropped.
fn parse_enumeration(edit input: Stream) -> Set<Text> {
  var items = Set<Text>(), numbered = Names()
  input.need("\{")
  loop {
    if items.is_empty() or not input.eat("...") {
      name = parse_new_name(edit input, each => items.has(each))
      if input.is_at("(") { parse_number_of(name, edit input, edit numbered) }
      items.add(name)
    }

    if not input.has_more_items() { return items }
  }
}

// Parses `{ name(1), ... }`, if it's there.
fn parse_names(edit input: Stream) -> Names {
  var names = Names()
  if not input.eat("\{") { return names }

  loop {
    name = parse_new_name(edit input, each => names.numbers.has(each))
    parse_number_of(name, edit input, edit names)
    if not input.has_more_items() { return names }
  }
}

fn parse_named_bits(edit input: Stream) -> Names {
  place = input.place()
  names = parse_names(edit input)
  for name, number in names.numbers {
    if not (number.to_int() is some(position) and Size.of(position) is not none) {
      fail problem(place, "'{name}' can't be bit number {number}")
    }
  }

  names
}

fn parse_number_of(name: Text, edit input: Stream, edit names: Names) {
  input.need("(")
  place = input.place()
  number = notation.integer_of(input.need_kind(:number, "a number"), place)
  if names.by_number.get(number) is some(other) {
    fail problem(place, "{number} is already the number of '{other}'")
  }

  input.need(")")
  names.add(name, number)
}
