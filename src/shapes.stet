// The built-in kinds of type. A shape refers to the types inside it by id, so types can recurse.
import big { Integer }
import ./syntax { ValueId }

// A position in the list of every type that's written anywhere in the input.
pub type TypeId = Size

pub type Shape =
  | boolean
  | null
  | integer(Names)
  | enumerated(Set<Text>)
  | bits(Names)
  | octets
  | identifier
  | string(Alphabet)
  | record(Members, Order)
  | choice(Members)
  | list(Element, Order)

// SEQUENCE and SET differ only in whether order counts.
pub table Order | keyword: Str {
  sequence      | "SEQUENCE"
  set           | "SET"
}

pub table Alphabet | keyword: Str {
  numeric          | "NumericString"
  printable        | "PrintableString"
  visible          | "VisibleString"
  ia5              | "IA5String"
  utf8             | "UTF8String"
}

// Named numbers or named bits. Each name has one number, and each number has at most one name.
pub type Names {
  pub readonly numbers: Map<Text, Integer>,
  pub readonly by_number: Map<Integer, Text>,
}
  claim every name, number in @numbers { @by_number.get(number) == name }
  claim every number, name in @by_number { @numbers.get(name) == number }

pub fn Names.new() -> Names { Names { numbers: Map(), by_number: Map() } }

pub fn Names.add(edit self, name: Text, number: Integer) {
  require not @numbers.has(name) and not @by_number.has(number)
  claim @numbers.get(name) == number

  @numbers[name] = number
  @by_number[number] = name
}

// A record's fields or a choice's alternatives, in the order that they're declared.
pub type Members = Map<Text, Member>

pub data Member { type_id: TypeId, presence: Presence }

pub type Presence = required | optional | default(ValueId)

// In `SEQUENCE OF apn Apn`, the name is apn.
pub data Element { type_id: TypeId, name: Text? }

pub fn Shape.keyword(self) -> Text {
  match self {
    :boolean => "BOOLEAN"
    :null => "NULL"
    :integer(_) => "INTEGER"
    :enumerated(_) => "ENUMERATED"
    :bits(_) => "BIT STRING"
    :octets => "OCTET STRING"
    :identifier => "OBJECT IDENTIFIER"
    :string(alphabet) => alphabet.keyword
    :record(_, order) => order.keyword
    :choice(_) => "CHOICE"
    :list(_, order) => "{order.keyword} OF"
  }
}

// Whether the type itself gives this name a meaning, which hides any value that has the same name.
pub fn Shape.has_item(self, name: Text) -> Bool {
  (self is :integer(names) and names.numbers.has(name))
    or (self is :enumerated(items) and items.has(name))
}
