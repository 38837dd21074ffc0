// What a profile means, however it was written. Parts are frozen so that values can share them.
import big { Integer }
import ./bits { Bits }
import ./syntax { ValueId }

pub type Value =
  | simple(Frozen<Simple>)
  | record(Frozen<List<Field>>)  // one for each field of the type, in its order
  | list(Frozen<List<Value>>)
  | choice(Text, Frozen<Value>)

// `default` is the type's DEFAULT for this field, and `value` is none if the field is absent.
pub data Field { default: ValueId?, value: Value? }

pub type Simple =
  | boolean(Bool)
  | null
  | integer(Integer)
  | enumerated(Text)
  | bits(Bits)  // without trailing zeros, if the type names its bits
  | octets(List<u8>)
  | identifier(List<Integer>)
  | string(Text)
