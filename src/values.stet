// What a profile means, however it was written. Parts are frozen so that values can share them.
import big { Integer }
import ./bits { Bits }
import ./source { Place }
import ./syntax { ValueId }

// A list has the place where it was written or last changed. That tells lists apart without going
// through their items, so work on one that many values share can be looked up and not done again.
// Spelling out defaults drops the places, and then `==` compares by meaning.
pub type Value =
  | simple(Frozen<Simple>)
  | record(Frozen<List<Field>>)  // one for each field of the type, in its order
  | list(ListPlace?, Frozen<List<Value>>)
  | choice(Text, Frozen<Value>)

// This is behind a pointer so that it makes a Value no larger.
pub type ListPlace = Frozen<Place>

// `default` is the type's DEFAULT for this field, and `value` is none if the field is absent.
pub data Field { default: ValueId?, value: Value? }

pub type Simple =
  | boolean(Bool)
  | null
  | integer(Integer)
  | enumerated(Text)
  | bits(Bits)  // without trailing zeros, if the type names its bits
  | octets(List<u8>)
  | identifier(List<Integer>)
  | string(Text)
