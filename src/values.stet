// What a profile means, however it was written. Parts are frozen so that values can share them.
import big { Integer }

pub type Value =
  | simple(Frozen<Simple>)
  | record(Frozen<List<Value?>>)  // one for each field of the type, in its order
  | list(Frozen<List<Value>>)
  | choice(Text, Frozen<Value>)

pub type Simple =
  | boolean(Bool)
  | null
  | integer(Integer)
  | enumerated(Text)
  | octets(List<u8>)
  | string(Text)
