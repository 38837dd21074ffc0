// All that the input files declare, before any name is looked up. The files share one set of names.
import ./notation { Notation }
import ./shapes { Shape, TypeId }
import ./source { Place }

// A position in `Program.values`.
pub type ValueId = Size

pub data Program {
  types: List<WrittenType> = [],
  values: List<Definition> = [],
  type_names: Map<Text, Named> = Map(),
  value_names: Map<Text, Named> = Map(),
}

// Where a name is defined, and the id of its type or its value.
pub data Named { place: Place, id: Size }

pub data WrittenType { place: Place, body: Body }

pub type Body = reference(Text) | builtin(Frozen<Shape>)

// `type_text` is how the type is written again when the value is printed.
pub data Definition { name: Text, type_id: TypeId, type_text: Text, notation: Notation }
