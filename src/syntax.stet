// All that the input files declare, before any name is looked up. The files share one set of names.
import ./constraints { Constraint }
import ./notation { Notation }
import ./shapes { Shape, TypeId }
import ./source { Place }

// A position in `Program.values`.
pub type ValueId = Size

pub data Program {
  types: List<WrittenType> = [],
  values: List<Definition> = [],
  type_names: Map<Text, Named> = Map(),
  value_names: Map<Text, Named> = Map(),
}

// Where a name is defined, and the id of its type or its value.
pub data Named { place: Place, id: Size }

pub data WrittenType { place: Place, body: Body, constraints: List<Constraint> }

pub type Body = reference(Text) | builtin(Frozen<Shape>)

// A value that's written once and can be used elsewhere. For a DEFAULT, `name` is the field's.
pub data Definition { name: Text, role: Role, type_id: TypeId, notation: Notation }

// A named value keeps the text of its type, to be printed with it.
pub type Role = named(type_text: Text) | default

// What a message calls it.
pub fn Definition.label(self) -> Text {
  if @role is :default { "DEFAULT of {@name}" } else { @name }
}
