// All that the input files declare, before any name is looked up. The files share one set of names.
import ./constraints { Constraint }
import ./notation { Notation }
import ./shapes { Member, Members, Shape, TypeId }
import ./source { Place }

// A position in `Program.values`.
pub type ValueId = Size

pub data Program {
  types: List<WrittenType> = [],
  values: List<Definition> = [],
  type_names: Map<Text, Named> = Map(),
  value_names: Map<Text, Named> = Map(),
}

// Where a name is defined, and the id of its type or its value.
pub data Named { place: Place, id: Size }

pub data WrittenType { place: Place, body: Body, constraints: List<Constraint> }

pub type Body = reference(Text) | builtin(Frozen<Shape>)

// A value that's written once and can be used elsewhere. For a DEFAULT, `name` is the field's.
pub data Definition { name: Text, role: Role, type_id: TypeId, notation: Notation }

// A named value keeps the text of its type, to be printed with it.
pub type Role = named(type_text: Text) | default

// What a message calls it.
pub fn Definition.label(self) -> Text {
  if @role is :default { "DEFAULT of {@name}" } else { @name }
}

// Every field's DEFAULT is among the values, and is declared with the field's own type.
pub spec fn Program.is_linked(self) -> Bool {
  every written in @types {
    if written.body is :builtin(shape) { has_defaults_for(@values, shape) }
  }
}

pub spec fn has_defaults_for(values: [Definition], shape: Shape) -> Bool {
  if shape is :record(members, _) { has_each_default(values, members) }
}

pub spec fn has_each_default(values: [Definition], members: Members) -> Bool {
  every _, member in members { has_default(values, member) }
}

pub spec fn has_default(values: [Definition], member: Member) -> Bool {
  if member.presence is :default(id) {
    id < values.size and values[id].role is :default and values[id].type_id == member.type_id
  }
}

// Definitions were only added, and the links still hold.
pub spec fn Program.extends(self, before: Program) -> Bool {
  before.values.size <= @values.size
    and (every id in 0..before.values.size { identical(@values[id], before.values[id]) })
    and if before.is_linked() { @is_linked() }
}
