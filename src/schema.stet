// The types, with every name looked up.
import ./shapes { Shape, TypeId }
import ./source { Problem, Rejected, problem }
import ./syntax { Program }

pub data Type {
  label: Text,     // what a message calls it
  origin: TypeId,  // the built-in type at the end of its aliases
  shape: Frozen<Shape>,
}

// Indexed by TypeId.
pub type Schema = List<Type>

type Lookup = pending | visiting | broken | found(Type)

pub fn resolve(program: Program) -> Schema {
  var lookups = List.filled(program.types.size, Lookup.pending), problems = List<Problem>()
  for id in 0..program.types.size { follow_aliases(program, id, edit lookups, edit problems) }
  if not problems.is_empty() { fail Rejected { problems } }

  var schema = lookups.map(lookup => {
    :found(resolved) = lookup else panic("a broken type was reported")
    resolved
  })

  for name, named in program.type_names { schema[named.id].label = name }
  schema
}

// Settles `start` and each alias that it leads through. A broken link is reported only once.
fn follow_aliases(
  program: Program,
  start: TypeId,
  edit lookups: List<Lookup>,
  edit problems: List<Problem>,
) {
  var aliases = List<(TypeId, Text)>(), id = start
  while lookups[id] is :pending {
    written = program.types[id]
    match written.body {
      :builtin(shape) => lookups[id] = :found(Type { label: shape.keyword(), origin: id, shape })
      :reference(name) => {
        lookups[id] = :visiting
        aliases.push((id, name))
        target = program.type_names.get(name) else {
          problems.push(problem(written.place, "the type '{name}' isn't defined"))
          break
        }

        id = target.id
        if lookups[id] is :visiting {
          problems.push(problem(written.place, "the type '{name}' is defined as itself"))
        }
      }
    }
  }

  for (alias, name) in reverse aliases {
    lookups[alias] = if lookups[id] is :found(base) {
      :found(Type { ..base, label: name })
    } else {
      :broken
    }

    id = alias
  }
}
