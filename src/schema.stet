// The types, with every name looked up.
import ./bounds
import ./limits { Limit }
import ./shapes { Shape, TypeId }
import ./source { Problem, Rejected, problem }
import ./syntax { Program }

pub data Type {
  label: Text,     // what a message calls it
  origin: TypeId,  // the built-in type at the end of its aliases
  shape: Frozen<Shape>,
  limits: List<Frozen<Limit>> = [],  // its own, and those of the types that it's an alias of
}

// Indexed by TypeId.
pub type Schema = List<Type>

// Each type has the shape that's written at its origin.
pub spec fn is_schema_of(program: Program, types: [Type]) -> Bool {
  types.size == program.types.size and every each in types { comes_from(program, each) }
}

pub spec fn comes_from(program: Program, resolved: Type) -> Bool {
  resolved.origin < program.types.size
    and program.types[resolved.origin].body is :builtin(shape)
    and identical(shape, resolved.shape)
}

// Types that have the same origin have the same shape.
pub spec fn agree_with_origins(types: [Type]) -> Bool {
  every a in 0..types.size {
    every b in 0..types.size {
      if types[a].origin == types[b].origin { identical(types[a].shape, types[b].shape) }
    }
  }
}

spec fn are_found_in(program: Program, lookups: [Lookup]) -> Bool {
  lookups.size == program.types.size and every lookup in lookups {
    if lookup is :found(resolved) { comes_from(program, resolved) }
  }
}

// `alias` is written as the name of `base`.
type Link { alias: TypeId, base: TypeId }

type Lookup = pending | visiting | broken | found(Type)

pub fn resolve(program: Program) -> Schema {
  claim if succeeds { is_schema_of(program, result) }

  var lookups = List.filled(program.types.size, Lookup.pending), problems = List<Problem>()
  var links = List<Link>()
  for id in 0..program.types.size {
    links.append(follow_aliases(program, id, edit lookups, edit problems))
  }

  if not problems.is_empty() { fail Rejected { problems } }

  var schema = lookups.map(lookup => {
    :found(resolved) = lookup else panic("a broken type was reported")
    resolved
  })

  for name, named in program.type_names { schema[named.id].label = name }
  add_limits(program, links, edit schema)
  schema
}

// In `links`, an alias comes after any link of its base.
fn add_limits(program: Program, links: [Link], edit schema: Schema) {
  claim if is_schema_of(program, old schema) { is_schema_of(program, schema) }

  var problems = List<Problem>()
  for id, written in program.types {
    for constraint in written.constraints {
      limit = bounds.limit_of(program, schema, schema[id].shape, constraint) catch found {
        problems.push(found)
        continue
      }

      schema[id].limits.push(Frozen.of(limit))
    }
  }

  if not problems.is_empty() { fail Rejected { problems } }
  for link in links { schema[link.alias].limits += schema[link.base].limits }
}

// Settles `start` and each alias that it leads through. A broken link is reported only once.
fn follow_aliases(
  program: Program,
  start: TypeId,
  edit lookups: List<Lookup>,
  edit problems: List<Problem>,
) -> List<Link> {
  claim if are_found_in(program, old lookups) { are_found_in(program, lookups) }

  var aliases = List<(TypeId, Text)>(), id = start
  while lookups[id] is :pending {
    written = program.types[id]
    match written.body {
      :builtin(shape) => lookups[id] = :found(Type { label: shape.keyword(), origin: id, shape })
      :reference(name) => {
        lookups[id] = :visiting
        aliases.push((id, name))
        target = program.type_names.get(name) else {
          problems.push(problem(written.place, "the type '{name}' isn't defined"))
          break
        }

        id = target.id
        if lookups[id] is :visiting {
          problems.push(problem(written.place, "the type '{name}' is defined as itself"))
        }
      }
    }
  }

  var links = List<Link>()
  for (alias, name) in reverse aliases {
    lookups[alias] = if lookups[id] is :found(base) {
      :found(Type { ..base, label: name })
    } else {
      :broken
    }

    links.push(Link { alias, base: id })
    id = alias
  }

  links
}
