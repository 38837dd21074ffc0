// The types, with every name looked up.
part schema_invariants

import ./bounds
import ./limits { Limit }
import ./shapes { Shape, TypeId }
import ./source { Problem, Rejected, problem }
import ./syntax { Program, WrittenType }

pub data Type {
  label: Text,     // what a message calls it
  origin: TypeId,  // the built-in type at the end of its aliases
  shape: Frozen<Shape>,
  limits: List<Frozen<Limit>> = [],  // its own, and those of the types that it's an alias of
}

// Indexed by TypeId.
pub type Schema = List<Type>

// Each type has the shape that's written at its origin.
pub spec fn is_schema_of(program: Program, types: [Type]) -> Bool {
  types.size == program.types.size and every each in types { comes_from(program, each) }
}

pub spec fn comes_from(program: Program, resolved: Type) -> Bool {
  resolved.origin < program.types.size
    and program.types[resolved.origin].body is :builtin(shape)
    and identical(shape, resolved.shape)
}

// A built-in type is its own origin. An alias has the origin of the type that it names, and all of
// that type's limits. Each constraint gives its type a limit on the same measure.
pub spec fn follows_names(program: Program, types: [Type]) -> Bool {
  types.size == program.types.size and every id in 0..types.size {
    has_own_limits(program.types[id], types[id])
      and if base_of(program, id) is some(base) {
        base < types.size
          and types[id].origin == types[base].origin
          and inherits(types[id], types[base])
      } else {
        types[id].origin == id
      }
  }
}

// The type that an alias names.
pub spec fn base_of(program: Program, id: Int) -> TypeId? {
  if program.types.get(id) is some(written) and written.body is :reference(name) {
    program.type_names.get(name)?.id
  } else {
    none
  }
}

pub spec fn inherits(alias: Type, base: Type) -> Bool {
  every limit in base.limits { alias.limits.has(limit) }
}

pub spec fn has_own_limits(written: WrittenType, resolved: Type) -> Bool {
  written.constraints.size <= resolved.limits.size and every at in 0..written.constraints.size {
    resolved.limits[at].measure == written.constraints[at].measure
  }
}

// Types that have the same origin have the same shape.
pub spec fn agree_with_origins(types: [Type]) -> Bool {
  every a in 0..types.size {
    every b in 0..types.size {
      if types[a].origin == types[b].origin { identical(types[a].shape, types[b].shape) }
    }
  }
}

// `alias` is written as the name of `base`.
type Link { alias: TypeId, base: TypeId }

type Lookup = pending | visiting | broken | found(Type)

pub fn resolve(program: Program) -> Schema {
  claim if succeeds { is_schema_of(program, result) }

  claim if succeeds { follows_names(program, result) }

  var lookups = List.filled(program.types.size, Lookup.pending), problems = List<Problem>()
  var links = List<Link>()
  for id in 0..program.types.size {
    invariant are_found_in(program, lookups) and are_aliases_linked(program, lookups, links)

    follow_aliases(program, id, edit lookups, edit links, edit problems)
  }

  if not problems.is_empty() { fail Rejected { problems } }

  var schema = lookups.map(lookup => {
    :found(resolved) = lookup else panic("a broken type was reported")
    resolved
  })

  for name, named in program.type_names {
    invariant is_schema_of(program, schema) and every id in 0..schema.size {
      lookups[id] is :found(resolved)
        and schema[id].origin == resolved.origin
        and schema[id].limits.is_empty()
    }

    schema[named.id].label = name
  }

  add_limits(program, links, edit schema)
  schema
}

fn add_limits(program: Program, links: [Link], edit schema: Schema) {
  // An alias comes after any link of its base.
  proved require every at in 0..links.size {
    every later in at..links.size { links[later].alias != links[at].base }
  }

  proved require is_schema_of(program, schema) and every each in schema { each.limits.is_empty() }
  claim is_schema_of(program, schema)
    and every id in 0..schema.size { schema[id].origin == (old schema)[id].origin }
  claim if succeeds {
    every id in 0..schema.size { has_own_limits(program.types[id], schema[id]) }
  }

  claim if succeeds {
    every link in links {
      link.alias < schema.size
        and link.base < schema.size
        and inherits(schema[link.alias], schema[link.base])
    }
  }

  var problems = List<Problem>()
  for id, written in program.types {
    // Each type starts with no limits, so its own come first.
    invariant every later in id..schema.size { schema[later].limits.is_empty() }
    invariant if problems.is_empty() {
      every done in 0..id { has_own_limits(program.types[done], schema[done]) }
    }

    for at, constraint in written.constraints {
      invariant if problems.is_empty() {
        schema[id].limits.size == at and every done in 0..at {
          schema[id].limits[done].measure == written.constraints[done].measure
        }
      }

      limit = bounds.limit_of(program, schema, schema[id].shape, constraint) catch found {
        problems.push(found)
        continue
      }

      schema[id].limits.push(Frozen.of(limit))
    }
  }

  if not problems.is_empty() { fail Rejected { problems } }
  for link in links { schema[link.alias].limits += schema[link.base].limits }
}

// Settles `start` and each alias that it leads through. A broken link is reported only once.
fn follow_aliases(
  program: Program,
  start: TypeId,
  edit lookups: List<Lookup>,
  edit links: List<Link>,
  edit problems: List<Problem>,
) {
  proved require are_found_in(program, lookups) and are_aliases_linked(program, lookups, links)
  claim are_found_in(program, lookups) and are_aliases_linked(program, lookups, links)

  var aliases = List<(TypeId, Text)>(), id = start
  while lookups[id] is :pending {
    // The next loop goes back along this trail.
    invariant is_trail(program, lookups, aliases, id)

    written = program.types[id]
    match written.body {
      :builtin(shape) => lookups[id] = :found(Type { label: shape.keyword(), origin: id, shape })
      :reference(name) => {
        lookups[id] = :visiting
        aliases.push((id, name))
        target = program.type_names.get(name) else {
          problems.push(problem(written.place, "the type '{name}' isn't defined"))
          break
        }

        id = target.id
        if lookups[id] is :visiting {
          problems.push(problem(written.place, "the type '{name}' is defined as itself"))
        }
      }
    }
  }

  for left, (alias, name) in reverse aliases {
    invariant is_trail(program, lookups, aliases[..left], id)

    lookups[alias] = if lookups[id] is :found(base) {
      :found(Type { ..base, label: name })
    } else {
      :broken
    }

    links.push(Link { alias, base: id })
    id = alias
  }
}

// Each field's DEFAULT is a definition that's declared with the field's own type.
pub spec fn are_defaults_linked(definitions: [syntax.Definition], types: [Type]) -> Bool {
  every id in 0..types.size { syntax.has_defaults_for(definitions, types[id].shape) }
}
