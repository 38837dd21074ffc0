// What holds while names are being looked up. Only the proofs in schema.stet use these.
part of schema

spec fn are_found_in(program: Program, lookups: [Lookup]) -> Bool {
  lookups.size == program.types.size and every lookup in lookups {
    if lookup is :found(resolved) { comes_from(program, resolved) }
  }
}

spec fn is_settled(lookups: [Lookup], id: Int) -> Bool {
  lookups.get(id) is some(:found(_) | :broken)
}

spec fn is_found(lookups: [Lookup], id: Int) -> Bool { lookups.get(id) is some(:found(_)) }

// Each alias that's been found has its base's origin, and has a link, which no link of the base
// follows.
spec fn are_aliases_linked(program: Program, lookups: [Lookup], links: [Link]) -> Bool {
  (every id in 0..lookups.size {
    if lookups[id] is :found(resolved) {
      resolved.limits.is_empty()
        and if base_of(program, id) is some(base) {
          lookups.get(base) is some(:found(named))
            and named.origin == resolved.origin
            and any link in links { link.alias == id and link.base == base }
        } else {
          resolved.origin == id
        }
    }
  })
    and every at in 0..links.size {
      is_settled(lookups, links[at].alias)
        and if is_found(lookups, links[at].alias) {
          is_found(lookups, links[at].base)
            and every later in at..links.size { links[later].alias != links[at].base }
        }
    }
}

// These different aliases are being visited. Each names the next, and the last names `end`, unless
// that's being visited too.
spec fn is_trail(
  program: Program,
  lookups: [Lookup],
  aliases: [(TypeId, Text)],
  end: TypeId,
) -> Bool {
  every at in 0..aliases.size {
    lookups.get(aliases[at].0) is some(:visiting)
      and (every earlier in 0..at { aliases[earlier].0 != aliases[at].0 })
      and if at + 1 < aliases.size {
        base_of(program, aliases[at].0) == aliases[at + 1].0
      } else {
        base_of(program, aliases[at].0) == end or lookups.get(end) is some(:visiting)
      }
  }
}
