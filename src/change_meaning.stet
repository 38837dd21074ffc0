// What changes mean. Like the rest of meaning.stet, this is only for claims.
part of meaning

// In `value`, each path has the value that it was given, or is absent. No two of them overlap.
pub spec fn follows_changes(
  program: Program,
  types: [Type],
  known: [Value?],
  id: TypeId,
  changes: Changes,
  value: Value,
) -> Bool {
  id < types.size and every step, change in changes {
    change.overlaps.is_empty()
      and member_at(types[id].shape, step) is some(member)
      and match change.action {
        :put(written) => part_after(types[id].shape, changes, value, step) is some(part)
          and means(program, types, known, member.type_id, written, part)
        :absent => part_after(types[id].shape, changes, value, step) is none
          and member.presence is not :required
        :inside(inner) => part_after(types[id].shape, changes, value, step) is some(part)
          and follows_changes(program, types, known, member.type_id, inner, part)
      }
  }
}

// At any depth, `after` differs from `before` only where a path ends. A path goes through a DEFAULT
// that's left out as if it were there, and through nothing else that's absent.
pub spec fn alters_only(
  types: [Type],
  known: [Value?],
  id: TypeId,
  before: Value,
  changes: Changes,
  after: Value,
) -> Bool {
  id < types.size
    and keeps_the_rest(types[id].shape, before, changes, after)
    and every step, change in changes {
      can_name(before, step, change)
        and if change.action is :inside(inner) {
          member_at(types[id].shape, step) is some(member)
            and or_default(known, member, part_of(types[id].shape, before, step)) is some(original)
            and part_after(types[id].shape, changes, after, step) is some(part)
            and alters_only(types, known, member.type_id, original, inner, part)
        }
    }
}

// Only the base's own alternative can be named, and an item past its end can only be put in whole.
pub spec fn can_name(before: Value, step: Step, change: Change) -> Bool {
  match before {
    :simple(_) => false
    :record(_) => step is :member(_)
    :choice(name, _) => step == :member(name)
    :list(_, items) => step is :item(at) and (at < items.size or change.action is :put(_))
  }
}

// Every part that no change names is still there, and nothing is added but what the changes name.
pub spec fn keeps_the_rest(shape: Shape, before: Value, changes: Changes, after: Value) -> Bool {
  match before {
    :simple(_) => after == before
    :choice(name, _) =>
      after is :choice(kept, _) and kept == name and (changes.has(:member(name)) or after == before)
    :record(fields) => after is :record(kept)
      and shape is :record(members, _)
      and kept.size == fields.size
      and members.size == fields.size
      and every at in 0..fields.size {
        changes.has(:member(members.key_at(at))) or kept[at] == fields[at]
      }
    :list(_, items) => after is :list(_, kept) and keeps_other_items(items, changes, kept)
  }
}

// The items stay in order, and those that are added follow them without a gap.
pub spec fn keeps_other_items(items: [Value], changes: Changes, kept: [Value]) -> Bool {
  end = items.size + kept.size - moved_to(changes, items.size)
  end >= items.size
    and (every step, _ in changes { step is :item(at) and at < end })
    and every at in 0..end {
      action_at(changes, at) is not none
        or (at < items.size and kept.get(moved_to(changes, at)) == items[at])
    }
}

pub spec fn action_at(changes: Changes, position: Int) -> Action? {
  if Size.of(position) is some(at) { changes.get(:item(at))?.action } else { none }
}

// Where the item at this position ends up, once those before it that are ABSENT have gone.
pub spec fn moved_to(changes: Changes, at: Int) -> Int {
  claim 0 <= result <= max(at, 0)

  if at <= 0 { return 0 }
  moved_to(changes, at - 1) + if action_at(changes, at - 1) is some(:absent) { 0 } else { 1 }
}

pub spec fn member_at(shape: Shape, step: Step) -> Member? {
  match step {
    :member(name) if shape is :record(members, _) => members.get(name)
    :member(name) if shape is :choice(members) => members.get(name)
    :item(_) if shape is :list(element, _) => Member {
      type_id: element.type_id,
      presence: :optional,
    }
    else => none
  }
}

pub spec fn part_of(shape: Shape, value: Value, step: Step) -> Value? {
  match value {
    :record(fields)
      if shape is :record(members, _)
        and step is :member(name)
        and members.position(name) is some(at)
        and at < fields.size => fields[at].value
    :choice(name, inner) if step == :member(name) => inner.value
    :list(_, items) if step is :item(at) and at < items.size => items[at]
    else => none
  }
}

// Steps give the base's positions, so this finds where an item has gone.
pub spec fn part_after(shape: Shape, changes: Changes, after: Value, step: Step) -> Value? {
  if after is :list(_, items) and step is :item(at) {
    to = moved_to(changes, at)
    if action_at(changes, at) is some(:absent) or to >= items.size { none } else { items[to] }
  } else {
    part_of(shape, after, step)
  }
}

pub spec fn or_default(known: [Value?], member: Member, part: Value?) -> Value? {
  if part is none and member.presence is :default(id) and id < known.size {
    known[id]
  } else {
    part
  }
}

// Reading more definitions doesn't change what earlier changes mean.
proof fn changes_last(
  program: Program,
  types: [Type],
  earlier: [Value?],
  known: [Value?],
  id: TypeId,
  changes: Changes,
  value: Value,
) {
  require knows_all_of(known, earlier)
  claim if follows_changes(program, types, earlier, id, changes, value) {
    follows_changes(program, types, known, id, changes, value)
  }

  if id >= types.size { return }
  shape = types[id].shape.value
  prove every step, change in changes {
    if member_at(shape, step) is some(member)
        and part_after(shape, changes, value, step) is some(part) {
      match change.action {
        :put(written) => if means(program, types, earlier, member.type_id, written, part) {
          means(program, types, known, member.type_id, written, part)
        }
        :absent => true
        :inside(inner) => if follows_changes(program, types, earlier, member.type_id, inner, part) {
          follows_changes(program, types, known, member.type_id, inner, part)
        }
      }
    }
  } by {
    if member_at(shape, step) is some(member)
        and part_after(shape, changes, value, step) is some(part) {
      match change.action {
        :put(written) =>
          meaning_lasts(program, types, earlier, known, member.type_id, written, part)
        :absent => {}
        :inside(inner) => changes_last(program, types, earlier, known, member.type_id, inner, part)
      }
    }
  }
}

proof fn alterations_last(
  types: [Type],
  earlier: [Value?],
  known: [Value?],
  id: TypeId,
  before: Value,
  changes: Changes,
  after: Value,
) {
  require knows_all_of(known, earlier)
  claim if alters_only(types, earlier, id, before, changes, after) {
    alters_only(types, known, id, before, changes, after)
  }

  if not alters_only(types, earlier, id, before, changes, after) { return }
  shape = types[id].shape.value
  prove every step, change in changes {
    if change.action is :inside(inner)
        and member_at(shape, step) is some(member)
        and or_default(earlier, member, part_of(shape, before, step)) is some(original)
        and part_after(shape, changes, after, step) is some(part) {
      alters_only(types, known, member.type_id, original, inner, part)
    }
  } by {
    if change.action is :inside(inner)
        and member_at(shape, step) is some(member)
        and or_default(earlier, member, part_of(shape, before, step)) is some(original)
        and part_after(shape, changes, after, step) is some(part) {
      alterations_last(types, earlier, known, member.type_id, original, inner, part)
    }
  }
}
