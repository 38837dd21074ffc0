// Reads `base WITH { changes }`.
part of reader

fn Reader.variant(
  edit self,
  type_id: TypeId,
  name: Text,
  changes: Changes,
  place: Place,
) -> Value? {
  declared = @types[type_id]
  if declared.shape is not :record(_, _) | :list(_, _) | :choice(_) {
    fail problem(
      place,
      "{declared.label} isn't a record, a list or a choice, so it can't have changes",
    )
  }

  base = @reference(type_id, name, Notation { place, form: :name(name) }) catch Problem(found) {
    @report(found.place, found.message)
    none
  }

  @has_changes = true
  @changed(type_id, base, changes, place)
}

// `place` is the base's name. If the base is wrong or has yet to be read, `base` is none, and the
// changes are only checked against the type. That finds their mistakes, and all that they need.
fn Reader.changed(
  edit self,
  type_id: TypeId,
  base: Value?,
  changes: Changes,
  place: Place,
) -> Value? {
  declared = @types[type_id]
  var parts = Map<Step, Value>(), are_all_made = true
  for step, change in changes {
    @path.push(step.text())
    for start in change.overlaps { @report(start, "this overlaps an earlier change") }
    part = @changed_part(declared, base, step, change, place) catch failure {
      match failure {
        WrongStep(wrong) => for start in change.starts { @report(start, wrong.message) }
        Problem(found) => @report(found.place, found.message)
      }

      are_all_made = false
      none
    }

    _ = @path.pop()
    if part is some(made) {
      parts[step] = made
    } else if change.action is not :absent {
      are_all_made = false
    }
  }

  whole = try base
  if variants.gap(whole, changes) is some((missing, next)) {
    fail problem(changes[:item(next)].starts[0], "[{next}] leaves a gap, as there's no [{missing}]")
  }

  if not are_all_made { return none }

  value = variants.with_parts(declared.shape, whole, changes, parts)
  fit.check(declared, value, place)
  value
}

// The new value at this step, or none if it's to be absent or couldn't be read.
fn Reader.changed_part(
  edit self,
  declared: Type,
  base: Value?,
  step: Step,
  change: Change,
  place: Place,
) -> Value? {
  member = variants.declared_at(declared, step)
  before = if base is some(whole) { variants.part_at(declared.shape, whole, step) } else { none }
  is_missing = base is not none and before is none
  if is_missing and step is :item(_) and change.action is not :put(_) {
    fail wrong_step("the base has no such item, so it can only be added whole")
  }

  start = change.starts[0]
  match change.action {
    :put(written) => @value_or_reference(member.type_id, written, none)
    :absent => {
      if member.presence is :required { fail wrong_step("this is required, so it can't be ABSENT") }
      if member.presence is :default(id) and @depend_on(id, start) is some(known) {
        @reach_through(@path.size - 1, known, start)
      }

      none
    }
    :inside(inner) if is_missing => {
      :default(id) = member.presence
        else fail wrong_step("this is absent in the base, so a path can't go through it")
      @changed(member.type_id, @depend_on(id, start)?.value, inner, place)
    }
    :inside(inner) => @changed(member.type_id, before, inner, place)
  }
}
