// Reads `base WITH { changes }`.
part of reader

// `value` is `base` with just these changes, and belongs to the type.
spec fn Reader.has_changed(
  self,
  type_id: TypeId,
  base: Value,
  changes: Changes,
  value: Value,
) -> Bool {
  @can_use(type_id, value)
    and meaning.follows_changes(@program, @types, known_values(@progress), type_id, changes, value)
    and meaning.alters_only(@types, known_values(@progress), type_id, base, changes, value)
}

// `part` is what the change makes of what `base` has at `step`.
spec fn Reader.has_made(
  self,
  shape: Shape,
  base: Value,
  step: Step,
  change: Change,
  part: Value?,
) -> Bool {
  meaning.can_name(base, step, change)
    and meaning.member_at(shape, step) is some(member)
    and match change.action {
      :put(written) => part is some(value) and @has_read(member.type_id, written, value)
      :absent => part is none and @may_be_absent(member.presence)
      :inside(inner) => part is some(value)
        and meaning.or_default(known_values(@progress), member, meaning.part_of(shape, base, step))
          is some(before)
        and @has_changed(member.type_id, before, inner, value)
    }
}

spec fn Reader.can_use(self, type_id: TypeId, value: Value) -> Bool {
  belongs_to(@types, type_id, value) and has_its_defaults(@progress, value)
}

fn Reader.variant(
  edit self,
  type_id: TypeId,
  name: Text,
  changes: Changes,
  place: Place,
) -> Value? {
  claim if succeeds and @is_whole {
    result is some(value)
      and @program.value_names.get(name) is some(named)
      and named.id < @progress.size
      and @progress[named.id] is :known(original)
      and any base: Value {
        meaning.is_same_value(@types, type_id, original.value, base)
          and @has_changed(type_id, base, changes, value)
      }
  }

  declared = @types[type_id]
  if declared.shape is not :record(_, _) | :list(_, _) | :choice(_) {
    fail problem(
      place,
      "{declared.label} isn't a record, a list or a choice, so it can't have changes",
    )
  }

  base = @reference(type_id, name, Notation { place, form: :name(name) }) catch Problem(found) {
    @report(found.place, found.message)
    none
  }

  @has_changes = true
  @changed(type_id, base, changes, place)
}

// `place` is the base's name. If the base is wrong or has yet to be read, `base` is none, and the
// changes are only checked against the type. That finds their mistakes, and all that they need.
fn Reader.changed(
  edit self,
  type_id: TypeId,
  base: Value?,
  changes: Changes,
  place: Place,
) -> Value? {
  proved require if @is_whole { base is some(whole) and @can_use(type_id, whole) }
  claim if succeeds and @is_whole and base is some(whole) {
    result is some(value) and @has_changed(type_id, whole, changes, value)
  }

  declared = @types[type_id]
  var parts = Map<Step, Value>(), are_all_made = true
  for step, change in changes {
    invariant if @is_whole { old @is_whole and are_all_made }
    invariant every each, _ in parts { not _rest.has(each) }
    invariant if @is_whole and base is some(whole) {
      every each, done in changes {
        _rest.has(each)
          or (done.overlaps.is_empty()
            and @has_made(declared.shape, whole, each, done, parts.get(each)))
      }
    }

    @path.push(step.text())
    @report_each(change.overlaps, "this overlaps an earlier change")
    part = @changed_part(declared, base, step, change, place) catch failure {
      match failure {
        WrongStep(wrong) => @report_each(change.starts, wrong.message)
        Problem(found) => @report(found.place, found.message)
      }

      are_all_made = false
      none
    }

    _ = @path.pop()
    if part is some(made) {
      parts[step] = made
    } else if change.action is not :absent {
      are_all_made = false
    }
  }

  whole = try base
  if variants.gap(whole, changes) is some((missing, next)) {
    fail problem(changes[:item(next)].starts[0], "[{next}] leaves a gap, as there's no [{missing}]")
  }

  if not are_all_made { return none }

  value = variants.with_parts(@types, declared.shape, whole, changes, parts)
  fit.check(declared, value, place)
  value
}

fn Reader.report_each(edit self, places: [Place], message: Str) {
  claim if @is_whole { places.is_empty() }

  for place in places { @report(place, message) }
}

// The new value at this step, or none if it's to be absent or couldn't be read.
fn Reader.changed_part(
  edit self,
  declared: Type,
  base: Value?,
  step: Step,
  change: Change,
  place: Place,
) -> Value? {
  proved require if @is_whole {
    base is some(whole)
      and has_shape(@types, declared.shape, whole)
      and has_its_defaults(@progress, whole)
  }

  proved require syntax.has_defaults_for(@program.values, declared.shape)
  claim if succeeds and @is_whole and base is some(whole) {
    @has_made(declared.shape, whole, step, change, result)
  }

  member = variants.declared_at(declared, step)
  before = if base is some(whole) { variants.part_at(declared.shape, whole, step) } else { none }
  is_missing = base is not none and before is none
  if is_missing and step is :item(_) and change.action is not :put(_) {
    fail wrong_step("the base has no such item, so it can only be added whole")
  }

  if before is not none and declared.shape is :list(_, :set) { @changes_by_position = true }

  start = change.starts[0]
  match change.action {
    :put(written) => @value_or_reference(member.type_id, written, none)
    :absent => {
      if member.presence is :required { fail wrong_step("this is required, so it can't be ABSENT") }
      if member.presence is :default(id) and @depend_on(id, start) is some(known) {
        @reach_through(@path.size - 1, known, start)
      }

      none
    }
    :inside(inner) if is_missing => {
      :default(id) = member.presence
        else fail wrong_step("this is absent in the base, so a path can't go through it")
      @changed(member.type_id, @known_default(id), inner, place)
    }
    :inside(inner) => @changed(member.type_id, before, inner, place)
  }
}
