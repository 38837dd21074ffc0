// Reads notation under its type. This is where braces get their meaning.
part change_reader

import ./changes { Change, Changes, Step }
import ./defaults { leaves_out }
import ./fit
import ./identifiers
import ./meaning { field_of, means, means_literal }
import ./notation { Form, Item, Notation }
import ./references { Crossings }
import ./restoring
import ./schema { Type }
import ./shapes { Element, Members, Order, Presence, Shape, TypeId }
import ./simple_reader { mismatch, one_of }
import ./source { Place, Problem, problem }
import ./syntax { Program, ValueId }
import ./validity { belongs_to, has_shape }
import ./values { Field, Value }
import ./variants { WrongStep, wrong_step }

// How far each definition has got. One that's `started` is waiting for the one that's being read.
pub type Progress = pending | started | broken | known(Known)

// `height` is how many levels the value has. If changes went into it, it may have fewer, since the
// base's levels are counted even if they were removed.
pub data Known { value: Value, height: Int, has_changes: Bool }

pub spec fn known_values(progress: [Progress]) -> [Value?] {
  claim result.size == progress.size
  claim every id in 0..progress.size {
    if progress[id] is :known(known) { result[id] == some(known.value) } else { result[id] is none }
  }

  progress.map(each => if each is :known(known) { some(known.value) } else { none })
}

// Every DEFAULT that the value leaves out has been read.
pub spec fn has_its_defaults(progress: [Progress], value: Value) -> Bool {
  every id: ValueId {
    if leaves_out(value, id) { progress.get(id) is some(:known(_)) }
  }
}

// Each value that's known belongs to its declared type, and can have its defaults spelled out.
pub spec fn is_sound(program: Program, types: [Type], progress: [Progress]) -> Bool {
  progress.size == program.values.size and every id in 0..progress.size {
    if progress[id] is :known(known) {
      belongs_to(types, program.values[id].type_id, known.value)
        and has_its_defaults(progress, known.value)
    }
  }
}

pub data Reading {
  known: Known?,
  problems: List<Problem>,
  needs: List<ValueId>,       // each definition that it names, and each DEFAULT that it leaves out
  changes_by_position: Bool,  // whether a change names an existing item of a SET OF
}

pub fn read_definition(
  program: Program,
  types: [Type],
  progress: [Progress],
  id: ValueId,
  edit crossings: Crossings,
) -> Reading {
  proved require schema.agree_with_origins(types) and is_sound(program, types, progress)
  proved require schema.are_defaults_linked(program.values, types)
  proved require references.are_right(types, crossings)
  claim references.are_right(types, crossings)
  claim if result.known is some(known) {
    belongs_to(types, program.values[id].type_id, known.value)
  }

  claim if result.known is some(known) {
    means(
      program,
      types,
      known_values(progress),
      program.values[id].type_id,
      program.values[id].notation,
      known.value,
    )
  }

  claim if result.known is some(known) { has_its_defaults(progress, known.value) }

  definition = program.values[id]
  var reader = Reader { program, types, progress, crossings: replace(edit crossings, Map()) }
  value = reader.part(definition.label(), definition.type_id, definition.notation)
  known = if reader.is_whole {
    value.map(whole => Known {
      value: whole,
      height: reader.height,
      has_changes: reader.has_changes,
    })
  } else {
    none
  }

  crossings = reader.crossings
  Reading {
    known,
    problems: reader.problems,
    needs: reader.needs,
    changes_by_position: reader.changes_by_position,
  }
}

type Reader {
  program: read Program,
  types: [Type],
  progress: [Progress],
  crossings: Crossings,
  path: List<Text> = [],  // the steps to the part that's being read, as in alice, .apns, [2]
  height: Int = 0,
  has_changes: Bool = false,
  changes_by_position: Bool = false,
  is_whole: Bool = true,
  problems: List<Problem> = [],
  needs: List<ValueId> = [],
}
  claim schema.agree_with_origins(@types) and is_sound(@program, @types, @progress)
  claim schema.are_defaults_linked(@program.values, @types)
    and references.are_right(@types, @crossings)
  // Once a part has gone wrong, the definition is never taken to be whole.
  claim every method {
    if @is_whole { old @is_whole }
  }

// `value` is what `written` means under the type, and belongs to it.
spec fn Reader.has_read(self, type_id: TypeId, written: Notation, value: Value) -> Bool {
  belongs_to(@types, type_id, value)
    and has_its_defaults(@progress, value)
    and means(@program, @types, known_values(@progress), type_id, written, value)
}

// The same for a value that's written out, before its own limits are tested.
spec fn Reader.has_read_literal(self, shape: Shape, form: Form, value: Value) -> Bool {
  has_shape(@types, shape, value)
    and has_its_defaults(@progress, value)
    and means_literal(@program, @types, known_values(@progress), shape, form, value)
}

fn Reader.report(edit self, place: Place, message: Str) {
  @is_whole = false
  @problems.push(problem(place, "{@path.join("")}: {message}"))
}

// Reads one part of a value. A problem in it is reported here, so that the parts beside it are
// still read. `extra` is whatever follows it where a comma should be.
fn Reader.part(
  edit self,
  take step: Text,
  type_id: TypeId,
  written: Notation,
  extra: Notation? = none,
) -> Value? {
  claim if @is_whole { result is some(value) and @has_read(type_id, written, value) }

  claim if @is_whole { extra is none }

  @path.push(step)
  value = @value_or_reference(type_id, written, extra) catch Problem(found) {
    @report(found.place, found.message)
    none
  }

  _ = @path.pop()
  value
}

fn Reader.value_or_reference(
  edit self,
  type_id: TypeId,
  written: Notation,
  extra: Notation?,
) -> Value? {
  claim if succeeds and @is_whole { result is some(value) and @has_read(type_id, written, value) }

  claim if succeeds { extra is none }

  declared = @types[type_id]
  if extra is some(next) {
    missing = if declared.shape is :choice(_) and written.form is :name(_) { ":" } else { "," }
    fail problem(next.place, "expected '{missing}' before {next.form.description()}")
  }

  @reach(@path.size, written.place)
  if written.form is :name(name) and not declared.shape.has_item(name) {
    return @reference(type_id, name, written)
  }

  if written.form is :changed(name, changes) {
    return @variant(type_id, name, changes, written.place)
  }

  value = try @value(declared, written)
  fit.check(declared, value, written.place)
  value
}

// References can build a value that's deeper than any one definition, so depth is counted here too.
fn Reader.reach(edit self, depth: Int, place: Place) {
  if depth > notation.max_nesting { fail problem(place, notation.too_deep()) }
  @height = max(@height, depth)
}

// Counts the levels of a value that's used `above` levels down. Measuring one expands what it
// shares, so that's only done if it might otherwise be refused by mistake.
fn Reader.reach_through(edit self, above: Int, known: Known, place: Place) {
  is_in_doubt = known.has_changes and above + known.height > notation.max_nesting
  @reach(above + if is_in_doubt { @height_of(known.value) } else { known.height }, place)
  if known.has_changes { @has_changes = true }
}

fn Reader.height_of(self, value: Value) -> Int {
  parts: List<Value> = match value {
    :simple(_) => []
    :choice(_, inner) => [inner.value]
    :list(_, items) => items.value
    :record(fields) =>
      fields.filter_map(field => field.value else field.default.map(id => @known_default(id)))
  }

  1 + (parts.map(part => @height_of(part)).max() else 0)
}

// A DEFAULT that a known value leaves out. It's that value that needs it, and not this definition.
fn Reader.known_default(self, id: ValueId) -> Value {
  :known(known) = @progress[id] else panic("a known value has its defaults")
  known.value
}

fn Reader.reference(edit self, type_id: TypeId, name: Text, written: Notation) -> Value? {
  named = @program.value_names.get(name) else fail problem(
    written.place,
    "{mismatch(@types[type_id], written).message}, which isn't defined",
  )

  known = try @depend_on(named.id, written.place)
  @reach_through(@path.size - 1, known, written.place)
  from = @program.values[named.id].type_id
  references.convert(@types, known.value, from, type_id, written.place, edit @crossings)
}

fn Reader.named_value(edit self, name: Text, place: Place) -> Value? {
  named = @program.value_names.get(name) else fail problem(place, "'{name}' isn't defined")
  (try @depend_on(named.id, place)).value
}

// Returns none if the definition has yet to be read, or has problems, which are reported there.
fn Reader.depend_on(edit self, id: ValueId, place: Place) -> Known? {
  @needs.push(id)
  match @progress[id] {
    :known(known) => return known
    :started => fail problem(place, "{@program.values[id].label()} is defined in terms of itself")
    :pending | :broken => {}
  }

  @is_whole = false
  none
}

fn Reader.value(edit self, declared: Type, written: Notation) -> Value? {
  claim if succeeds and @is_whole {
    result is some(value) and @has_read_literal(declared.shape, written.form, value)
  }

  match declared.shape.value {
    :record(fields, order) => {
      :braces(items) = written.form else fail mismatch(declared, written)
      @record(declared, fields, order, items, written.place)
    }
    :list(element, _) => {
      :braces(items) = written.form else fail mismatch(declared, written)
      @list(element, items, written.place)
    }
    :choice(alternatives) => {
      :chosen(name, inner) = written.form else fail mismatch(declared, written)
      chosen = alternatives.get(name) else fail problem(
        written.place,
        "{declared.label} has no alternative '{name}'; expected {one_of(alternatives.keys())}",
      )

      :choice(name, Frozen.of(try @part(".{name}", chosen.type_id, inner)))
    }
    :identifier => {
      :braces(items) = written.form else fail mismatch(declared, written)
      arcs = try identifiers.parse(items, written.place, (name, place) => @named_value(name, place))
      :simple(Frozen.of(:identifier(arcs)))
    }
    else => :simple(Frozen.of(simple_reader.parse(declared, written)))
  }
}

fn Reader.record(
  edit self,
  declared: Type,
  fields: Members,
  order: Order,
  items: [Item],
  place: Place,
) -> Value {
  claim if succeeds and @is_whole {
    @has_read_literal(:record(fields, order), :braces(items), result)
  }

  var given = fields.map((_, member) => Field {
    default: if member.presence is :default(id) { id } else { none },
    value: none,
  })

  var is_named = List.filled(fields.size, false), previous: Int? = none
  for done, item in items {
    invariant if @is_whole { meaning.names_fields(fields, order, items[..done]) }
    invariant if @is_whole {
      every each in items[..done] { is_named[field_of(fields, each)] }
    }

    invariant if @is_whole and order is :sequence {
      every each in items[..done] { previous is some(last) and field_of(fields, each) <= last }
    }

    invariant if @is_whole {
      every at in 0..fields.size {
        if given[at].value is some(inner) {
          is_named[at] and any each in items[..done] {
            field_of(fields, each) == at and @has_read(fields.value_at(at).type_id, each[1], inner)
          }
        } else {
          not is_named[at]
        }
      }
    }

    at = field_position(declared, fields, item[0]) catch Problem(found) {
      @report(found.place, found.message)
      continue
    }

    name = fields.key_at(at)
    if is_named[at] {
      @report(item[0].place, "the field '{name}' is given twice")
    } else if order is :sequence and previous is some(before) and before > at {
      @report(item[0].place, "the field '{name}' has to come before '{fields.key_at(before)}'")
    }

    is_named[at] = true
    previous = at
    if item.size == 1 {
      @report(item[0].place, "the field '{name}' has no value")
    } else {
      given[at].value = @part(".{name}", fields.value_at(at).type_id, item[1], item.get(2))
    }
  }

  // After a missing comma, a field that seems absent may only have run into the one before it.
  if items.all(item => item.size <= 2) {
    spec was_whole = @is_whole
    for at in 0..fields.size {
      invariant if @is_whole {
        was_whole and every done in 0..at {
          is_named[done] or @may_be_absent(fields.value_at(done).presence)
        }
      }

      if not is_named[at] {
        @absent_field(fields.key_at(at), fields.value_at(at).presence, place)
      }
    }
  }

  :record(Frozen.of(given))
}

spec fn Reader.may_be_absent(self, presence: Presence) -> Bool {
  presence is :optional or (presence is :default(id) and @progress.get(id) is some(:known(_)))
}

fn Reader.absent_field(edit self, name: Str, presence: Presence, place: Place) {
  match presence {
    :required => @report(place, "the field '{name}' is missing")
    :optional => {}
    :default(id) => if @depend_on(id, place) is some(known) {
      @reach_through(@path.size, known, place)
    }
  }
}

fn field_position(declared: Type, fields: Members, label: Notation) -> Int {
  :name(name) = label.form else fail problem(
    label.place,
    "expected a field of {declared.label}, found {label.form.description()}",
  )

  fields.position(name) else fail problem(label.place, "{declared.label} has no field '{name}'")
}

fn Reader.list(edit self, element: Element, items: [Item], place: Place) -> Value? {
  claim if @is_whole {
    result is some(:list(_, list)) and list.size == items.size and every at in 0..items.size {
      meaning.element_in(element, items[at]) is some(term)
        and @has_read(element.type_id, term, list[at])
    }
  }

  var elements = List<Value>()
  for index, item in items {
    is_labeled = item.size > 1 and item[0].form is :name(label) and element.name == label
    terms = if is_labeled { item[1..] } else { item[..] }
    if @part("[{index}]", element.type_id, terms[0], terms.get(1)) is some(value) {
      elements.push(value)
    }
  }

  if elements.size < items.size { none } else { :list(Frozen.of(place), Frozen.of(elements)) }
}
