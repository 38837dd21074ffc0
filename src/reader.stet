// Reads notation under its type. This is where braces get their meaning.
import ./notation { Item, Notation }
import ./schema { Type }
import ./shapes { Element, Members, Order, TypeId }
import ./simple_reader { mismatch, one_of }
import ./source { Place, Problem, problem }
import ./syntax { Definition }
import ./values { Value }

// There's a value only if there are no problems.
pub data Reading { value: Value?, problems: List<Problem> }

pub fn read_definition(types: [Type], definition: Definition) -> Reading {
  var reader = Reader { types }
  value = reader.part(definition.name, definition.type_id, [definition.notation])
  Reading {
    value: if reader.problems.is_empty() { value } else { none },
    problems: reader.problems,
  }
}

type Reader {
  types: [Type],
  path: List<Text> = [],  // the steps to the part that's being read, as in alice, .apns, [2]
  problems: List<Problem> = [],
}

fn Reader.report(edit self, place: Place, message: Str) {
  @problems.push(problem(place, "{@path.join("")}: {message}"))
}

// Reads one part of a value, from the terms that are left in its item. A problem in it is reported
// here, so that the parts beside it are still read.
fn Reader.part(edit self, take step: Text, type_id: TypeId, terms: [Notation]) -> Value? {
  @path.push(step)
  value = @only_term(@types[type_id], terms) catch Problem(found) {
    @report(found.place, found.message)
    none
  }

  _ = @path.pop()
  value
}

fn Reader.only_term(edit self, declared: Type, terms: [Notation]) -> Value? {
  if terms.get(1) is some(extra) {
    missing = if declared.shape is :choice(_) and terms[0].form is :name(_) { ":" } else { "," }
    fail problem(extra.place, "expected '{missing}' before {extra.form.description()}")
  }

  @value(declared, terms[0])
}

fn Reader.value(edit self, declared: Type, written: Notation) -> Value? {
  match declared.shape.value {
    :record(fields, order) => {
      :braces(items) = written.form else fail mismatch(declared, written)
      @record(declared, fields, order, items, written.place)
    }
    :list(element, _) => {
      :braces(items) = written.form else fail mismatch(declared, written)
      @list(element, items)
    }
    :choice(alternatives) => {
      :chosen(name, inner) = written.form else fail mismatch(declared, written)
      chosen = alternatives.get(name) else fail problem(
        written.place,
        "{declared.label} has no alternative '{name}'; expected {one_of(alternatives.keys())}",
      )

      :choice(name, Frozen.of(try @part(".{name}", chosen.type_id, [inner])))
    }
    else => :simple(Frozen.of(simple_reader.parse(declared, written)))
  }
}

fn Reader.record(
  edit self,
  declared: Type,
  fields: Members,
  order: Order,
  items: [Item],
  place: Place,
) -> Value {
  var given: List<Value?> = List.filled(fields.size, none)
  var is_named = List.filled(fields.size, false), previous: Int? = none
  for item in items {
    at = field_position(declared, fields, item[0]) catch Problem(found) {
      @report(found.place, found.message)
      continue
    }

    name = fields.key_at(at)
    if is_named[at] {
      @report(item[0].place, "the field '{name}' is given twice")
    } else if order is :sequence and previous is some(before) and before > at {
      @report(item[0].place, "the field '{name}' has to come before '{fields.key_at(before)}'")
    }

    is_named[at] = true
    previous = at
    if item.size == 1 {
      @report(item[0].place, "the field '{name}' has no value")
    } else {
      given[at] = @part(".{name}", fields.value_at(at).type_id, item[1..])
    }
  }

  // After a missing comma, a field that seems absent may only have run into the one before it.
  if items.all(item => item.size <= 2) {
    for at in 0..fields.size {
      if not is_named[at] and fields.value_at(at).presence is :required {
        @report(place, "the field '{fields.key_at(at)}' is missing")
      }
    }
  }

  :record(Frozen.of(given))
}

fn field_position(declared: Type, fields: Members, label: Notation) -> Int {
  :name(name) = label.form else fail problem(
    label.place,
    "expected a field of {declared.label}, found {label.form.description()}",
  )

  fields.position(name) else fail problem(label.place, "{declared.label} has no field '{name}'")
}

fn Reader.list(edit self, element: Element, items: [Item]) -> Value? {
  var elements = List<Value>()
  for index, item in items {
    is_labeled = item.size > 1 and item[0].form is :name(label) and element.name == label
    terms = if is_labeled { item[1..] } else { item[..] }
    if @part("[{index}]", element.type_id, terms) is some(value) { elements.push(value) }
  }

  if elements.size < items.size { none } else { :list(Frozen.of(elements)) }
}
