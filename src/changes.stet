// The changes that follow WITH, as they're written. Paths that start alike are kept as one tree.
import ./notation { Notation }
import ./recovery
import ./source { Place, Problem, problem }
import ./stream { Stream }

// A field or an alternative by its name, or an item by its position in the base.
pub type Step = member(Text) | item(Size)

// What happens to each part that a path names, in the order of the input.
pub type Changes = Map<Step, Change>

pub data Change {
  action: Action,
  starts: List<Place>,         // of each path that ends at this part, or goes through it
  overlaps: List<Place> = [],  // of each later path that clashes with those, and is left out
} where not starts.is_empty()

pub type Action = put(Notation) | absent | inside(Changes)

// How it's written after another step.
pub fn Step.text(self) -> Text {
  match self {
    :member(name) => ".{name}"
    :item(at) => "[{at}]"
  }
}

// Parses the braces that follow WITH.
pub fn parse(edit input: Stream) -> Changes {
  var changes = Map<Step, Change>()
  opening = input.place()
  input.need("\{")
  if input.eat("}") { return changes }

  loop {
    recovery.refuse_unclosed_brace(input, opening)
    start = input.place()
    path = parse_path(edit input) catch Problem(found) {
      fail problem(start, "in this path, {found.message}")
    }

    if input.is_at(",") or input.is_at("}") { fail problem(start, "this path has no value") }
    recovery.refuse_unclosed_brace(input, opening)
    action: Action = if input.eat("ABSENT") { :absent } else { :put(notation.parse(edit input)) }
    add(edit changes, path, start, action)

    recovery.refuse_unclosed_brace(input, opening)
    if not input.has_more_items() { return changes }
  }
}

fn parse_path(edit input: Stream) -> List<Step> {
  var path = List<Step>()
  while path.size <= notation.max_nesting {
    if input.eat("[") {
      path.push(:item(parse_position(edit input)))
      input.need("]")
    } else if path.is_empty() or input.eat(".") {
      path.push(:member(input.need_kind(:lower_name, "a field or an alternative")))
    } else {
      return path
    }
  }

  fail problem(input.place(), notation.too_deep())
}

fn parse_position(edit input: Stream) -> Size {
  digits = input.peek().text
  if digits.parse_digits(10) is some(number) and Size.of(number) is some(at) and digits == "{at}" {
    input.advance()
    return at
  }

  fail input.unexpected("a position")
}

fn add(edit changes: Changes, path: [Step], start: Place, take action: Action) {
  edit change = changes.get(path[0]) else {
    changes[path[0]] = first_change(path[1..], start, action)
    return
  }

  if path.size > 1 and edit change.action is :inside(inner) {
    add(edit inner, path[1..], start, action)
    change.starts.push(start)
  } else {
    change.overlaps.push(start)
  }
}

// The change to a part that no earlier path names. `rest` is what's left of the path.
fn first_change(rest: [Step], start: Place, take action: Action) -> Change {
  if rest.is_empty() { return Change { action, starts: [start] } }

  var inner = Map<Step, Change>()
  add(edit inner, rest, start, action)
  Change { action: :inside(inner), starts: [start] }
}
