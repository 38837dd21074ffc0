// Parses constraints such as (0..255) and (SIZE (5..15) ^ FROM ("0".."9")), as they're written.
import ./notation { Notation }
import ./source { Place, problem }
import ./stream { Stream }

// What a constraint limits.
pub table Measure | prefix: Str | noun: Str {
  value           | ""          | "a range of values"
  size            | "SIZE "     | "SIZE"
  alphabet        | "FROM "     | "FROM"
}

// The measure has to be in one of the ranges.
pub data Constraint { place: Place, measure: Measure, ranges: List<WrittenRange> }

// A bound of none is MIN or MAX.
pub type WrittenRange = single(Notation) | between(Notation?, Notation?)

// Parses any constraints in parentheses that come next. A value has to meet all of the results.
pub fn parse_all(edit input: Stream) -> List<Constraint> {
  var all = List<Constraint>()
  while input.is_at("(") { all.append(parse_group(edit input)) }
  all
}

// A list's size comes before its OF, where the outer parentheses are optional.
pub fn parse_before_of(edit input: Stream) -> List<Constraint> {
  if input.is_at("SIZE") { parse_element(edit input) } else { parse_all(edit input) }
}

fn parse_group(edit input: Stream) -> List<Constraint> {
  max_depth notation.max_nesting

  input.need("(")
  var all = parse_intersection(edit input)
  loop {
    place = input.place()
    if input.eat(",") {
      // What follows an extension marker is allowed too.
      input.need("...")
      if not input.eat(",") { break }
    } else if not input.eat("|") and not input.eat("UNION") {
      break
    }

    unite(edit all, parse_intersection(edit input), place)
  }

  input.need(")")
  all
}

// FROM ("a") | FROM ("b") doesn't allow "ab", so alphabets can't be merged as the others are.
fn unite(edit left: List<Constraint>, right: [Constraint], place: Place) {
  if left.size != 1
      or right.size != 1
      or left[0].measure != right[0].measure
      or left[0].measure is :alphabet {
    fail problem(place, "a union is supported only of plain ranges, or of sizes")
  }

  left[0].ranges.extend(right[0].ranges)
}

fn parse_intersection(edit input: Stream) -> List<Constraint> {
  var all = parse_element(edit input)
  while input.eat("^") or input.eat("INTERSECTION") { all.append(parse_element(edit input)) }
  all
}

fn parse_element(edit input: Stream) -> List<Constraint> {
  place = input.place()
  if input.is_at("(") { return parse_group(edit input) }
  if input.eat("SIZE") { return measured(:size, parse_group(edit input), place) }
  if input.eat("FROM") { return measured(:alphabet, parse_group(edit input), place) }

  low = parse_bound(edit input, "MIN")
  range: WrittenRange = if low is some(only) and not input.is_at("..") {
    :single(only)
  } else {
    input.need("..")
    :between(low, parse_bound(edit input, "MAX"))
  }

  [Constraint { place, measure: :value, ranges: [range] }]
}

fn measured(measure: Measure, inner: [Constraint], place: Place) -> List<Constraint> {
  inner.map(each => {
    if each.measure is not :value {
      fail problem(each.place, "{measure.noun} can't hold {each.measure.noun}")
    }

    Constraint { place, measure, ranges: each.ranges }
  })
}

fn parse_bound(edit input: Stream, open_end: Str) -> Notation? {
  if input.eat(open_end) { return none }
  if input.peek().kind is :upper_name {
    fail problem(input.place(), "{input.peek().text} isn't supported here in a constraint")
  }

  notation.parse(edit input)
}
