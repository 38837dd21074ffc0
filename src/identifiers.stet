// Reads an OBJECT IDENTIFIER, whose braces hold arcs with no commas: { 2 23 143 } or { base 1 }.
import big { Integer }
import ./notation { Item, Notation }
import ./source { Place, problem }
import ./values { Value }

table root_arc(name: Str) -> Int? {
  "itu-t" or "ccitt"                     => 0
  "iso"                                  => 1
  "joint-iso-itu-t" or "joint-iso-ccitt" => 2
  else                                   => none
}

// Returns none if `look_up` has no value for a name yet. It's asked about every name regardless.
pub fn parse<E>(
  items: [Item],
  place: Place,
  look_up: fn(Text, Place) -> Value? fails E,
) -> List<Integer>? {
  if items.get(1) is some(second) {
    fail problem(second[0].place, "arcs aren't separated by commas")
  }

  var arcs = List<Integer>(), is_whole = true
  for terms in items {
    for index, term in terms {
      :name(name) = term.form else {
        arcs.push(written_arc(term))
        continue
      }

      if index == 0 and root_arc(name) is some(root) {
        arcs.push(Integer.from_int(root))
      } else if look_up(name, term.place) is some(value) {
        arcs.append(
          named_arcs(value, is_first: index == 0)
            else fail problem(term.place, "'{name}' can't be an arc here")
        )
      } else {
        is_whole = false
      }
    }
  }

  if not is_whole { return none }
  if flaw(arcs) is some(message) { fail problem(place, message) }
  arcs
}

fn written_arc(term: Notation) -> Integer {
  match term.form {
    :number(digits) | :numbered(_, digits) => notation.integer_of(digits, term.place)
    else => fail problem(term.place, "expected an arc, found {term.form.description()}")
  }
}

// A number is one arc, and another identifier can only be the start.
fn named_arcs(value: Value, is_first: Bool) -> List<Integer>? {
  match value {
    :simple(:integer(number)) => [number]
    :simple(:identifier(arcs)) if is_first => arcs
    else => none
  }
}

// X.660's rules, without which an identifier can't be encoded.
fn flaw(arcs: [Integer]) -> Str? {
  [first, second, ..] = arcs else return "an object identifier needs at least two arcs"
  if arcs.any(arc => arc.negative) { return "an arc can't be negative" }
  if first.compare(Integer.from_int(2)) > 0 { return "the first arc has to be 0, 1 or 2" }
  if first != Integer.from_int(2) and second.compare(Integer.from_int(39)) > 0 {
    return "under 0 or 1, the second arc can't be above 39"
  }

  none
}
