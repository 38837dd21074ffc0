import ./source { Problem }
import ./tokens

fn parsed(text: Str) -> Notation {
  words = tokens.split(text, 0)
  var input = Stream(words)
  parse(edit input)
}

// Shows the structure, with each item in brackets.
fn outline(written: Notation) -> Text {
  match written.form {
    :braces(items) =>
      "<" + items.map(item => "[" + item.map(outline).join(" ") + "]").join("") + ">"
    :chosen(name, inner) => "{name}:{outline(inner)}"
    :changed(name, changes) => "{name}+{outline_changes(changes)}"
    :name(text) | :number(text) | :string(text) | :binary(text) | :hex(text) => text
    :boolean(_) | :null | :numbered(_, _) => written.form.description()
  }
}

// Shows each step, with a ! for each path that overlaps there.
fn outline_changes(changes: Changes) -> Text {
  steps = changes.map(
    (step, change) => step.text() + "!".repeat(change.overlaps.size) + match change.action {
      :put(written) => "={outline(written)}"
      :absent => "-"
      :inside(inner) => outline_changes(inner)
    }
  )

  "({steps.join(" ")})"
}

fn mistake(text: Str) -> Text {
  _ = parsed(text) catch Problem(found) { return "{found.place.offset}: {found.message}" }
  "none"
}

expect outline(parsed(`{ a 007, b { x, y }, c d : e : {}, TRUE NULL "s" '1'B 'f'H }`))
  == "<[a 007][b <[x][y]>][c d:e:<>][TRUE NULL s 1 F]>"

expect mistake(`{ a 1, }`) == "7: expected a value, found '}'"
expect mistake(`{ a true, b True }`) == "12: expected a value, found 'True'"
expect mistake(`{ a 'x'H }`) == "5: expected a hex digit or the closing '"
expect mistake(`a :`) == "3: expected a value, found the end of the file"
expect mistake(`{ a { b 1 }`) == `0: this '{' is never closed`
expect mistake("\{ a 1\nbob Profile ::= \{}") == `0: this '{' is never closed`
expect mistake("\{ a\nb } bob Profile ::= \{}") == "none"
expect parsed("\{".repeat(100_000)) fails TooDeep {}

expect outline(parsed(`x WITH {}`)) == "x+()"
expect outline(parsed(`{ f c : x WITH { a y WITH { [0] 1 } } }`)) == "<[f c:x+(.a=y+([0]=1))]>"

test "paths that start alike are merged" {
  expect outline(parsed(`x WITH { a[1].b 5, c d : e, a[0] ABSENT, a[1].f {} }`))
    == "x+(.a([1](.b=5 .f=<>) [0]-) .c=d:e)"
}

test "a path that overlaps an earlier one is set aside" {
  expect outline(parsed(`x WITH { a 1, a 2, a.b 3, c.d 4, c 5 }`)) == "x+(.a!!=1 .c!(.d=4))"
}

test "a path that can't be parsed is a mistake at its start" {
  position = each("x", "-1", "-0", "01", "99999999999999999999")
  expect mistake("x WITH \{ a[{position}] 1 }")
    == "9: in this path, expected a position, found '{position}'"
}

expect mistake(`x WITH { a[0 1 }`) == "9: in this path, expected ']', found '1'"

expect mistake(`x WITH { a. 1 }`)
  == "9: in this path, expected a field or an alternative, found '1'"

expect mistake(`x WITH { a 1, }`)
  == "14: in this path, expected a field or an alternative, found '}'"

expect mistake("x WITH \{ {"[0]".repeat(500)} 1 }") == "none"
expect mistake("x WITH \{ {"[0]".repeat(501)} 1 }") == "9: in this path, {too_deep()}"
expect mistake(`x WITH { a }`) == "9: this path has no value"
expect mistake(`x WITH { a 1 b 2 }`) == "13: expected ',' or '}', found 'b'"
expect mistake(`x WITH a`) == `7: expected '{', found 'a'`
expect mistake(`x WITH {} WITH {}`) == "10: changes can only follow a name"
expect mistake(`x WITH { a { b ABSENT } }`) == "15: expected a value, found 'ABSENT'"
expect parsed(`x WITH { a `.repeat(100_000)) fails TooDeep {}

test "changes that are never closed don't run into the next definition" {
  expect mistake("x WITH \{ {each("", "a", "a 1", "a 1,")}{each("", "\nbob Profile ::= \{}")}")
    == `7: this '{' is never closed`
}
