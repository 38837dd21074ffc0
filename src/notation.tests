import ./source { Problem }

fn parsed(text: Str) -> Notation {
  var input = Stream(text, 0)
  parse(edit input)
}

// Shows the structure, with each item in brackets.
fn outline(written: Notation) -> Text {
  match written.form {
    :braces(items) =>
      "<" + items.map(item => "[" + item.map(outline).join(" ") + "]").join("") + ">"
    :chosen(name, inner) => "{name}:{outline(inner)}"
    :name(text) | :number(text) | :string(text) | :binary(text) | :hex(text) => text
    :boolean(_) | :null | :numbered(_, _) => written.form.description()
  }
}

fn mistake(text: Str) -> Text {
  _ = parsed(text) catch Problem(found) { return "{found.place.offset}: {found.message}" }
  "none"
}

expect outline(parsed(`{ a 007, b { x, y }, c d : e : {}, TRUE NULL "s" '1'B 'f'H }`))
  == "<[a 007][b <[x][y]>][c d:e:<>][TRUE NULL s 1 F]>"

expect mistake(`{ a 1, }`) == "7: expected a value, found '}'"
expect mistake(`{ a true, b True }`) == "12: expected a value, found 'True'"
expect mistake(`{ a 'x'H }`) == "5: expected a hex digit or the closing '"
expect mistake(`a :`) == "3: expected a value, found the end of the file"
expect mistake(`{ a { b 1 }`) == `0: this '{' is never closed`
expect mistake("\{ a 1\nbob Profile ::= \{}") == `0: this '{' is never closed`
expect mistake("\{ a\nb } bob Profile ::= \{}") == "none"
expect parsed("\{".repeat(100_000)) fails TooDeep {}
