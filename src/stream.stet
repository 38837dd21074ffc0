// A position in a file's tokens, which the parsers share.
import ./source { Place, Problem, problem }
import ./tokens { Kind, Token }

// It only borrows the tokens, so a copy is a cheap way to look elsewhere. The last is `:end`.
pub type Stream { tokens: [Token], pub readonly position: Size = 0 }

pub fn Stream.new(all: [Token]) -> Stream { Stream { tokens: all } }

// Another stream, at a position that this one has had before.
pub fn Stream.at(self, position: Size) -> Stream { Stream { tokens: @tokens, position } }

pub fn Stream.peek(self) -> Token { @tokens[@position] }

pub fn Stream.place(self) -> Place { @peek().place }

pub fn Stream.is_at(self, text: Str) -> Bool { @peek().text == text }

pub fn Stream.is_at_end(self) -> Bool { @peek().kind is :end }

// Stays on the last token, which is the end of the file.
pub fn Stream.advance(edit self) {
  if not @is_at_end() { @position += 1 }
}

pub fn Stream.eat(edit self, text: Str) -> Bool {
  if not @is_at(text) { return false }
  @advance()
  true
}

pub fn Stream.need(edit self, text: Str) {
  if not @eat(text) { fail @unexpected("'{text}'") }
}

// Consumes a token of this kind, and returns its text.
pub fn Stream.need_kind(edit self, kind: Kind, wanted: Str) -> Text {
  if @peek().kind != kind { fail @unexpected(wanted) }
  text: Text = @peek().text
  @advance()
  text
}

// Consumes the comma or the closing brace that follows an item.
pub fn Stream.has_more_items(edit self) -> Bool {
  if @eat(",") { return true }
  if not @eat("}") { fail @unexpected("',' or '}'") }
  false
}

// The tokens since an earlier position, evenly spaced and without comments.
pub fn Stream.text_since(self, start: Size) -> Text {
  var text = "", is_joined = true
  for token in @tokens[start..@position] {
    if not is_joined and token.text is not ")" | "]" | "," | "." | ".." { text.push(' ') }
    text.add(token.text)
    is_joined = token.text is "(" | "[" | "." | ".."
  }

  text
}

pub fn Stream.unexpected(self, wanted: Str) -> Problem {
  token = @peek()
  found = match token.kind {
    :invalid(mistake) => return problem(token.place, mistake.message)
    :end => "the end of the file"
    :string => "a string"
    :binary | :hex => "a bit or hex string"
    :lower_name | :upper_name | :number | :symbol => "'{token.text}'"
  }

  problem(token.place, "expected {wanted}, found {found}")
}

// Whether this is one of the words that may follow DEFINITIONS in a module's header.
pub fn Stream.is_at_module_option(self) -> Bool {
  @peek().text is "AUTOMATIC" | "EXPLICIT" | "IMPLICIT" | "TAGS" | "EXTENSIBILITY" | "IMPLIED"
}

// WITH isn't reserved, so it may also start the definition of a type or a module.
pub fn Stream.is_at_changes(self) -> Bool {
  @is_at("WITH") and @tokens[@position + 1].text is not "::=" | "DEFINITIONS"
}

// Whether a line such as `bob Profile ::=` starts here, though its `::=` may start the next line.
pub fn Stream.is_at_definition(self) -> Bool {
  if not @peek().starts_line or @peek().kind is not :lower_name | :upper_name { return false }
  if @is_at("DEFINITIONS") or @is_at_module_option() { return false }

  var depth = 0
  for token in @tokens[@position + 1..] {
    if token.text == "::=" { return depth == 0 }
    if token.text is "\{" | "(" { depth += 1 }
    if token.text is "}" | ")" { depth -= 1 }
    if token.starts_line or depth < 0 or (depth == 0 and token.text == ",") { return false }
  }

  false
}
