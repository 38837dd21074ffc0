// Splits ASN.1 text into tokens. A mistake becomes a token too, so that the parser can report it
// and carry on with the next definition.
import scan
import ./source { Place }

pub table Mistake | message: Str {
  stray_character | "this character isn't allowed outside a string or a comment"
  open_comment    | "this comment is never closed"
  open_string     | "this string is never closed"
  not_hex         | "expected a hex digit or the closing '"
  not_binary      | "a '...'B string holds only 0 and 1"
  no_radix        | "expected B or H after the closing '"
  not_number      | "a number holds only digits, and hex is written as '0A'H"
}

pub type Kind =
  | lower_name  // a value, a field, an alternative or a named number
  | upper_name  // a type, a module or a keyword
  | number
  | string
  | binary
  | hex
  | symbol
  | invalid(Mistake)
  | end

// `text` is as it was written, with any quotes, so only a keyword or a symbol can equal one.
pub data Token { kind: Kind, text: Str, place: Place, starts_line: Bool }

const line_breaks = ascii_set("\n\u{b}\u{c}\r")
const blanks = ascii_set(" \t")
const white_space = ascii_set(" \t\n\u{b}\u{c}\r")
const digits = ascii_set("0123456789")
const letters_and_digits = ascii_set_where(c => c is 'a'..='z' | 'A'..='Z' | '0'..='9')
const hex_or_space = ascii_set("0123456789ABCDEFabcdef \t\n\u{b}\u{c}\r")

const symbols: List<Text> = [
  "::=",
  "...",
  "..",
  "\{",
  "}",
  "(",
  ")",
  "[",
  "]",
  ",",
  ":",
  ";",
  "|",
  "^",
  ".",
  "<",
]

// The last token is always `:end`.
pub fn split(text: Str, file: Size) -> List<Token> {
  var input = scan.new(text), tokens = List<Token>()
  loop {
    gap_start = input.offset()
    skip_gap(edit input)
    starts_line = gap_start == 0 or has_line_break(input.text_since(gap_start))

    start = input.offset()
    (kind, offset) = if input.peek_byte() == '\'' {
      scan_digit_string(edit input)
    } else {
      (scan_token(edit input), start)
    }

    tokens.push(Token {
      kind,
      text: input.text_since(start),
      place: Place { file, offset },
      starts_line,
    })

    if kind is :end { return tokens }
  }
}

fn has_line_break(text: [u8]) -> Bool { text.find_in(line_breaks) is not none }

// Skips white space and comments, but stops at a comment that's never closed.
fn skip_gap(edit input: scan.Scanner) {
  loop {
    input.skip_while(white_space)
    if input.eat("--") {
      skip_line_comment(edit input)
    } else if block_comment_size(input.rest) is some(size) {
      _ = input.eat(input.rest[..size])
    } else if not input.eat("\u{a0}") {  // Text that's copied from a standard has no-break spaces.
      return
    }
  }
}

// Such a comment ends with its line, or at the next `--`.
fn skip_line_comment(edit input: scan.Scanner) {
  while input.peek_byte() is some(byte) and not line_breaks.has(byte) {
    if input.eat("--") {
      // A ruler with an odd number of dashes would leave its last one behind.
      if input.rest.get(0) == '-' and white_space.has(input.rest.get(1) else ' ') {
        _ = input.eat("-")
      }

      return
    }

    _ = input.next()
  }
}

// Returns none unless the text starts with a whole comment. These comments nest.
fn block_comment_size(text: [u8]) -> Size? {
  if not text.starts_with("/*") { return none }

  var depth = 1, at = 2
  while depth > 0 {
    pair = try text.slice(at, at + 2)
    change = if pair == "/*".bytes { 1 } else if pair == "*/".bytes { -1 } else { 0 }
    depth += change
    at += if change == 0 { 1 } else { 2 }
  }

  at
}

fn scan_token(edit input: scan.Scanner) -> Kind {
  first = input.peek_byte() else return :end
  if first.is_letter() {
    skip_name(edit input)
    return if first is 'a'..='z' { :lower_name } else { :upper_name }
  }

  if first.is_digit() or (first == '-' and digits.has(input.rest.get(1) else ' ')) {
    _ = input.eat("-")
    input.skip_while(digits)
    return if input.eat_while(letters_and_digits).is_empty() {
      :number
    } else {
      :invalid(:not_number)
    }
  }

  if first == '"' { return scan_string(edit input) }
  if input.rest.starts_with("/*") {
    _ = input.eat(input.rest)
    return :invalid(:open_comment)
  }

  for symbol in symbols {
    if input.eat(symbol) { return :symbol }
  }

  _ = input.next()
  :invalid(:stray_character)
}

// A hyphen is part of a name only between two letters or digits.
fn skip_name(edit input: scan.Scanner) {
  input.skip_while(letters_and_digits)
  while input.rest.get(0) == '-' and letters_and_digits.has(input.rest.get(1) else ' ') {
    _ = input.eat("-")
    input.skip_while(letters_and_digits)
  }
}

// Strings may run over lines, so one that lacks its closing quote would end at the next string's
// opening quote, and the error would show up far away. That's recognized by what follows.
fn scan_string(edit input: scan.Scanner) -> Kind {
  var ahead = input
  if skip_quoted(edit ahead) {
    if not has_line_break(ahead.text_since(input.offset())) or can_follow_string(ahead.rest) {
      input = ahead
      return :string
    }
  }

  _ = input.eat_until_one_of(line_breaks)
  :invalid(:open_string)
}

// Whether the text starts with a gap, or with what can end a value or a bound.
fn can_follow_string(rest: Str) -> Bool {
  white_space.has(rest.get(0) else ' ')
    or ["\u{a0}", "--", "/*", ",", "}", ")", "|", "^", ".."].any(start => rest.starts_with(start))
}

// Returns whether the string is closed. A doubled quote reads as two strings that touch.
fn skip_quoted(edit input: scan.Scanner) -> Bool {
  while input.eat("\"") {
    _ = input.eat_until('"')
    if not input.eat("\"") { return false }
  }

  true
}

// Scans '0110'B or '0A'H. Also returns the offset of its start, or of the mistake in it.
fn scan_digit_string(edit input: scan.Scanner) -> (Kind, Size) {
  start = input.offset()
  _ = input.eat("'")
  if is_left_open(input) {
    _ = input.eat_until_one_of(line_breaks)
    return (:invalid(:open_string), start)
  }

  body = input.eat_while(hex_or_space)
  body_end = input.offset()
  if not input.eat("'") { return (:invalid(:not_hex), body_end) }

  match input.eat_while(letters_and_digits) {
    "H" => (:hex, start)
    "B" => match body.bytes.find_where(
      byte => byte is not '0' | '1' and not white_space.has(byte)
    ) {
      some(at) => (:invalid(:not_binary), start + 1 + at)
      none => (:binary, start)
    }
    else => (:invalid(:no_radix), body_end + 1)
  }
}

// Digits that lack their closing quote run on into the next line, where a name may start with hex
// digits too. A string that just has a wrong digit there still ends with 'B or 'H.
fn is_left_open(body: scan.Scanner) -> Bool {
  var ahead = body
  if not has_line_break(ahead.eat_while(hex_or_space)) or ahead.eat("'") { return false }

  _ = ahead.eat_until('\'')
  not (ahead.eat("'") and ahead.eat_while(letters_and_digits) is "B" | "H")
}

// The digits of a `:binary` or `:hex` token, in upper case and without white space.
pub fn Token.digits(self) -> Text {
  // With no white space in it, every digit between the quotes is kept.
  claim if every byte in @text.bytes { not white_space.has(byte) } {
    result.size == @text.size - 3
      and every at in 0..result.size { result[at] == @text[at + 1].upper_ascii() }
  }

  @text[1..@text.size - 2].split_in(white_space).join("").upper_ascii()
}

// The characters of a `:string` token. As X.680 says, a line break and the blanks on each side of
// it aren't part of the string.
pub fn Token.characters(self) -> Text {
  // A string of digits is kept as it is.
  claim if every at in 1..@text.size - 1 { @text[at].is_digit() } {
    result.bytes == @text.bytes[1..@text.size - 1]
  }

  lines = @text[1..@text.size - 1].split_in(line_breaks)
  var joined = ""
  for index, line in lines {
    kept = if index > 0 { line.trim_start_chars(blanks) } else { line }
    joined.add(if index < lines.size - 1 { kept.trim_end_chars(blanks) } else { kept })
  }

  joined.replace("\"\"", "\"")
}
