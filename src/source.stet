// Input files, places in them, and the problems that are found there.

pub data Source { name: Text, bytes: List<u8> }

// `file` is a position in the run's list of sources, and `offset` counts bytes.
pub data Place { file: Size, offset: Size }

pub data Problem { place: Place, message: Text }

// A stage fails with this once it has found all the problems that it can.
pub data Rejected { problems: List<Problem> }

pub fn problem(place: Place, take message: Text) -> Problem { Problem { place, message } }

const byte_order_mark = "\u{feff}"

// Returns the text without any byte-order mark. Offsets count from the start of this text.
pub fn Source.text(self, file: Size) -> Str {
  content = @content()
  if content.utf8() is some(text) { return text }

  var offset = 0
  while content.decode_char(offset) is some((_, size)) { offset += size }
  fail problem(Place { file, offset }, "the file isn't UTF-8 from here")
}

fn Source.content(self) -> [u8] { @bytes.strip_prefix(byte_order_mark) else @bytes[..] }

// A line and a column, which only move forward, so that all of a file's problems cost one pass.
type Cursor { file: Size, offset: Size = 0, line: Int = 1, column: Int = 1 }

fn Cursor.advance(edit self, content: [u8], offset: Size) {
  for at in @offset..offset {
    byte = content[at]
    if byte == '\n' or (byte == '\r' and content.get(at + 1) != '\n') {
      @line += 1
      @column = 1
    } else if byte is not 0x80..=0xBF {  // The later bytes of a character take no column.
      @column += 1
    }
  }

  @offset = offset
}

// Returns a line for each problem, as `file:line:column: message`, in the order of the input.
pub fn describe(sources: [Source], problems: [Problem]) -> List<Text> {
  var lines = List<Text>(), cursor = Cursor { file: 0 }
  for found in problems.sorted_by(each => (each.place.file, each.place.offset)) {
    if found.place.file != cursor.file { cursor = Cursor { file: found.place.file } }
    source = sources[cursor.file]
    cursor.advance(source.content(), found.place.offset)
    lines.push("{source.name}:{cursor.line}:{cursor.column}: {found.message}")
  }

  lines
}
