import ./profiles
import ./source { Rejected, Source }

pub fn file_of(text: Str) -> Source { Source { name: "f", bytes: copy text.bytes } }

// Each problem in one file, as `line:column: message`.
pub fn problems_in(text: Str) -> List<Text> {
  _ = profiles.check([file_of(text)]) catch Rejected(rejected) {
    return source.describe([file_of(text)], rejected.problems)
      .map(line => copy line.trim_prefix("f:"))
  }

  []
}

// Each problem with one value, which is named v, as `column: message`. The value's first character
// is in column 1. `declared` may go on with other definitions.
pub fn problems_with(declared: Str, written: Str) -> List<Text> {
  problems_in("v T ::=\n{written}\nT ::= {declared}").map(line => copy line.trim_prefix("2:"))
}
