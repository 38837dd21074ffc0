import ./profiles
import ./source { Rejected, Source }

pub fn file_of(text: Str) -> Source { Source { name: "f", bytes: copy text.bytes } }

// Each problem in one file, as `line:column: message`.
pub fn problems_in(text: Str) -> List<Text> {
  _ = profiles.check([file_of(text)]) catch Rejected(rejected) {
    return source.describe([file_of(text)], rejected.problems)
      .map(line => copy line.trim_prefix("f:"))
  }

  []
}
