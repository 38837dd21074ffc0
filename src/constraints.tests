import ./helpers { problems_in }
import ./tokens

// Each constraint's measure and its number of ranges.
fn outline(text: Str) -> Text {
  words = tokens.split(text, 0)
  var input = Stream(words)
  all = parse_all(edit input)
  expect input.is_at_end()
  all.map(each => "{each.measure.name} {each.ranges.size}").join(", ")
}

expect outline("(MIN..-1 | 3 UNION top..MAX)") == "value 3"
expect outline("(1..8, ...)") == "value 1"
expect outline("(1..8, ..., 10 | 12)") == "value 3"
expect outline("(SIZE (4) | SIZE (8 | 16, ...))") == "size 3"

expect outline(`(SIZE (1..9) ^ FROM ("0".."9" | "*#")) ((SIZE (2)))`)
  == "size 1, alphabet 2, size 1"

expect problems_in("A ::= SET SIZE (1) OF SEQUENCE (SIZE (1)) OF INTEGER (1)") == []
expect problems_in("A ::= INTEGER (MIN)") == ["1:19: expected '..', found ')'"]
expect problems_in("A ::= INTEGER (1, 2)") == ["1:19: expected '...', found '2'"]
expect problems_in("A ::= B (SIZE (SIZE (1)))") == ["1:16: SIZE can't hold SIZE"]

expect problems_in("A ::= B (CONTAINING C)")
  == ["1:10: CONTAINING isn't supported here in a constraint"]

test "a union that can't be merged is refused" {
  written = each(`(FROM ("a") | FROM ("b"))`, `(SIZE (100) | 1)`, `(1..9 ^ 2.. 3 | 7)`)
  expect problems_in("A ::= B {written}")
    == ["1:{9 + try written.find('|')}: a union is supported only of plain ranges, or of sizes"]
}
