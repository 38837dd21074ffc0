fn spaced(text: Str) -> Text { split(text, 0).map(token => token.text).join(" ").trim() }

fn first_mistake(text: Str) -> (Mistake, Int)? {
  token = try split(text, 0).first_where(each => each.kind is :invalid(_))
  :invalid(mistake) = token.kind else return none
  (mistake, token.place.offset)
}

test "each kind of token" {
  expect split(`a-1 B-c -12 "x" '01'B 'f0'H ::=`, 0).map(token => token.kind)
    == [:lower_name, :upper_name, :number, :string, :binary, :hex, :symbol, :end]
}

expect spaced("a(-1..2,...)") == "a ( -1 .. 2 , ... )"
expect spaced("a--x--b -- y\nc\u{a0}d") == "a b c d"
expect spaced("a /* b /* c */ -- */ d") == "a d"
expect spaced("-----\na\n-------") == "a"
expect spaced("-- x ---1") == "-1"
expect spaced(`"-- not /* a comment"`) == `"-- not /* a comment"`
expect split("a b\n /* */ c", 0).map(token => token.starts_line) == [true, false, true, false]

expect split("'00 1f\n 0a'H", 0)[0].digits() == "001F0A"
expect split("''B", 0)[0].digits() == ""
expect split(`" say ""007"" "`, 0)[0].characters() == ` say "007" `
expect split(`""""`, 0)[0].characters() == `"`
expect split("\" 001 \r\n\n  01 \"", 0)[0].characters() == " 00101 "

expect first_mistake("a_b") == (:stray_character, 1)
expect first_mistake("a /* /* */") == (:open_comment, 2)
expect first_mistake(`a "b""`) == (:open_string, 2)
expect first_mistake("'0G'H") == (:not_hex, 2)
expect first_mistake("'01 2'B") == (:not_binary, 4)
expect first_mistake("'01' B") == (:no_radix, 4)
expect first_mistake("a 0x1F") == (:not_number, 2)

test "any text splits, and every place is inside it" (text: Text) {
  expect split(text, 0).all(token => token.place.offset <= text.size)
}
