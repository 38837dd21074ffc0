import ./helpers { normal_form, problems_in, problems_with }

expect problems_in("a NULL ::= a") == ["1:12: a: a is defined in terms of itself"]

expect problems_in("a T ::= \{ b }\nb T ::= \{ a }\nT ::= SET OF T")
  == ["2:11: b[0]: a is defined in terms of itself"]

test "a mistake is reported once, however many values use it" {
  expect problems_in("a T ::= \{ b, b, 1 }\nb T ::= 2\nc T ::= a\nT ::= SET OF T") == [
    "1:17: a[2]: expected a list in braces for T, found the number 1",
    "2:9: b: expected a list in braces for T, found the number 2",
  ]
}

// Defines x0 as `link` of x1, and so on, with `@` standing for the next name.
fn chain(length: Int, link: Str, last: Str) -> Text {
  var text = "x{length} T ::= {last}\n"
  for n in 0..length { text.add("x{n} T ::= {link.replace("@", "x{n + 1}")}\n") }
  text
}

test "a long chain of references needs no stack" {
  expect normal_form("INTEGER {chain(10_000, "@", "7")}", "x0") == "7"
}

test "values are shared, so checking doesn't expand them" {
  expect problems_in("T ::= SET OF T {chain(100, `{ @, @ }`, `{}`)}") == []
}

test "crossing shared values to another type doesn't expand them" {
  expect problems_in("U ::= SET OF U v U ::= x0 T ::= SET OF T {chain(100, `{ @, @ }`, `{}`)}")
    == []
}

test "the deepest value that references may build reads back" {
  nested = `CHOICE { a T, b BIT STRING { c(0) } }`
  expect normal_form("{nested} {chain(498, "a : @", `b : { c }`)}", "x0").count(":") == 499
  expect problems_in("T ::= {nested} {chain(499, "a : @", `b : { c }`)}")
    == ["2:14: x0.a: this is nested more than 500 levels deep"]
}

test "a long chain of variants needs no stack" {
  variants = chain(10_000, `@ WITH { [0] 8 }`, `{ 7, 9 }`)
  expect normal_form("SET OF INTEGER {variants}", "x0") == `{ 8, 9 }`
}

test "changes don't expand what their base shares" {
  expect problems_in("T ::= SET OF T {chain(100, `{ @, @ }`, `{}`)} v T ::= x0 WITH \{ [1][0] x9 }")
    == []
}

test "a change's path counts toward the nesting" {
  declared = "SET OF T {chain(499, `{ @ }`, `{}`)}"
  expect normal_form(declared, `x0 WITH { [0][1] x2 }`).count("\{") == 998
  expect problems_with(declared, `x0 WITH { [0][1] x1 }`)
    == ["18: v[0][1]: this is nested more than 500 levels deep"]
}

test "a default that ABSENT brings back counts toward the nesting" {
  declared =
    "U ::= SET \{ t T DEFAULT x1 } u U ::= \{ t \{} } T ::= SET OF T {chain(499, `{ @ }`, `{}`)}"
  expect problems_in("v U ::= u WITH \{ t ABSENT }\n{declared}") == []
  expect problems_in("v SET OF U ::= \{ u WITH \{ t ABSENT } }\n{declared}")
    == ["1:27: v[0].t: this is nested more than 500 levels deep"]
}

test "the levels that changes remove no longer count" {
  declared =
    "SET OF T {chain(499, `{ @ }`, `{}`)} same T ::= cut cut T ::= x0 WITH \{ [0][0] ABSENT }"
  name = each("cut", "same")
  expect problems_with(declared, "{"\{".repeat(498)}{name}{"}".repeat(498)}") == []
  expect problems_with(declared, "{"\{".repeat(499)}{name}{"}".repeat(499)}").size == 1
}
