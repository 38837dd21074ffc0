import ./helpers { file_of }
import ./source

fn mistakes(text: Str) -> List<Text> {
  _ = parse([file_of(text)]) catch Rejected(rejected) {
    return source.describe([file_of(text)], rejected.problems)
  }

  []
}

test "every kind of type is parsed" {
  program = parse([
    file_of(`
      Profile ::= SEQUENCE {
        a BOOLEAN, b NULL OPTIONAL, c INTEGER { low(-1) }, d ENUMERATED { x, y(4), ..., z }, ...,
        e BIT STRING { voice(0) }, f OCTET STRING, g NumericString, h SET { }, i SET OF item Other,
        j CHOICE { k UTF8String, ... }
      }
      few SEQUENCE  OF -- a comment
        INTEGER{one( 1 ),two(2)} ::= { one }
      `),
  ])

  expect program.types
      .map(each => match each.body {
        :builtin(shape) => shape.keyword()
        :reference(name) => name
      })
      .join(",")
    == "BOOLEAN,NULL,INTEGER,ENUMERATED,BIT STRING,OCTET STRING,NumericString,SET,Other,"
      + "SET OF,UTF8String,CHOICE,SEQUENCE,INTEGER,SEQUENCE OF"

  expect program.type_names.keys() == ["Profile"]
  expect program.values[0].role == :named(`SEQUENCE OF INTEGER { one (1), two (2) }`)
}

expect mistakes(`A ::= SEQUENCE { a NULL b NULL }`) == [`f:1:25: expected ',' or '}', found 'b'`]
expect mistakes(`A ::= SET { a NULL, a NULL }`) == ["f:1:21: 'a' is declared twice in this type"]
expect mistakes(`A ::= INTEGER { a(1), b(1) }`) == ["f:1:25: 1 is already the number of 'a'"]
expect mistakes(`A ::= BIT STRING { a(-1) }`) == ["f:1:18: 'a' can't be bit number -1"]
expect mistakes(`A ::= CHOICE { }`) == ["f:1:14: a CHOICE needs an alternative"]

expect mistakes(`A ::= CHOICE { a NULL OPTIONAL }`)
  == [`f:1:23: expected ',' or '}', found 'OPTIONAL'`]

expect mistakes(`A ::= SET { a OPTIONAL }`) == ["f:1:15: expected a type, found 'OPTIONAL'"]
expect mistakes("A ::= REAL") == ["f:1:7: REAL isn't supported"]
expect mistakes("INTEGER ::= NULL") == ["f:1:1: expected a definition, found 'INTEGER'"]
expect mistakes(`a A ::= header { }`) == [`f:1:16: expected ':', found '{'`]

expect mistakes("a A ::= 1\na A ::= 2")
  == ["f:1:1: 'a' is first defined here", "f:2:1: 'a' is defined again"]

expect mistakes("a A ::= b\nWITH ::= NULL\nc A ::= b\nWITH DEFINITIONS ::= BEGIN END") == []

test "parsing carries on with the next definition" {
  expect mistakes("a A ::= \{ x 1\nb A ::= 'G'H\nc A ::= 1\nD ::= SET\n") == [
    `f:1:9: this '{' is never closed`,
    "f:2:10: expected a hex digit or the closing '",
    `f:5:1: expected '{' or 'OF', found the end of the file`,
  ]
}

test "a mistake doesn't hide those in definitions that are laid out differently" {
  expect mistakes("A ::= 1\nB\n  ::= 2\nc SET \{ x NULL } ::= ;") == [
    "f:1:7: expected a type, found '1'",
    "f:3:7: expected a type, found '2'",
    "f:4:22: expected a value, found ';'",
  ]
}

test "a mistake doesn't bring errors for text that's right" {
  expect mistakes("a\n  A ::= \{ x ; }\nM DEFINITIONS\nAUTOMATIC TAGS ::= BEGIN END")
    == ["f:2:13: expected a value, found ';'"]
}

test "a mistake isn't blamed on the next definition" {
  (wrong, column, word) = each(
    ("x T ::=", 1, "x"),
    (`x T ::= y With { a 2 }`, 11, "With"),
    (`x T ::= { a 1 } WITH { a 2 }`, 17, "WITH"),
  )

  gap = each("\n", "\n\n")
  expect mistakes(`T ::= SEQUENCE { a INTEGER }` + "\n{wrong}{gap}" + `y T ::= { a 1 }` + "\n")
    == ["f:2:{column}: the definition that starts at '{word}' is never finished"]
}

test "after an unfinished definition, the next still gets an error for its own mistake" {
  expect mistakes("x T ::=\ny T ::=\nz T ::= \{ a ; }") == [
    "f:1:1: the definition that starts at 'x' is never finished",
    "f:2:1: the definition that starts at 'y' is never finished",
    "f:3:13: expected a value, found ';'",
  ]
}

test "a value or a header may still go on to a line that looks like a definition" {
  valid = each(
    "x T ::=\ny T ::= INTEGER",
    "x T ::= y M \{ iso 2 }\nDEFINITIONS ::= BEGIN END",
    "x\nT ::= 1",
  )
  expect mistakes(valid) == []
  expect mistakes("{valid} ;").map(line => line.ends_with("found ';'")) == [true]
}

// A # is where a number makes the name differ, and an @ is where a mistake may go.
table Layout    | text: Str {
  plain_type    | "T# ::= SET \{ a NULL,\n  b NULL @}"
  hanging_type  | "T#\n  ::= @INTEGER"
  plain_value   | "v# T ::= \{\n  a \{ b 1 },\n  c 2 @}"
  hanging_value | "v# T\n  ::= \{ a 1 @}"
  inline_type   | "v# SET \{ a NULL, b NULL } ::= @\{}"
  extensible    | "v# INTEGER (1..2, ...) ::= @1"
  module        | "M# \{ iso 2 } DEFINITIONS ::= BEGIN T# ::= @NULL\nEND"
  tall_module   | "M# \{\n  iso 2 }\nDEFINITIONS\nIMPLICIT TAGS\n::=\nBEGIN\nT# ::= @NULL\nEND"
}

test "each definition gets an error just if it has a mistake" (drawn: List<(Layout, Bool)>) {
  var text = ""
  for n, (layout, is_wrong) in drawn {
    text.add(layout.text.replace("#", "{n}").replace("@", if is_wrong { "?" } else { "" }) + "\n")
  }

  var expected = List<Text>()
  for index, line in text.lines() {
    if line.find('?') is some(at) {
      expected.push(
        "f:{index + 1}:{at + 1}: this character isn't allowed outside a string or a comment"
      )
    }
  }

  expect mistakes(text) == expected
}

const one_line_definitions: List<Text> = [
  `x T ::= a : y WITH { b [ 1 ] . c 2 , d ABSENT }`,
  `x SEQUENCE OF T ::= { { a 1 } , y }`,
  `X ::= [ 0 ] SET SIZE ( 1 .. max ) OF item CHOICE { a INTEGER { b ( 1 ) } , c BIT STRING }`,
  `X ::= SEQUENCE { a T DEFAULT y , b OBJECT IDENTIFIER OPTIONAL , ... }`,
  `IMPORTS T , y FROM M ;`,
]

test "wherever a line stops or whatever is left on it, the next definition gets no error" {
  words = each(one_line_definitions).words().list()
  kept = words[..each(1..=words.size)].join(" ")
  left = each("", "With", "with", `WITH { a 2 }`, "z T", "z T ::=", "Z ::=")
  next = each(
    `y T ::= { a 1 }`,
    "y T\n  ::= z",
    `y SET OF INTEGER (1..2) ::= {}`,
    `Y ::= SET { a NULL }`,
    `M { iso 2 } DEFINITIONS ::= BEGIN END`,
  )

  found = mistakes("{kept} {left}\n-- a comment\n{next}\nlast T ::= 1\n")
  expect found.all(line => line.starts_with("f:1:"))
  expect found.size <= 1
}

test "a missing quote is located at its own string" {
  expect mistakes("a A ::= \{ x \"001 }\nb A ::= \{ x \"002\" }\nc A ::= \{ x \"003\" }")
    == ["f:1:13: this string is never closed"]
}

test "a missing quote isn't blamed on a phone number that follows" {
  expect mistakes("a A ::= \{ x \"001 }\nb A ::= \{ x \"+4917\" }")
    == ["f:1:13: this string is never closed"]
}

test "a key that isn't closed isn't blamed on the next definition" {
  expect mistakes("key K ::= '0011\n\nalice A ::= \{ k '22'H }")
    == ["f:1:11: this string is never closed"]
}

// A next string that begins as a gap or a separator does would pass for the rest of the definition.
test "a missing quote is located on its own line, whatever follows" {
  open = each(`"001`, `{ x "001 }`, `'0011`, `'`, `{ x '0011 }`, `{ x '01, y '10'B }`)
  gap = each("\n", "\r\n\r\n", " -- it's a key\n")
  first = each(u8('!')..=u8('~'))
  if first is ',' | '}' | ')' | '|' | '^' | '"' { return }

  next = each("abe A ::= \"{Char(first)}1\"", "Bad ::= A (FROM (\"{Char(first)}\"))")
  found = mistakes("a A ::= {open}{gap}{next}\nc A ::= 'B0'H")
  expect found.size == 1 and found[0].starts_with("f:1:")
}

test "a string that runs over lines is closed, whatever may follow it" {
  after = each("", " ", "\t", "\n", "\u{a0}", "-- a comment\n", "/* a comment */")
  written = each(
    `a A ::= "@"#`,
    `a A ::= { "@"#, "@"#}`,
    `A ::= B (FROM ("@"#.."@"#|"@"#)) (FROM ("@"#^"@"#))`,
    `a A ::= { '@'H#, '@'B#}`,
  )

  expect mistakes(written.replace("@", "0\n  1").replace("#", after)) == []
}

test "a wrong digit on a string's later line is located there" {
  expect mistakes("a A ::= '00\n  1O\n  11'{each("H", "B")}")
    == ["f:2:4: expected a hex digit or the closing '"]
}

test "deep nesting is a located mistake" {
  expect mistakes("A ::= " + "SET OF ".repeat(100_000))
    == ["f:1:3507: this is nested more than 500 levels deep"]
}

test "module headers, imports and tags are passed over" {
  program = parse([
    file_of(`
      Profiles { joint-iso-itu-t(2) 23 } DEFINITIONS AUTOMATIC TAGS EXTENSIBILITY IMPLIED ::=
      BEGIN
      EXPORTS ALL;
      IMPORTS Imsi, top FROM Common { 0 4 } Key FROM Keys;
      Profile ::= [APPLICATION 1] IMPLICIT SEQUENCE { imsi [0] [1] EXPLICIT Imsi }
      END
      Common DEFINITIONS ::= BEGIN top INTEGER ::= 9 END
      `),
  ])

  expect program.type_names.keys() == ["Profile"] and program.value_names.keys() == ["top"]
}

expect mistakes("M DEFINITIONS ::= BEGIN A ::= NULL") == ["f:1:1: this module has no END"]
expect mistakes("M DEFINITIONS ::= BEGIN A ::= 1 END") == ["f:1:31: expected a type, found '1'"]
expect mistakes("A ::= NULL END") == ["f:1:12: expected a definition, found 'END'"]
expect mistakes("IMPORTS A FROM M B ::= NULL") == ["f:1:20: expected ';', found '::='"]

expect mistakes("IMPORTS A FROM M\nB ::= NULL")
  == ["f:1:1: the definition that starts at 'IMPORTS' is never finished"]

test "a module that's cut short is noticed when another follows it" {
  expect mistakes("M DEFINITIONS ::= BEGIN\nA ::= NULL\nN DEFINITIONS ::= BEGIN\nB ::= NULL\nEND")
    == ["f:1:1: this module has no END"]
}

test "after a mistake, only a later module's END is missed" {
  expect mistakes("M DEFINITIONS ::= BEGIN\nA ::= 1\nEND\nN DEFINITIONS ::= BEGIN")
    == ["f:2:7: expected a type, found '1'", "f:4:1: this module has no END"]
}

test "just the modules that lack an END are reported" (have_end: List<Bool>) {
  var text = "", expected = List<Text>()
  for n, has_end in have_end {
    text.add("M{n} DEFINITIONS ::= BEGIN T{n} ::= NULL {if has_end { "END" } else { "" }}\n")
    if not has_end { expected.push("f:{n + 1}:1: this module has no END") }
  }

  expect mistakes(text) == expected
}

test "a file that isn't UTF-8 is refused, and the others are still parsed" {
  sources = [Source { name: "a", bytes: concat(["A ::= NULL -- ", [0xE9]]) }, file_of("B ::= 1")]
  _ = parse(sources) catch Rejected(rejected) {
    expect source.describe(sources, rejected.problems)
      == ["a:1:15: the file isn't UTF-8 from here", "f:1:7: expected a type, found '1'"]
    return
  }

  expect false
}
