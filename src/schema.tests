import ./helpers { file_of, problems_in }
import ./parser

test "an alias has the shape of what it names, wherever that's defined" {
  program = parser.parse([file_of("A ::= B\nx A ::= 1"), file_of("B ::= C\nC ::= INTEGER")])
  types = resolve(program)
  used = types[program.values[0].type_id]
  expect used.label == "A" and used.shape.keyword() == "INTEGER"
  expect used.origin == program.type_names["C"].id
}

expect problems_in(`Tree ::= SEQUENCE { children SEQUENCE OF Tree }`) == []
expect problems_in("A ::= B\nB ::= Missing\nC ::= A") == ["2:7: the type 'Missing' isn't defined"]
expect problems_in("A ::= A") == ["1:7: the type 'A' is defined as itself"]
expect problems_in("A ::= B\nB ::= C\nC ::= B") == ["3:7: the type 'B' is defined as itself"]

test "a long chain of aliases needs no stack" {
  var text = "T20000 ::= NULL\n"
  for n in 0..20_000 { text.add("T{n} ::= T{n + 1}\n") }
  expect problems_in(text) == []
}
