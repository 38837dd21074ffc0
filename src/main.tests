// These tests run the real main on a simulated machine.
import server/scenarios { CommandResult, run_command, start_command, write_file }

const types = `
  Profile ::= SEQUENCE { imsi NumericString, apns SEQUENCE OF IA5String OPTIONAL }
  limit INTEGER ::= 5
  `

const two_profiles = `
  bob Profile ::= {imsi "001",apns {"ims"}} -- roams
  amy Profile ::= {imsi "002"}
  `

const bob = "bob Profile ::= \{\n  imsi \"001\",\n  apns \{\n    \"ims\"\n  }\n}\n"
const amy = "amy Profile ::= \{\n  imsi \"002\"\n}\n"

fn with_tool(scene: fn()) {
  scenarios.run(main, autostart: false, files: [("types", types), ("two", two_profiles)], scene)
}

test "check is silent when all is well" with scenarios {
  with_tool(() => {
    expect run_command("check types two") == CommandResult {}
    expect run_command("check -t types -", input: two_profiles) == CommandResult {}
  })
}

test "normalize prints the values of its operands, or those that are named" with scenarios {
  with_tool(() => {
    expect run_command("normalize -t types two") == CommandResult { stdout: "{bob}\n{amy}" }
    expect run_command("normalize -t types two --value amy --value limit")
      == CommandResult { stdout: "{amy}\nlimit INTEGER ::= 5\n" }
    expect run_command("normalize -t types -") == CommandResult {}
  })
}

test "defaults are spelled out unless they're to be omitted" with scenarios {
  with_tool(() => {
    input = `T ::= SET { on BOOLEAN DEFAULT TRUE } v T ::= { on TRUE }`
    expect run_command("normalize -", input: input).stdout == "v T ::= \{\n  on TRUE\n}\n"
    expect run_command("normalize --defaults omit -", input: input).stdout == "v T ::= \{}\n"
  })
}

test "diff prints the same values as changes to a base, which may be in any file" with scenarios {
  with_tool(() => {
    changed = "amy Profile ::= bob WITH \{\n  imsi \"002\",\n  apns ABSENT\n}\n"
    expect run_command("diff --base bob -t types two")
      == CommandResult { stdout: "{bob}\n{changed}" }
    expect run_command("diff --base bob -t two types --value amy --value limit")
      == CommandResult { stdout: "{changed}\nlimit INTEGER ::= 5\n" }
    expect run_command("diff --base limit -t types two") == CommandResult { stdout: "{bob}\n{amy}" }
  })
}

// What a command prints for these files, which have to be free of errors.
fn output_of(command: Str, types_file: Str, values_file: Str) -> Text {
  write_file("t.asn", types_file)
  write_file("p.asn", values_file)
  result = run_command("{command} -t t.asn p.asn")
  expect result.exit_code == 0 and result.stderr == ""
  result.stdout
}

test "the same braces are printed as bits, a list or a record, as their type says" with scenarios {
  with_tool(() => {
    declared = `
      Flags ::= BIT STRING { voice(0), sms(1) } (SIZE (8))
      Kinds ::= SEQUENCE OF ENUMERATED { voice, sms }
      Call ::= SEQUENCE { voice ENUMERATED { sms, off } }
      `

    values = `
      a Flags ::= { sms, voice }
      b Kinds ::= { sms, voice }
      c Call ::= { voice sms }
      d Flags ::= '101'B
      e BIT STRING ::= '0100'B
      f OCTET STRING ::= '00 0a'H
      `

    expect output_of("normalize", declared, values).split_text("\n\n").list() == [
      `a Flags ::= { voice, sms }`,
      "b Kinds ::= \{\n  sms,\n  voice\n}",
      "c Call ::= \{\n  voice sms\n}",
      "d Flags ::= '10100000'B",
      "e BIT STRING ::= '0100'B",
      "f OCTET STRING ::= '000A'H\n",
    ]
  })
}

test "normalize keeps the written order of a set that a DEFAULT may change" with scenarios {
  with_tool(() => {
    declared = `
      U ::= SET { s SET OF INTEGER DEFAULT usual }
      T ::= SET { u U DEFAULT x WITH { s[0] ABSENT } }
      x U ::= { s { 3, 1, 2 } }
      `

    expect output_of("normalize", declared, `usual SET OF INTEGER ::= { 3, 1, 2 }  v T ::= {}`)
      == "usual SET OF INTEGER ::= \{\n  3,\n  1,\n  2\n}\n\n"
        + "v T ::= \{\n  u \{\n    s \{\n      1,\n      2\n    }\n  }\n}\n"
  })
}

test "diff keeps the written order of a set that its base changes, and sorts a copy"
    with scenarios {
  with_tool(() => {
    declared = `
      Nets ::= SET OF NumericString
      Profile ::= SEQUENCE { imsi NumericString, barred Nets }
      base Profile ::= { imsi "001", barred usual WITH { [0] ABSENT } }
      `

    values = `
      usual Nets ::= { "31041", "26202", "20801" }
      other Nets ::= usual
      v Profile ::= { imsi "002", barred { "20801", "26202" } }
      `

    expect output_of("diff --base base", declared, values).split_text("\n\n").list() == [
      "usual Nets ::= \{\n  \"31041\",\n  \"26202\",\n  \"20801\"\n}",
      "other Nets ::= \{\n  \"20801\",\n  \"26202\",\n  \"31041\"\n}",
      "v Profile ::= base WITH \{\n  imsi \"002\"\n}\n",
    ]
  })
}

test "diff spells out the values that would depend on themselves, and only those" with scenarios {
  with_tool(() => {
    declared = `T ::= SEQUENCE { n INTEGER DEFAULT 0, kids SEQUENCE OF T DEFAULT { leaf } }`
    values = `base T ::= {}  leaf T ::= { kids {} }  other T ::= { n 1 }`
    expect output_of("diff --base base --defaults omit", declared, values)
      == "base T ::= \{\n  n 0,\n  kids \{\n    \{\n      n 0,\n      kids \{}\n    }\n  }\n}\n\n"
        + "leaf T ::= \{\n  n 0,\n  kids \{}\n}\n\n"
        + "other T ::= base WITH \{\n  n 1\n}\n"
  })
}

test "diff compares deep sets in any order, with the base and with a DEFAULT" with scenarios {
  with_tool(() => {
    declared = `
      Deep ::= SET OF SET OF SET OF SET OF INTEGER
      Area ::= SEQUENCE { id INTEGER, cells Deep DEFAULT { { { { 1, 2 }, { 3 } } } } }
      Profile ::= SEQUENCE { cells Deep, area Area OPTIONAL }
      base Profile ::= { cells { { { { 1, 2 }, { 3 } }, {} }, {} } }
      `

    values = `
      v Profile ::= {
        cells { {}, { {}, { { 3 }, { 2, 1 } } } }, area { id 7, cells { { { { 3 }, { 2, 1 } } } } }
      }
      `

    expect output_of("diff --base base --defaults omit", declared, values)
      == "v Profile ::= base WITH \{\n  area \{\n    id 7\n  }\n}\n"
  })
}

test "a shared list is refused just where it doesn't fit" with scenarios {
  with_tool(() => {
    write_file(
      "t.asn",
      `
        Plmn ::= NumericString (SIZE (5..6))
        Profile ::= SEQUENCE {
          barred SEQUENCE OF Plmn OPTIONAL, home SEQUENCE SIZE (1..2) OF Plmn OPTIONAL
        }
        usual SEQUENCE OF IA5String ::= { "00101", "00102", "26201" }
        `,
    )

    input = `
      a Profile ::= { barred usual }
      b Profile ::= { barred usual }
      c Profile ::= { home usual }
      `

    expect run_command("normalize -t t.asn -", input: input) == CommandResult {
      exit_code: 1,
      stderr: "<stdin>:3:22: c.home: SEQUENCE OF allows SIZE (1..2), found 3 items\n",
    }
  })
}

test "a type that lacks its closing brace gets the error, and not the next profile" with scenarios {
  with_tool(() => {
    input = `
      Imsi ::= NumericString
      Profile ::= SEQUENCE {
        imsi Imsi

      alice Profile ::= { imsi "001" }
      `

    expect run_command("check -", input: input) == CommandResult {
      exit_code: 1,
      stderr: "<stdin>:2:1: the definition that starts at 'Profile' is never finished\n",
    }
  })
}

test "after an error in any file, nothing is printed" with scenarios {
  with_tool(() => {
    command = each("check", "normalize", "diff --base bob", "diff --base nobody")
    expect run_command("{command} -t types two -", input: "\neve Profile ::= \{}")
      == CommandResult { exit_code: 1, stderr: "<stdin>:2:17: eve: the field 'imsi' is missing\n" }
  })
}

test "a command line that can't be used ends with 2" with scenarios {
  with_tool(() => {
    expect run_command("check x")
      == CommandResult { exit_code: 2, stderr: "subcheck: \"x\": no such file or folder\n" }
    expect run_command("normalize types --value eve")
      == CommandResult { exit_code: 2, stderr: "subcheck: no value is named 'eve'\n" }
    expect run_command("diff --base eve types")
      == CommandResult { exit_code: 2, stderr: "subcheck: no value is named 'eve'\n" }
    expect run_command("diff types").exit_code == 2
    expect run_command("check - -")
      == CommandResult { exit_code: 2, stderr: "subcheck: standard input can be read only once\n" }
    expect run_command("check").exit_code == 2
    expect run_command("--help").stdout.contains("usage")
  })
}

test "a reader that goes away ends the tool with 141" with scenarios {
  with_tool(() => {
    process = start_command("normalize -t types two")
    process.close_output()
    expect process.wait_for_exit(1m) == 141
  })
}

const example_types: [u8] = embed "../examples/types.asn"
const example_profiles: [u8] = embed "../examples/profiles.asn"

// A thorough run damages this input, which has every kind of notation in it.
test "the examples are normalized" with scenarios {
  with_tool(() => {
    result =
      run_command("normalize --defaults omit -", input: concat([example_types, example_profiles]))
    expect result.exit_code == 0 and result.stderr == ""
    expect result.stdout.contains("  services \{ voice, sms, data, roaming },\n")
  })
}
