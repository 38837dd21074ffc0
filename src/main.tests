// These tests run the real main on a simulated machine.
import random
import server/scenarios { CommandResult, run_command, start_command, write_file }

const types = `
  Profile ::= SEQUENCE { imsi NumericString, apns SEQUENCE OF IA5String OPTIONAL }
  limit INTEGER ::= 5
  `

const two_profiles = `
  bob Profile ::= {imsi "001",apns {"ims"}} -- roams
  amy Profile ::= {imsi "002"}
  `

const bob = "bob Profile ::= \{\n  imsi \"001\",\n  apns \{\n    \"ims\"\n  }\n}\n"
const amy = "amy Profile ::= \{\n  imsi \"002\"\n}\n"

fn with_tool(scene: fn()) {
  scenarios.run(main, autostart: false, files: [("types", types), ("two", two_profiles)], scene)
}

test "check is silent when all is well" with scenarios {
  with_tool(() => {
    expect run_command("check types two") == CommandResult {}
    expect run_command("check -t types -", input: two_profiles) == CommandResult {}
  })
}

test "normalize prints the values of its operands, or those that are named" with scenarios {
  with_tool(() => {
    expect run_command("normalize -t types two") == CommandResult { stdout: "{bob}\n{amy}" }
    expect run_command("normalize -t types two --value amy --value limit")
      == CommandResult { stdout: "{amy}\nlimit INTEGER ::= 5\n" }
    expect run_command("normalize -t types -") == CommandResult {}
  })
}

test "defaults are spelled out unless they're to be omitted" with scenarios {
  with_tool(() => {
    input = `T ::= SET { on BOOLEAN DEFAULT TRUE } v T ::= { on TRUE }`
    expect run_command("normalize -", input: input).stdout == "v T ::= \{\n  on TRUE\n}\n"
    expect run_command("normalize --defaults omit -", input: input).stdout == "v T ::= \{}\n"
  })
}

test "diff prints the same values as changes to a base, which may be in any file" with scenarios {
  with_tool(() => {
    changed = "amy Profile ::= bob WITH \{\n  imsi \"002\",\n  apns ABSENT\n}\n"
    expect run_command("diff --base bob -t types two")
      == CommandResult { stdout: "{bob}\n{changed}" }
    expect run_command("diff --base bob -t two types --value amy --value limit")
      == CommandResult { stdout: "{changed}\nlimit INTEGER ::= 5\n" }
    expect run_command("diff --base limit -t types two") == CommandResult { stdout: "{bob}\n{amy}" }
  })
}

// Prints `values` with defaults omitted, and checks that they read back as the same.
fn omitted(command: Str, declared: Str, values: Str) -> Text {
  write_file("t", declared)
  printed = run_command("{command} --defaults omit -t t -", input: values).stdout
  again = run_command("normalize -t t -", input: printed)
  expect again.exit_code == 0 and again == run_command("normalize -t t -", input: values)
  printed.words().list().join(" ")
}

test "a value is spelled out in full just if its text would otherwise depend on itself"
    with scenarios {
  with_tool(() => {
    tree = `T ::= SET { n INTEGER DEFAULT 0, kids SET OF T DEFAULT { twig } } twig T ::= leaf`
    values = `base T ::= {} leaf T ::= { kids {} } other T ::= { kids { leaf } , n 1 }`
    expect omitted("normalize", tree, values)
      == `base T ::= {} leaf T ::= { kids {} } other T ::= { n 1 }`
    expect omitted("diff --base leaf", tree, values)
      == `base T ::= leaf WITH { kids { { kids {} } } } leaf T ::= { kids {} } `
        + `other T ::= leaf WITH { n 1, kids { { kids {} } } }`
    expect omitted("diff --base base", tree, values)
      == `base T ::= { n 0, kids { { n 0, kids {} } } } leaf T ::= { n 0, kids {} } `
        + `other T ::= base WITH { n 1 }`

    cut = `Q ::= SET { t T OPTIONAL } T ::= SET { q Q DEFAULT x WITH { t ABSENT } }`
    expect omitted("normalize", cut, `x Q ::= { t { q {} } } y Q ::= x`)
      == `x Q ::= { t { q {} } } y Q ::= { t {} }`
  })
}

test "an ordinary value that a DEFAULT names has its defaults omitted" with scenarios {
  with_tool(() => {
    declared = `A ::= SET { n INTEGER DEFAULT 9, m INTEGER } P ::= SET { a A DEFAULT usual }`
    values = `usual A ::= { n 9, m 1 } other A ::= { n 9, m 2 } p P ::= { a usual }`
    expect omitted(each("normalize", "diff --base p"), declared, values)
      == `usual A ::= { m 1 } other A ::= { m 2 } p P ::= {}`
    expect omitted("diff --base other", declared, values)
      == `usual A ::= other WITH { m 1 } other A ::= { m 2 } p P ::= {}`

    // Nor does it matter that a loop leads to it.
    cut = declared
      + ` Q ::= SET { t T OPTIONAL, p P } T ::= SET { q Q DEFAULT x WITH { t ABSENT }, p P DEFAULT {} }`
    expect omitted("normalize", cut, `usual A ::= { m 1 } x Q ::= { t { q { p {} } }, p {} }`)
      .starts_with(`usual A ::= { m 1 } x Q ::= { t { q { p { a { n 9, m 1 } } }`)
  })
}

test "a value keeps its written order just if a DEFAULT counts its items" with scenarios {
  with_tool(() => {
    values = `x S ::= { 3, 1, 2 } y S ::= x v T ::= {} w T ::= { s { 3, 2 } }`
    counts = `S ::= SET OF INTEGER T ::= SET { s S DEFAULT cut } cut S ::= x WITH { [0] ABSENT }`
    expect omitted("normalize", counts, values)
      == `x S ::= { 3, 1, 2 } y S ::= { 1, 2, 3 } v T ::= {} w T ::= { s { 2, 3 } }`
    expect omitted("diff --base x", counts, values)
      == `x S ::= { 3, 1, 2 } y S ::= x WITH {} v T ::= {} w T ::= { s { 2, 3 } }`
    expect omitted("diff --base y", counts, values) == omitted("normalize", counts, values)
    expect omitted("diff --base v", counts, values).ends_with(`w T ::= v WITH { s { 2, 3 } }`)

    adds = counts.replace("[0] ABSENT", "[3] 0")
    expect omitted("normalize", adds, values).starts_with(`x S ::= { 1, 2, 3 }`)

    // Left out, x's set would come back in another order.
    inner =
      `U ::= SET { s SET OF INTEGER DEFAULT { 2, 1 } } T ::= SET { u U DEFAULT x WITH { s[0] 7 } }`
    expect omitted("normalize", inner, `x U ::= { s { 1, 2 } } y U ::= x v T ::= {}`)
      == `x U ::= { s { 1, 2 } } y U ::= {} v T ::= {}`

    // If z were sorted, normalizing again would leave x's set out.
    named = inner.replace(`{ 2, 1 }`, "z")
    expect omitted("normalize", named, `x U ::= { s { 1, 2 } } z SET OF INTEGER ::= { 2, 1 }`)
      == `x U ::= { s { 1, 2 } } z SET OF INTEGER ::= { 2, 1 }`
  })
}

// What diff prints for `values`, on one line. The base has a file of its own, which isn't printed.
fn diffed(options: Str, declared: Str, base: Str, values: Str) -> Text {
  write_file("t", declared)
  write_file("base", base)
  write_file("p", values)
  result = run_command("diff {options} -t t -t base p")
  expect result.exit_code == 0 and result.stderr == ""
  result.stdout.words().list().join(" ")
}

const networks = `
  Plmn ::= NumericString (SIZE (5..6))
  Apn ::= SEQUENCE { name IA5String, qci INTEGER (1..255) DEFAULT 9 }
  Area ::= SEQUENCE { id INTEGER, bands SET OF INTEGER }
  Profile ::= SEQUENCE {
    imsi      NumericString,
    barred    SET OF Plmn OPTIONAL,
    preferred SEQUENCE OF Plmn OPTIONAL,
    apns      SET OF Apn OPTIONAL,
    areas     SEQUENCE OF Area OPTIONAL
  }
  `

test "diff prints a set whole if it differs, and a SEQUENCE OF by position" with scenarios {
  with_tool(() => {
    base = `
      base Profile ::= { imsi "001", barred { "26202", "20801" }, preferred { "26202", "20801" } }
      `

    values = `
      v Profile ::= { imsi "002", barred { "26203", "20801" }, preferred { "26202", "20801" } }
      swapped Profile ::= { imsi "001", barred { "20801", "26202" }, preferred { "20801", "26202" } }
      twice Profile ::= base WITH { barred[2] "20801" }
      fewer Profile ::= base WITH { barred[0] ABSENT }
      empty Profile ::= base WITH { barred {} }
      `

    expect diffed("--base base", networks, base, values)
      == `v Profile ::= base WITH { imsi "002", barred { "20801", "26203" } } `
        + `swapped Profile ::= base WITH { preferred[0] "20801", preferred[1] "26202" } `
        + `twice Profile ::= base WITH { barred { "20801", "20801", "26202" } } `
        + `fewer Profile ::= base WITH { barred { "20801" } } `
        + `empty Profile ::= base WITH { barred {} }`
  })
}

test "that holds at any depth, and the set gets the style that's asked for" with scenarios {
  with_tool(() => {
    base = `
      base Profile ::= {
        imsi "001",
        apns { { name "web" }, { name "ims", qci 5 } },
        areas { { id 1, bands { 20, 3 } }, { id 2, bands { 7 } } }
      }
      `

    values = `
      a Profile ::= base WITH { apns[1].qci 6, areas[0].bands { 3, 20 }, areas[1].bands[0] 8 }
      b Profile ::= base WITH { apns { { name "ims", qci 5 }, { name "web", qci 9 } }, areas[0].id 3 }
      `

    expect diffed("--base base --defaults omit", networks, base, values)
      == `a Profile ::= base WITH { apns { { name "ims", qci 6 }, { name "web" } }, `
        + `areas[1].bands { 8 } } b Profile ::= base WITH { areas[0].id 3 }`
  })
}

test "a value that's itself a set is printed in full if it differs" with scenarios {
  with_tool(() => {
    values = `same Bands ::= { 3, 5, 2 }  more Bands ::= { 5, 3, 2, 1 }`
    expect diffed("--base base", "Bands ::= SET OF INTEGER", `base Bands ::= { 5, 2, 3 }`, values)
      == `same Bands ::= base WITH {} more Bands ::= { 1, 2, 3, 5 }`
  })
}

test "a base that keeps its written order for a DEFAULT still gets changes" with scenarios {
  with_tool(() => {
    declared = `
      Profile ::= SEQUENCE { barred SET OF INTEGER }
      Account ::= SEQUENCE { profile Profile DEFAULT guest }
      `

    base = `alice Profile ::= { barred { 3, 1, 2 } }`
    values = `
      guest Profile ::= alice WITH { barred[0] ABSENT }
      bob Profile ::= { barred { 1, 2, 4 } }
      `

    changed = `bob Profile ::= alice WITH { barred { 1, 2, 4 } }`
    expect diffed("--base alice --value bob", declared, base, values) == changed
    expect diffed("--base alice", declared, base, values)
      == `guest Profile ::= alice WITH { barred { 1, 2 } } ` + changed
  })
}

test "a set equals the base's even if their types sort its items differently" with scenarios {
  with_tool(() => {
    base = `base SET OF SET OF INTEGER ::= { { 8 }, { 9 } }`
    values = `v SET OF SET OF Band ::= ` + each(`{ { 8 }, { 9 } }`, `{ { 9 }, { 8 } }`)
    expect diffed("--base base", `Band ::= INTEGER { low(8), high(40) }`, base, values)
      == `v SET OF SET OF Band ::= base WITH {}`
  })
}

test "a value that the base takes from a DEFAULT is printed in full" with scenarios {
  with_tool(() => {
    declared = `T ::= SEQUENCE { kids SEQUENCE OF T DEFAULT { leaf } }`
    base = "base T ::= " + each(`{}`, `{ kids { { kids {} } } }`)
    options = "--base base --defaults {each("spell", "omit")}"
    expect diffed(options, declared, base, `leaf T ::= { kids {} }`) == `leaf T ::= { kids {} }`
  })
}

test "so is one that the base is written as changes to" with scenarios {
  with_tool(() => {
    base = `base Profile ::= template WITH { imsi "002" }`
    values = `template Profile ::= { imsi "001" }  v Profile ::= template`
    expect diffed("--base base --defaults {each("spell", "omit")}", networks, base, values)
      == `template Profile ::= { imsi "001" } v Profile ::= base WITH { imsi "001" }`
  })
}

test "a printed value keeps its written order if the base counts its items" with scenarios {
  with_tool(() => {
    base = `base Profile ::= { imsi "001", barred usual WITH { [0] ABSENT } }`
    values = `
      usual SET OF Plmn ::= { "26202", "20801" }
      v Profile ::= { imsi "002", barred { "20801" } }
      `

    expect diffed("--base base", networks, base, values)
      == `usual SET OF Plmn ::= { "26202", "20801" } v Profile ::= base WITH { imsi "002" }`
  })
}

test "a base keeps its written order if a value that's counted may take it as a default"
    with scenarios {
  with_tool(() => {
    write_file("base", `base SET OF INTEGER ::= { 2, 1 }`)
    write_file("plain", plain_sets)
    write_file(
      "t",
      `
        U ::= SET { s SET OF INTEGER DEFAULT base }
        T ::= SET { u U DEFAULT x WITH { s[0] ABSENT } }
        `,
    )

    expect_diff_to_read_back(`x U ::= { s { 2, 1 } }  v T ::= {}`, :omit)
  })
}

// The profiles in `input`, with every set sorted. The file named plain has their types without any
// DEFAULT, so nothing keeps its written order.
fn profiles_in(input: Str, base: Str) -> Text {
  spelled = run_command("normalize -t t -t {base} -", input: input)
  expect spelled.stderr == ""
  sorted = run_command("normalize -t plain -", input: spelled.stdout)
  expect sorted.stderr == ""
  sorted.stdout
}

// What diff prints for `values` has to give the same profiles with each form of the base.
fn expect_diff_to_read_back(values: Str, style: DefaultStyle) {
  write_file("p", values)
  changes = run_command("diff --base base --defaults {style} -t t -t base p").stdout
  for form in DefaultStyle.all {
    write_file("{form}", run_command("normalize --defaults {form} -t t -t p base").stdout)
  }

  profiles = profiles_in(values, "base")
  for base in ["base", "spell", "omit"] { expect profiles_in(changes, base) == profiles }
}

// Each definition but the base goes with the types, or among the values that are printed.
fn expect_any_split_to_read_back(
  edit rng: random.Rng,
  declared: Str,
  definitions: [Text],
  style: DefaultStyle,
) {
  var shared = copy declared, values = ""
  for definition in definitions {
    if definition.starts_with("base ") {
      write_file("base", definition)
    } else if rng.below(4) == 0 {
      shared.add("\n{definition}")
    } else {
      values.add("\n{definition}")
    }
  }

  // A DEFAULT may be made from itself, and then it's refused.
  write_file("t", shared)
  if not run_command("check t base -", input: values).stderr.contains("in terms of itself") {
    expect_diff_to_read_back(values, style)
  }
}

// A tree that's written out or is made from one of `names`.
fn any_tree(edit rng: random.Rng, names: [Text]) -> Text {
  name = rng.choice(names) else return `{ n 1, kids {} }`
  forms: List<Text> = [
    `{ kids {} }`,
    `{ n 1 }`,
    `{ kids { { n 1, kids {} } } }`,
    `{ kids { @ } }`,
    "@",
    `@ WITH { n 2 }`,
    `@ WITH { kids {} }`,
    `@ WITH { kids ABSENT }`,
  ]

  forms[rng.below(forms.size)].replace("@", name)
}

test "what diff prints reads back, whatever the base and the DEFAULTs are made from" (
  seed: u32,
  style: DefaultStyle,
) with scenarios {
  var rng = random.new(seed), names: List<Text> = ["base", "a", "b", "c"]
  rng.shuffle(edit names)

  // Each value only names those before it.
  var definitions = List<Text>()
  for at, name in names {
    definitions.push("{name} T ::= {any_tree(edit rng, names[..at])}")
  }

  list = if rng.below(2) == 0 { "SEQUENCE" } else { "SET" }
  kid = any_tree(edit rng, names[..rng.below(3)])
  declared = "T ::= SET \{ n INTEGER DEFAULT 0, kids {list} OF T DEFAULT \{ {kid} } }"
  with_tool(() => {
    write_file("plain", "T ::= SET \{ n INTEGER, kids {list} OF T }")
    expect_any_split_to_read_back(edit rng, declared, definitions, style)
  })
}

const plain_sets = `S ::= SET OF INTEGER  U ::= SET { s S }  T ::= SET { u U }`

// The same two items in either order, or a set that's made from one of `names`.
fn any_set(edit rng: random.Rng, names: [Text]) -> Text {
  name = rng.choice(names) else `{ 2, 1 }`
  forms: List<Text> = [`{ 1, 2 }`, `{ 2, 1 }`, name, name, "{name} WITH \{ [0] 2 }"]
  forms[rng.below(if names.is_empty() { 4 } else { 5 })]
}

fn any_holder(edit rng: random.Rng, sets: [Text], names: [Text]) -> Text {
  name = rng.choice(names) else return "\{ s {any_set(edit rng, sets)} }"
  forms: List<Text> = [`{}`, name, "{name} WITH \{ s[0] 1 }", "{name} WITH \{ s[1] 1 }"]
  forms[rng.below(forms.size)]
}

test "what diff prints reads back, whichever sets are changed by position" (
  seed: u32,
  style: DefaultStyle,
) with scenarios {
  var rng = random.new(seed), names: List<Text> = ["x", "y", "u", "w", "a", "b"]
  names[rng.below(names.size)] = "base"
  sets = names[..2]
  holders = names[2..4]

  var definitions = List<Text>()
  for at, name in sets {
    definitions.push("{name} S ::= {any_set(edit rng, sets[..at])}")
  }

  for at, name in holders {
    definitions.push("{name} U ::= {any_holder(edit rng, sets, holders[..at])}")
  }

  definitions.push("{names[4]} T ::= \{}")
  definitions.push("{names[5]} T ::= \{ u {any_holder(edit rng, sets, holders)} }")
  declared = """
    S ::= SET OF INTEGER
    U ::= SET \{ s S DEFAULT {any_set(edit rng, sets)} }
    T ::= SET \{ u U DEFAULT {any_holder(edit rng, sets, holders)} }
    """

  with_tool(() => {
    write_file("plain", plain_sets)
    expect_any_split_to_read_back(edit rng, declared, definitions, style)
  })
}

// What a command prints for these files, which have to be free of errors.
fn output_of(command: Str, types_file: Str, values_file: Str) -> Text {
  write_file("t.asn", types_file)
  write_file("p.asn", values_file)
  result = run_command("{command} -t t.asn p.asn")
  expect result.exit_code == 0 and result.stderr == ""
  result.stdout
}

test "the same braces are printed as bits, a list or a record, as their type says" with scenarios {
  with_tool(() => {
    declared = `
      Flags ::= BIT STRING { voice(0), sms(1) } (SIZE (8))
      Kinds ::= SEQUENCE OF ENUMERATED { voice, sms }
      Call ::= SEQUENCE { voice ENUMERATED { sms, off } }
      `

    values = `
      a Flags ::= { sms, voice }
      b Kinds ::= { sms, voice }
      c Call ::= { voice sms }
      d Flags ::= '101'B
      e BIT STRING ::= '0100'B
      f OCTET STRING ::= '00 0a'H
      `

    expect output_of("normalize", declared, values).split_text("\n\n").list() == [
      `a Flags ::= { voice, sms }`,
      "b Kinds ::= \{\n  sms,\n  voice\n}",
      "c Call ::= \{\n  voice sms\n}",
      "d Flags ::= '10100000'B",
      "e BIT STRING ::= '0100'B",
      "f OCTET STRING ::= '000A'H\n",
    ]
  })
}

test "normalize keeps the written order of a set that a DEFAULT may change" with scenarios {
  with_tool(() => {
    declared = `
      U ::= SET { s SET OF INTEGER DEFAULT usual }
      T ::= SET { u U DEFAULT x WITH { s[0] ABSENT } }
      x U ::= { s { 3, 1, 2 } }
      `

    expect output_of("normalize", declared, `usual SET OF INTEGER ::= { 3, 1, 2 }  v T ::= {}`)
      == "usual SET OF INTEGER ::= \{\n  3,\n  1,\n  2\n}\n\n"
        + "v T ::= \{\n  u \{\n    s \{\n      1,\n      2\n    }\n  }\n}\n"
  })
}

test "diff keeps the written order of a set that its base changes, and sorts a copy"
    with scenarios {
  with_tool(() => {
    declared = `
      Nets ::= SET OF NumericString
      Profile ::= SEQUENCE { imsi NumericString, barred Nets }
      base Profile ::= { imsi "001", barred usual WITH { [0] ABSENT } }
      `

    values = `
      usual Nets ::= { "31041", "26202", "20801" }
      other Nets ::= usual
      v Profile ::= { imsi "002", barred { "20801", "26202" } }
      `

    expect output_of("diff --base base", declared, values).split_text("\n\n").list() == [
      "usual Nets ::= \{\n  \"31041\",\n  \"26202\",\n  \"20801\"\n}",
      "other Nets ::= \{\n  \"20801\",\n  \"26202\",\n  \"31041\"\n}",
      "v Profile ::= base WITH \{\n  imsi \"002\"\n}\n",
    ]
  })
}

test "diff spells out the values that would depend on themselves, and only those" with scenarios {
  with_tool(() => {
    declared = `T ::= SEQUENCE { n INTEGER DEFAULT 0, kids SEQUENCE OF T DEFAULT { leaf } }`
    values = `base T ::= {}  leaf T ::= { kids {} }  other T ::= { n 1 }`
    expect output_of("diff --base base --defaults omit", declared, values)
      == "base T ::= \{\n  n 0,\n  kids \{\n    \{\n      n 0,\n      kids \{}\n    }\n  }\n}\n\n"
        + "leaf T ::= \{\n  n 0,\n  kids \{}\n}\n\n"
        + "other T ::= base WITH \{\n  n 1\n}\n"
  })
}

test "diff compares deep sets in any order, with the base and with a DEFAULT" with scenarios {
  with_tool(() => {
    declared = `
      Deep ::= SET OF SET OF SET OF SET OF INTEGER
      Area ::= SEQUENCE { id INTEGER, cells Deep DEFAULT { { { { 1, 2 }, { 3 } } } } }
      Profile ::= SEQUENCE { cells Deep, area Area OPTIONAL }
      base Profile ::= { cells { { { { 1, 2 }, { 3 } }, {} }, {} } }
      `

    values = `
      v Profile ::= {
        cells { {}, { {}, { { 3 }, { 2, 1 } } } }, area { id 7, cells { { { { 3 }, { 2, 1 } } } } }
      }
      `

    expect output_of("diff --base base --defaults omit", declared, values)
      == "v Profile ::= base WITH \{\n  area \{\n    id 7\n  }\n}\n"
  })
}

test "a shared list is refused just where it doesn't fit" with scenarios {
  with_tool(() => {
    write_file(
      "t.asn",
      `
        Plmn ::= NumericString (SIZE (5..6))
        Profile ::= SEQUENCE {
          barred SEQUENCE OF Plmn OPTIONAL, home SEQUENCE SIZE (1..2) OF Plmn OPTIONAL
        }
        usual SEQUENCE OF IA5String ::= { "00101", "00102", "26201" }
        `,
    )

    input = `
      a Profile ::= { barred usual }
      b Profile ::= { barred usual }
      c Profile ::= { home usual }
      `

    expect run_command("normalize -t t.asn -", input: input) == CommandResult {
      exit_code: 1,
      stderr: "<stdin>:3:22: c.home: SEQUENCE OF allows SIZE (1..2), found 3 items\n",
    }
  })
}

test "a type that lacks its closing brace gets the error, and not the next profile" with scenarios {
  with_tool(() => {
    input = `
      Imsi ::= NumericString
      Profile ::= SEQUENCE {
        imsi Imsi

      alice Profile ::= { imsi "001" }
      `

    expect run_command("check -", input: input) == CommandResult {
      exit_code: 1,
      stderr: "<stdin>:2:1: the definition that starts at 'Profile' is never finished\n",
    }
  })
}

test "after an error in any file, nothing is printed" with scenarios {
  with_tool(() => {
    command = each("check", "normalize", "diff --base bob", "diff --base nobody")
    expect run_command("{command} -t types two -", input: "\neve Profile ::= \{}")
      == CommandResult { exit_code: 1, stderr: "<stdin>:2:17: eve: the field 'imsi' is missing\n" }
  })
}

test "a command line that can't be used ends with 2" with scenarios {
  with_tool(() => {
    expect run_command("check x")
      == CommandResult { exit_code: 2, stderr: "subcheck: \"x\": no such file or folder\n" }
    expect run_command("normalize types --value eve")
      == CommandResult { exit_code: 2, stderr: "subcheck: no value is named 'eve'\n" }
    expect run_command("diff --base eve types")
      == CommandResult { exit_code: 2, stderr: "subcheck: no value is named 'eve'\n" }
    expect run_command("diff types").exit_code == 2
    expect run_command("check - -")
      == CommandResult { exit_code: 2, stderr: "subcheck: standard input can be read only once\n" }
    expect run_command("check").exit_code == 2
    expect run_command("--help").stdout.contains("usage")
  })
}

test "a reader that goes away ends the tool with 141" with scenarios {
  with_tool(() => {
    process = start_command("normalize -t types two")
    process.close_output()
    expect process.wait_for_exit(1m) == 141
  })
}

const example_types: [u8] = embed "../examples/types.asn"
const example_profiles: [u8] = embed "../examples/profiles.asn"

// A thorough run damages this input, which has every kind of notation in it.
test "the examples are normalized" with scenarios {
  with_tool(() => {
    result =
      run_command("normalize --defaults omit -", input: concat([example_types, example_profiles]))
    expect result.exit_code == 0 and result.stderr == ""
    expect result.stdout.contains("  services \{ voice, sms, data, roaming },\n")
  })
}
