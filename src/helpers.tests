import random
import tasks
import ./printout { DefaultStyle }
import ./profiles { Checked }
import ./source { Rejected, Source }
import ./syntax { ValueId }

pub fn file_of(text: Str) -> Source { Source { name: "f", bytes: copy text.bytes } }

// Each problem in one file, as `line:column: message`.
pub fn problems_in(text: Str) -> List<Text> {
  _ = profiles.check([file_of(text)]) catch Rejected(rejected) {
    return source.describe([file_of(text)], rejected.problems)
      .map(line => copy line.trim_prefix("f:"))
  }

  []
}

// Each problem with one value, which is named v, as `column: message`. The value's first character
// is in column 1. `declared` may go on with other definitions.
pub fn problems_with(declared: Str, written: Str) -> List<Text> {
  problems_in("v T ::=\n{written}\nT ::= {declared}").map(line => copy line.trim_prefix("2:"))
}

// The normal form of one value, on one line. It also has to read back as the same value, which
// prints the same as the original does in either style.
pub fn normal_form(declared: Str, written: Str, style: DefaultStyle = :spell) -> Text {
  original = "v T ::= {written}\nT ::= {declared}"
  text = first_value(original, style)
  for again in DefaultStyle.all {
    expect first_value("{text}T ::= {declared}", again) == first_value(original, again)
  }

  without_name(text)
}

// The text of the first value in a file.
pub fn first_value(text: Str, style: DefaultStyle) -> Text {
  checked = checked_files([file_of(text)])
  texts_of(checked, checked.values_from(0)[..1], none, style)[0]
}

// The text of each of `values`, as normalize prints it, or as diff does if there's a base. `shared`
// is a file that isn't printed.
pub fn printed(shared: Str, values: Str, style: DefaultStyle, base: Text? = none) -> List<Text> {
  checked = checked_files([file_of(shared), file_of(values)])
  from = base.map(name => checked.value_named(name) else panic("the base isn't defined"))
  texts_of(checked, checked.values_from(1), from, style)
}

// What `printed` returns, which also has to read back as the same values.
pub fn round_trip(shared: Str, values: Str, style: DefaultStyle, base: Text? = none) -> List<Text> {
  texts = printed(shared, values, style, base)
  expect printed(shared, texts.join(""), :spell) == printed(shared, values, :spell)
  texts
}

// The round trip's whole text, on one line.
pub fn output(shared: Str, values: Str, style: DefaultStyle, base: Text? = none) -> Text {
  on_one_line(round_trip(shared, values, style, base))
}

// The round trip through diff of each value, without its name. The base is named base.
pub fn diff_of(shared: Str, values: Str, style: DefaultStyle = :spell) -> List<Text> {
  round_trip(shared, values, style, "base").map(text => without_name(text))
}

// What diff prints for a base that isn't printed has to give the same profiles, whether it's read
// with the base as it was written or in either normal form. If that may change which values keep
// their written order, pass the types without any DEFAULT as `plain`, under which all are sorted.
pub fn expect_diff_to_read_back(
  types: Str,
  base: Str,
  values: Str,
  style: DefaultStyle,
  plain: Str? = none,
) {
  changes = printed("{types}\n{base}", values, style, "base").join("")
  expected = spelled_out("{types}\n{base}", values, plain)
  normalized = DefaultStyle.all.map(each => printed("{types}\n{values}", base, each)[0])
  for form in [copy base] + normalized {
    expect spelled_out("{types}\n{form}", changes, plain) == expected
  }
}

fn spelled_out(shared: Str, values: Str, plain: Str?) -> List<Text> {
  texts = printed(shared, values, :spell)
  if plain is some(types) { printed(types, texts.join(""), :spell) } else { texts }
}

// Each definition but the base goes with the types, or among the values that diff prints.
pub fn expect_any_split_to_read_back(
  edit rng: random.Rng,
  types: Str,
  plain: Str,
  definitions: [Text],
  style: DefaultStyle,
) {
  var shared = copy types, base = "", values = ""
  for definition in definitions {
    if definition.starts_with("base ") {
      base = definition
    } else if rng.below(4) == 0 {
      shared.add("\n{definition}")
    } else {
      values.add("\n{definition}")
    }
  }

  // A DEFAULT may be made from itself, and then it's refused.
  if not problems_in("{shared}\n{base}{values}").any(line => line.contains("in terms of itself")) {
    expect_diff_to_read_back(shared, base, values, style, plain)
  }
}

fn on_one_line(texts: [Text]) -> Text {
  texts.flat_map(text => text.lines().map(line => copy line.trim())).join(" ")
}

// What follows a printed definition's `::=`, on one line.
pub fn without_name(text: Str) -> Text { on_one_line([text.cut_text("::= ").1 else ""]) }

fn checked_files(sources: [Source]) -> Checked {
  profiles.check(sources) catch Rejected(rejected) {
    panic("the input has errors: {source.describe(sources, rejected.problems)}")
  }
}

// Every helper prints through this, and so in just the way that the command does.
fn texts_of(checked: Checked, ids: [ValueId], base: ValueId?, style: DefaultStyle) -> List<Text> {
  var texts = List<Text>()
  printout.each_text(checked, ids, base, style, (_, text) => texts.push(text))
  texts
}

// A list of 10,000 items, with a different number of six digits in place of each one's #.
pub fn large_list(item: Str) -> Text {
  "\{ {List.filled_by(10_000, n => item.replace("#", "{100_000 + n * 7919 % 900_000}")).join(", ")} }"
}

// 10,000 lines, each with its number in place of the #.
pub fn many(line: Str) -> Text {
  List.filled_by(10_000, n => line.replace("#", "{n}")).join("\n")
}

// Fails the test if the work takes as long as going through a large list for each of many lines.
pub fn quickly<E: Copy>(work: fn() fails E) {
  tasks.isolated(limits: tasks.Limits { cpu: :total(2s) }, work)
}
