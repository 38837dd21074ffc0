import tasks
import ./profiles { Checked, DefaultStyle }
import ./source { Rejected, Source }
import ./syntax { ValueId }

pub fn file_of(text: Str) -> Source { Source { name: "f", bytes: copy text.bytes } }

// Each problem in one file, as `line:column: message`.
pub fn problems_in(text: Str) -> List<Text> {
  _ = profiles.check([file_of(text)]) catch Rejected(rejected) {
    return source.describe([file_of(text)], rejected.problems)
      .map(line => copy line.trim_prefix("f:"))
  }

  []
}

// Each problem with one value, which is named v, as `column: message`. The value's first character
// is in column 1. `declared` may go on with other definitions.
pub fn problems_with(declared: Str, written: Str) -> List<Text> {
  problems_in("v T ::=\n{written}\nT ::= {declared}").map(line => copy line.trim_prefix("2:"))
}

// The normal form of one value, on one line. It also has to read back as the same value, which
// prints the same as the original does in either style.
pub fn normal_form(declared: Str, written: Str, style: DefaultStyle = :spell) -> Text {
  original = "v T ::= {written}\nT ::= {declared}"
  printed = first_value(original, style)
  for again in DefaultStyle.all {
    expect first_value("{printed}T ::= {declared}", again) == first_value(original, again)
  }

  on_one_line(printed)
}

// What follows a printed definition's `::=`.
fn on_one_line(printed: Str) -> Text {
  (printed.cut_text("::= ").1 else "").lines().map(line => line.trim()).join(" ")
}

// What diff prints for each of `values`, one of which is named base, on one line. It also has to
// read back under `types` as the same values.
pub fn diff_of(types: Str, values: Str, style: DefaultStyle = :spell) -> List<Text> {
  checked = profiles.check([file_of(types), file_of(values)])
  base = checked.value_named("base") else panic("no value is named base")
  ids = checked.values_from(1)
  printout = checked.printout(ids, base)
  var writer = printout.writer()
  printed = ids.map(id => writer.text(id, style))

  expect problems_in("{types}\n{printed.join("")}") == []
  again = profiles.check([file_of(types), file_of(printed.join(""))])
  expect normal_forms(again, again.values_from(1), :spell) == normal_forms(checked, ids, :spell)

  printed.map(text => on_one_line(text))
}

// What diff prints for a base that isn't printed has to give the same profiles, whether it's read
// with the base as it was written or in either normal form.
pub fn expect_any_base_to_do(types: Str, base: Str, values: Str, style: DefaultStyle) {
  checked = profiles.check([file_of(types), file_of(base), file_of(values)])
  from = checked.value_named("base") else panic("no value is named base")
  ids = checked.values_from(2)
  printout = checked.printout(ids, from)
  var writer = printout.writer()
  printed = ids.map(id => writer.text(id, style)).join("")

  for form in [copy base] + DefaultStyle.all.map(each => normal_forms(checked, [from], each)[0]) {
    expect problems_in("{types}\n{form}\n{printed}") == []
    again = profiles.check([file_of(types), file_of(form), file_of(printed)])
    expect normal_forms(again, again.values_from(2), :spell) == normal_forms(checked, ids, :spell)
  }
}

pub fn first_value(text: Str, style: DefaultStyle) -> Text {
  expect problems_in(text) == []
  checked = profiles.check([file_of(text)])
  normal_forms(checked, checked.values_from(0)[..1], style)[0]
}

// What's printed for each of `values`, on one line. If `shared` has a value named base, it's
// diff's.
pub fn printed_for(shared: Str, values: Str, style: DefaultStyle) -> List<Text> {
  checked = profiles.check([file_of(shared), file_of(values)])
  ids = checked.values_from(1)
  printout = checked.printout(ids, checked.value_named("base"))
  var writer = printout.writer()
  ids.map(id => on_one_line(writer.text(id, style)))
}

fn normal_forms(checked: Checked, ids: [ValueId], style: DefaultStyle) -> List<Text> {
  printout = checked.printout(ids, none)
  var writer = printout.writer()
  ids.map(id => writer.text(id, style))
}

// A list of 10,000 items, with a different number of six digits in place of each one's #.
pub fn large_list(item: Str) -> Text {
  "\{ {List.filled_by(10_000, n => item.replace("#", "{100_000 + n * 7919 % 900_000}")).join(", ")} }"
}

// 10,000 lines, each with its number in place of the #.
pub fn many(line: Str) -> Text {
  List.filled_by(10_000, n => line.replace("#", "{n}")).join("\n")
}

// Fails the test if the work takes as long as going through a large list for each of many lines.
pub fn quickly<E: Copy>(work: fn() fails E) {
  tasks.isolated(limits: tasks.Limits { cpu: :total(2s) }, work)
}
