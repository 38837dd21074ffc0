// The command line. profiles.stet checks the files that it reads, and printout.stet gives the text.
import cli
import io
import system
import ./printout { DefaultStyle }
import ./profiles { Checked }
import ./source { Rejected, Source }
import ./syntax { ValueId }

// Checks and normalizes subscriber profiles that are written in ASN.1 value notation.
type Command =
  | check(files: Files, Check)           // report the errors in these files
  | normalize(files: Files, Normalize)   // check them, and print their values in normal form
  | diff(files: Files, Normalize, Diff)  // check them, and print their values as changes to a base

type Files = List<cli.FileOrDash> where it.size > 0

data Check {
  types: List<cli.File>,  // a file of types and shared values
}

data Normalize {
  types: List<cli.File>,            // a file of types and shared values, which aren't printed
  defaults: DefaultStyle = :spell,  // spell out or omit the fields that have their default
  value: List<Text>,                // print only this value
}

data Diff {
  base: Text,  // the value that the others are compared with
}

Command is cli.Cli
Diff is cli.Cli { base as "--base NAME" }
Check is cli.Cli { types as "-t --types FILE" }

Normalize is cli.Cli {
  types as "-t --types FILE", defaults as "--defaults", value as "--value NAME"
}

type Failure =
  | rejected(List<Text>)  // a line for each error in the input
  | unusable(Text)
  | output_lost(Text)

// No profile is printed until all the input has passed its check.
claim before io.with_stdout(_) { profiles.check returned _ }
claim never uses Stdout except [io.with_stdout, cli.read, cli.report]

fn read_sources(types: [cli.File], files: [cli.FileOrDash]) -> List<Source> {
  if files.count(file => file.file() is none) > 1 {
    fail Failure.unusable("standard input can be read only once")
  }

  (types.map(file => read_source(file)) + files.map(file => read_source(file.file()))) catch e {
    fail Failure.unusable("{e}")
  }
}

fn read_source(file: cli.File?) -> Source {
  reader = io.reader_or_stdin(file?.path())
  Source { name: file?.text() else "<stdin>", bytes: reader.read_all() }
}

fn check(types: [cli.File], files: [cli.FileOrDash]) -> Checked {
  sources = read_sources(types, files)
  profiles.check(sources) catch Rejected(rejected) {
    fail Failure.rejected(source.describe(sources, rejected.problems))
  }
}

fn selected_values(checked: Checked, options: Normalize) -> List<ValueId> {
  if options.value.is_empty() { return checked.values_from(options.types.size) }

  options.value.map(name => value_named(checked, name))
}

fn value_named(checked: Checked, name: Text) -> ValueId {
  checked.value_named(name) else fail Failure.unusable("no value is named '{name}'")
}

// With a base, values are printed as changes to it where they can be.
fn normalize(files: [cli.FileOrDash], options: Normalize, base_name: Text?) {
  checked = check(options.types, files)
  base = base_name.map(name => value_named(checked, name))
  print(checked, selected_values(checked, options), base, options.defaults)
}

fn print(checked: Checked, ids: [ValueId], base: ValueId?, style: DefaultStyle) {
  claim before printout.each_text(_, printed, from, used, _) {
    printed == ids and from == base and used == style
  }

  io.with_stdout(add => printout.each_text(checked, ids, base, style, (index, text) => {
    if index > 0 { add("\n") }
    add(text)
  })) catch e {
    fail Failure.output_lost("the output is incomplete: {e.text()}")
  }
}

// Inlined, this lets `check` exit without freeing what it read, which is a tenth of its work.
inline fn run(command: Command) {
  match command {
    :check(files, options) => _ = check(options.types, files)
    :normalize(files, options) => normalize(files, options, none)
    :diff(files, options, diff) => normalize(files, options, diff.base)
  }
}

// Returns the exit code.
fn report(failure: Failure) -> u8 {
  match failure {
    :rejected(lines) => {
      for line in lines { io.print_error("{system.unquoted_line(line)}") }
      1
    }
    :unusable(message) => io.report(2, "subcheck: {system.unquoted_line(message)}")
    :output_lost(message) => io.report(3, "subcheck: {system.unquoted_line(message)}")
  }
}

fn main() -> u8 {
  command = cli.read<Command>("subcheck") catch e { return cli.report(e) }
  run(command) catch failure { return report(failure) }
  0
}
