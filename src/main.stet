// The command line: reads the files, and prints what src/profiles.stet makes of them.
import cli
import io
import system
import ./profiles
import ./source { Rejected, Source }

// Checks and normalizes subscriber profiles that are written in ASN.1 value notation.
type Command =
  | check(files: Files)  // report the errors in these files

type Files = List<cli.FileOrDash> where it.size > 0

Command is cli.Cli

const exit_rejected: u8 = 1
const exit_unusable: u8 = 2

fn read_sources(files: [cli.FileOrDash]) -> List<Source> {
  files.map(file => {
    reader = io.reader_or_stdin(file.path())
    Source {
      name: if file.file() is none { "<stdin>" } else { file.text() },
      bytes: reader.read_all(),
    }
  })
}

fn report_problems(sources: [Source], rejected: Rejected) -> u8 {
  for line in source.describe(sources, rejected.problems) {
    io.print_error("{system.unquoted_line(line)}")
  }

  exit_rejected
}

fn main() -> u8 {
  command = cli.read<Command>("subcheck") catch e { return cli.report(e) }
  :check(files) = command
  sources = read_sources(files) catch e { return io.report(exit_unusable, "subcheck: {e}") }
  _ = profiles.check(sources) catch rejected { return report_problems(sources, rejected) }
  0
}
