// Parses the definitions in the input files.
import ./notation
import ./source { Place, Problem, Rejected, Source, problem }
import ./stream { Stream }
import ./syntax { Definition, Named, Program }
import ./type_parser

// Reports the first mistake in each definition.
pub fn parse(sources: [Source]) -> Program {
  claim if succeeds { result.is_linked() }

  var program = Program {}, problems = List<Problem>()
  for file, source in sources {
    text = source.text(file) catch found {
      problems.push(found)
      continue
    }

    parse_file(Stream(text, file), edit program, edit problems)
  }

  if not problems.is_empty() { fail Rejected { problems } }
  program
}

// Where the parser is among a file's modules. Skipping past a mistake may skip a header or an END.
type Position = outside | inside(header: Place) | unknown

fn parse_file(take input: Stream, edit program: Program, edit problems: List<Problem>) {
  claim program.extends(old program)

  var position = Position.outside, previous = input.position
  while not input.is_at_end() {
    start = input.position
    parse_statement(edit input, edit program, edit problems, edit position) catch failure {
      found = match failure {
        Problem(found) => found
        TooDeep(_) => problem(input.place(), notation.too_deep())
      }

      problems.push(recover(edit input, previous, start, found))
      position = :unknown
      previous = input.position
      continue
    }

    previous = start
  }

  report_open_module(position, edit problems)
}

// Moves on from a mistake in the statement at `start`, and returns what to report. Nothing marks
// the end of a definition, so that statement, or the one at `previous`, may have run into the next.
fn recover(edit input: Stream, previous: Size, start: Size, take found: Problem) -> Problem {
  stuck = input.position
  for next in previous + 1..=stuck {
    input.go_to(next)
    is_run_into = next != start and input.place().offset <= found.place.offset
    if is_run_into and input.is_at_definition() and reads_past(edit input, stuck) {
      input.go_to(if start < next { start } else { previous })
      first = input.peek()
      unfinished =
        problem(first.place, "the definition that starts at '{first.text}' is never finished")
      input.go_to(next)
      return unfinished
    }
  }

  input.go_to(stuck)
  input.skip_to_definition_after(start)
  found
}

// Whether the statement here goes past `stuck` before it ends or has a mistake. It isn't kept.
fn reads_past(edit input: Stream, stuck: Size) -> Bool {
  here = input.position
  var program = Program {}, problems = List<Problem>(), position = Position.unknown
  parse_statement(edit input, edit program, edit problems, edit position) catch _ {}
  is_past = input.position > stuck
  input.go_to(here)
  is_past
}

fn report_open_module(position: Position, edit problems: List<Problem>) {
  if position is :inside(header) { problems.push(problem(header, "this module has no END")) }
}

fn parse_statement(
  edit input: Stream,
  edit program: Program,
  edit problems: List<Problem>,
  edit position: Position,
) {
  claim program.extends(old program)

  place = input.place()
  if input.peek().kind is not :upper_name {
    name = input.need_kind(:lower_name, "a definition")
    id = parse_value_definition(name, edit input, edit program)
    return declare(edit program.value_names, name, Named { place, id }, edit problems)
  }

  name = input.need_kind(:upper_name, "a definition")
  if name == "END" and position is not :outside {
    position = :outside
  } else if name is "IMPORTS" | "EXPORTS" {
    skip_name_list(edit input)
  } else if type_parser.is_reserved(name) {
    fail problem(place, "expected a definition, found '{name}'")
  } else if input.is_at("DEFINITIONS") or input.is_at("\{") {
    skip_module_header(edit input)
    report_open_module(position, edit problems)
    position = :inside(place)
  } else {
    input.need("::=")
    id = type_parser.parse(edit input, edit program)
    declare(edit program.type_names, name, Named { place, id }, edit problems)
  }
}

// Skips what follows a module's name, none of which changes what a value means.
fn skip_module_header(edit input: Stream) {
  if input.is_at("\{") { _ = notation.parse(edit input) }
  input.need("DEFINITIONS")
  while input.is_at_module_option() { input.advance() }
  input.need("::=")
  input.need("BEGIN")
}

// Every name is visible in every file, so imports and exports add nothing.
fn skip_name_list(edit input: Stream) {
  while not input.eat(";") {
    if input.peek().kind is :end | :invalid(_) or input.is_at("::=") {
      fail input.unexpected("';'")
    }

    input.advance()
  }
}

fn parse_value_definition(name: Text, edit input: Stream, edit program: Program) -> Size {
  type_start = input.position
  type_id = type_parser.parse(edit input, edit program)
  type_text = input.text_since(type_start)
  input.need("::=")
  written = notation.parse(edit input)
  if written.form is :name(_) and input.is_at("\{") { fail input.unexpected("':'") }

  program.values.push(Definition { name, role: :named(type_text), type_id, notation: written })
  program.values.size - 1
}

fn declare(edit names: Map<Text, Named>, name: Text, named: Named, edit problems: List<Problem>) {
  if names.get(name) is some(first) {
    problems.push(problem(first.place, "'{name}' is first defined here"))
    problems.push(problem(named.place, "'{name}' is defined again"))
  } else {
    names[name] = named
  }
}
