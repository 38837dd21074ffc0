// Parses the definitions in the input files.
import ./notation
import ./recovery { FailedStatement }
import ./source { Place, Problem, Rejected, Source, problem }
import ./stream { Stream }
import ./syntax { Definition, Named, Program }
import ./tokens { Token }
import ./type_parser

// Reports the first mistake in each definition.
pub fn parse(sources: [Source]) -> Program {
  claim if succeeds { result.is_linked() }

  var program = Program {}, problems = List<Problem>()
  for file, source in sources {
    text = source.text(file) catch found {
      problems.push(found)
      continue
    }

    parse_file(tokens.split(text, file), edit program, edit problems)
  }

  if not problems.is_empty() { fail Rejected { problems } }
  program
}

// Where the parser is among a file's modules. Skipping past a mistake may skip a header or an END.
type Position = outside | inside(header: Place) | unknown

fn parse_file(all: [Token], edit program: Program, edit problems: List<Problem>) {
  claim program.extends(old program)

  var input = Stream(all), position = Position.outside
  var previous = input
  while not input.is_at_end() {
    start = input
    parse_statement(edit input, edit program, edit problems, edit position) catch mistake {
      found = match mistake {
        Problem(found) => found
        TooDeep(_) => problem(input.place(), notation.too_deep())
      }

      recovered = recovery.recover(
        FailedStatement { problem: found, previous, start, stuck: input },
        reach_of_statement,
      )
      problems.push(recovered.problem)
      input = input.at(recovered.position)
      position = :unknown
      previous = input
      continue
    }

    previous = start
  }

  report_open_module(position, edit problems)
}

// The position at which the statement at `start` ends or gets stuck. Nothing in it is kept.
fn reach_of_statement(start: Stream) -> Size {
  var input = start, program = Program {}, problems = List<Problem>(), position = Position.unknown
  parse_statement(edit input, edit program, edit problems, edit position) catch _ {}
  input.position
}

fn report_open_module(position: Position, edit problems: List<Problem>) {
  if position is :inside(header) { problems.push(problem(header, "this module has no END")) }
}

fn parse_statement(
  edit input: Stream,
  edit program: Program,
  edit problems: List<Problem>,
  edit position: Position,
) {
  claim program.extends(old program)

  place = input.place()
  if input.peek().kind is not :upper_name {
    name = input.need_kind(:lower_name, "a definition")
    id = parse_value_definition(name, edit input, edit program)
    return declare(edit program.value_names, name, Named { place, id }, edit problems)
  }

  name = input.need_kind(:upper_name, "a definition")
  if name == "END" and position is not :outside {
    position = :outside
  } else if name is "IMPORTS" | "EXPORTS" {
    skip_name_list(edit input)
  } else if type_parser.is_reserved(name) {
    fail problem(place, "expected a definition, found '{name}'")
  } else if input.is_at("DEFINITIONS") or input.is_at("\{") {
    skip_module_header(edit input)
    report_open_module(position, edit problems)
    position = :inside(place)
  } else {
    input.need("::=")
    id = type_parser.parse(edit input, edit program)
    declare(edit program.type_names, name, Named { place, id }, edit problems)
  }
}

// Skips what follows a module's name, none of which changes what a value means.
fn skip_module_header(edit input: Stream) {
  if input.is_at("\{") { _ = notation.parse(edit input) }
  input.need("DEFINITIONS")
  while input.is_at_module_option() { input.advance() }
  input.need("::=")
  input.need("BEGIN")
}

// Every name is visible in every file, so imports and exports add nothing.
fn skip_name_list(edit input: Stream) {
  while not input.eat(";") {
    if input.peek().kind is :end | :invalid(_) or input.is_at("::=") {
      fail input.unexpected("';'")
    }

    input.advance()
  }
}

fn parse_value_definition(name: Text, edit input: Stream, edit program: Program) -> Size {
  type_start = input.position
  type_id = type_parser.parse(edit input, edit program)
  type_text = input.text_since(type_start)
  input.need("::=")
  written = notation.parse(edit input)
  if written.form is :name(_) and input.is_at("\{") { fail input.unexpected("':'") }

  program.values.push(Definition { name, role: :named(type_text), type_id, notation: written })
  program.values.size - 1
}

fn declare(edit names: Map<Text, Named>, name: Text, named: Named, edit problems: List<Problem>) {
  if names.get(name) is some(first) {
    problems.push(problem(first.place, "'{name}' is first defined here"))
    problems.push(problem(named.place, "'{name}' is defined again"))
  } else {
    names[name] = named
  }
}
