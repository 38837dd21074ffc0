// Parses the definitions in the input files.
import ./notation
import ./source { Place, Problem, Rejected, Source, problem }
import ./stream { Stream }
import ./syntax { Definition, Named, Program }
import ./type_parser

// Reports the first mistake in each definition.
pub fn parse(sources: [Source]) -> Program {
  var program = Program {}, problems = List<Problem>()
  for file, source in sources {
    text = source.text(file) catch found {
      problems.push(found)
      continue
    }

    parse_file(Stream(text, file), edit program, edit problems)
  }

  if not problems.is_empty() { fail Rejected { problems } }
  program
}

fn parse_file(take input: Stream, edit program: Program, edit problems: List<Problem>) {
  while not input.is_at_end() {
    start = input.position
    parse_definition(edit input, edit program, edit problems) catch failure {
      problems.push(match failure {
        Problem(found) => found
        TooDeep(_) => problem(input.place(), notation.too_deep())
      })

      input.skip_to_definition_after(start)
    }
  }
}

fn parse_definition(edit input: Stream, edit program: Program, edit problems: List<Problem>) {
  place = input.place()
  if input.peek().kind is :upper_name {
    name = input.need_kind(:upper_name, "a definition")
    if type_parser.is_reserved(name) {
      fail problem(place, "expected a definition, found '{name}'")
    }

    input.need("::=")
    id = type_parser.parse(edit input, edit program)
    declare(edit program.type_names, name, Named { place, id }, edit problems)
  } else {
    name = input.need_kind(:lower_name, "a definition")
    id = parse_value_definition(name, edit input, edit program)
    declare(edit program.value_names, name, Named { place, id }, edit problems)
  }
}

fn parse_value_definition(name: Text, edit input: Stream, edit program: Program) -> Size {
  type_start = input.position
  type_id = type_parser.parse(edit input, edit program)
  type_text = input.text_since(type_start)
  input.need("::=")
  written = notation.parse(edit input)
  if written.form is :name(_) and input.is_at("\{") { fail input.unexpected("':'") }

  program.values.push(Definition { name, role: :named(type_text), type_id, notation: written })
  program.values.size - 1
}

fn declare(edit names: Map<Text, Named>, name: Text, named: Named, edit problems: List<Problem>) {
  if names.get(name) is some(first) {
    problems.push(problem(first.place, "'{name}' is first defined here"))
    problems.push(problem(named.place, "'{name}' is defined again"))
  } else {
    names[name] = named
  }
}
