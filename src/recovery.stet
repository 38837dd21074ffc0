// Decides which definition a syntax error belongs to, and where parsing goes on after it. Nothing
// marks the end of a definition, so one that's unfinished runs into the next. Three functions share
// the work:
//
// - `refuse_unclosed_brace` acts during parsing. Almost any words may go inside a value's braces,
//   so it stops the parser there before it can run into the next definition.
// - `overrun_definition` acts after an error, and finds a definition that the parser did run into.
//   The unfinished one then gets the error, and parsing goes on from the one that was run into.
// - `next_definition` acts if there's none. The error stands, and parsing skips what's left.
import ./source { Place, Problem, problem }
import ./stream { Stream }

// A statement that couldn't be parsed.
pub data FailedStatement {
  problem: Problem,
  previous: Stream,  // at the statement before it, or at this one if that wasn't parsed either
  start: Stream,
  stuck: Stream,  // where the parser stopped
}

// What to report, and the position to go on from.
pub data Recovery { problem: Problem, position: Size }

// Fails if the definition has ended inside the braces that start at `opening`.
pub fn refuse_unclosed_brace(input: Stream, opening: Place) {
  if input.is_at_end() or input.is_at_definition() {
    fail problem(opening, "this '\{' is never closed")
  }
}

// `reach` tries to parse a statement, and returns the position at which it ends or gets stuck.
pub fn recover(failed: FailedStatement, reach: fn(Stream) -> Size) -> Recovery {
  overrun = overrun_definition(failed, reach)
    else return Recovery { problem: failed.problem, position: next_definition(failed) }

  // The statement before may only have parsed by taking the first words of the next definition.
  unfinished = if overrun < failed.start.position { failed.previous } else { failed.start }
  message = "the definition that starts at '{unfinished.peek().text}' is never finished"
  Recovery { problem: problem(unfinished.place(), message), position: overrun }
}

// The first definition that the parser ran into before the mistake, and that reads further by
// itself.
fn overrun_definition(failed: FailedStatement, reach: fn(Stream) -> Size) -> Size? {
  for position in failed.previous.position + 1..=failed.stuck.position {
    here = failed.start.at(position)
    was_run_into =
      position != failed.start.position and here.place().offset <= failed.problem.place.offset
    if was_run_into and here.is_at_definition() and reach(here) > failed.stuck.position {
      return position
    }
  }

  none
}

// The first definition after the one that failed, or the end of the file. The parser may have gone
// past its start, so this looks from the failed one's `::=`, or from its first word if it had none.
fn next_definition(failed: FailedStatement) -> Size {
  var input = failed.start
  while input.position < failed.stuck.position and not input.is_at("::=") { input.advance() }
  if input.position == failed.stuck.position { input = failed.start }

  input.advance()
  while not input.is_at_end() and not input.is_at_definition() { input.advance() }
  input.position
}
