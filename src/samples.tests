// Problems for the other modules' tests.
import ./problem { Draft, Problem }
import ./statements

// Takes statements that are separated by semicolons.
pub fn problem_of(text: Str) -> Problem {
  var draft = Draft.new()
  for line in text.split(';') {
    if statements.parse(line) is some(statement) { draft.add(statement) }
  }

  draft.finish()
}
