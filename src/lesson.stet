// Reads all that the tutor wrote as one problem.
import unicode
import ./draft { Draft }
import ./names { Name }
import ./problem { Problem }
import ./statements

// The characters at which Unicode has to start a new line.
fn is_line_break(c: Char) -> Bool {
  c is '\n' | '\r' | '\u{b}' | '\u{c}' | '\u{85}' | '\u{2028}' | '\u{2029}'
}

// `place` says where the line came from, as in "line 3". It has to be just one line, since a
// comment or a title would swallow any others.
pub data Line { text: Text, place: Text } where not text.char_list().any(c => is_line_break(c))

// `place` is given each line's number, counting from 1.
pub fn split_lines(text: Str, place: fn(Int) -> Text) -> List<Line> {
  pieces = text.lines().flat_map(line => unicode.split_where(line, c => is_line_break(c)))

  // allow(slow-guard): it's one more pass over the text.
  List.filled_by(pieces.size, at => Line { text: pieces[at], place: place(at + 1) })
}

// Why a lesson was refused, in words for the user.
pub data Mistake { message: Text }

pub spec fn any_lists(lines: [Line], function: Name, input: Name) -> Bool {
  any line in lines {
    statements.parse(line.text) returns some(said) and said.lists(function, input)
  }
}

pub spec fn any_uses(lines: [Line], function: Name, input: Name) -> Bool {
  any line in lines {
    statements.parse(line.text) returns some(said) and said.uses(function, input)
  }
}

pub spec fn any_holds(lines: [Line], name: Name) -> Bool {
  any line in lines {
    statements.parse(line.text) returns some(said) and said.holds(name)
  }
}

pub spec fn any_calls_constant(lines: [Line], name: Name) -> Bool {
  any line in lines {
    statements.parse(line.text) returns some(said) and said.calls_constant(name)
  }
}

pub spec fn any_introduces(lines: [Line], name: Name) -> Bool {
  any line in lines {
    statements.parse(line.text) returns some(said) and said.introduces(name)
  }
}

pub spec fn any_finds(lines: [Line], question: (Name, Name)) -> Bool {
  any line in lines {
    statements.parse(line.text) returns some(:find(function, variable))
      and question == (function, variable)
  }
}

pub fn read(lines: [Line]) -> Problem {
  // The problem has just the dependencies, the held variables and the question that were listed. A
  // name in a formula is a dependency unless it's listed as a constant, so no term is lost.
  claim if succeeds {
    every f: Name {
      every x: Name {
        result.lists(f, x)
          == (any_lists(lines, f, x)
            or (any_uses(lines, f, x) and not any_calls_constant(lines, x)))
      }
    }
  }

  claim if succeeds {
    every name: Name {
      result.givens.constants.has(name) == any_calls_constant(lines, name)
    }
  }

  // A constant is never a variable, so it can't be an input, be held or be in the question.
  claim if succeeds {
    every variable in result.variables { not any_calls_constant(lines, variable.name) }
  }

  // No word becomes a variable just by standing on the right of a formula.
  claim if succeeds {
    every f: Name {
      every x: Name {
        if any_uses(lines, f, x) and x.is_word() { any_introduces(lines, x) }
      }
    }
  }

  // A function with `on` statements has no other inputs.
  claim if succeeds {
    every f: Name {
      every x: Name {
        every y: Name {
          if any_lists(lines, f, y) and result.lists(f, x) { any_lists(lines, f, x) }
        }
      }
    }
  }

  claim if succeeds {
    every name: Name { result.holds(name) == any_holds(lines, name) }
  }

  claim if succeeds {
    every asked: (Name, Name) { (result.question() == asked) == any_finds(lines, asked) }
  }

  // A line that can't be read is never skipped.
  claim if succeeds {
    every line in lines { statements.parse(line.text) returns _ }
  }

  var draft = Draft.new()
  for done, line in lines {
    invariant every f: Name {
      every x: Name { draft.lists(f, x) == any_lists(lines[..done], f, x) }
    }

    invariant every f: Name {
      every x: Name { draft.givens.uses(f, x) == any_uses(lines[..done], f, x) }
    }

    invariant every name: Name { draft.held.has(name) == any_holds(lines[..done], name) }
    invariant every name: Name {
      draft.givens.constants.has(name) == any_calls_constant(lines[..done], name)
    }

    invariant every name: Name {
      if draft.words.has(name) { any_introduces(lines[..done], name) }
    }

    invariant every asked: (Name, Name) {
      (draft.question == asked) == any_finds(lines[..done], asked)
    }

    {
      if statements.parse(line.text) is some(statement) { draft.add(statement) }
    } catch e {
      fail Mistake { message: "{line.place}: {e}" }
    }
  }

  Problem.of(draft) catch e { fail Mistake { message: "{e}" } }
}
