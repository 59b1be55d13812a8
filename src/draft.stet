// Gathers the statements, which may come in any order. It refuses just what's one too many, such as
// a second `find`, so that the tutor can be told the line. All else is left to src/checks.stet.
import ./dependencies { Dependencies }
import ./givens { Givens }
import ./names { Name }
import ./refusals { Refusal }
import ./statements { Statement }

pub data Draft {
  title: Text? = none,
  dependencies: Dependencies = Dependencies.new(),
  question: (Name, Name)? = none,
  held: List<Name> = [],
  givens: Givens = Givens.new(),
  words: Set<Name> = Set(),  // those that stand anywhere but on the right of a formula
}

pub spec fn Draft.lists(self, function: Name, input: Name) -> Bool {
  @dependencies.lists(function, input)
}

pub fn Draft.new() -> Draft {
  claim result.givens.constants.is_empty() and result.words.is_empty()
  claim result.question is none and result.held.is_empty() and result.givens.formulas.is_empty()
  claim every function: Name {
    every input: Name { not result.lists(function, input) }
  }

  Draft {}
}

pub fn Draft.add(edit self, statement: Statement) {
  // The draft gains what the statement says and nothing else, and loses nothing.
  claim if succeeds {
    every f: Name {
      every x: Name {
        @lists(f, x) == ((old self).lists(f, x) or statement.lists(f, x))
      }
    }
  }

  claim if succeeds {
    every f: Name {
      every x: Name {
        @givens.uses(f, x) == ((old @givens).uses(f, x) or statement.uses(f, x))
      }
    }
  }

  claim every name: Name {
    @givens.constants.has(name)
      == ((old @givens).constants.has(name) or statement.calls_constant(name))
  }

  claim every name: Name {
    @held.has(name) == ((old @held).has(name) or statement.holds(name))
  }

  claim every name: Name {
    @words.has(name) == ((old @words).has(name) or (statement.introduces(name) and name.is_word()))
  }

  claim if succeeds {
    if statement is :find(function, variable) {
      old @question is none and @question == (function, variable)
    } else {
      @question == old @question
    }
  }

  @words.extend(statement.introduced_words())
  match statement {
    :depend(functions, inputs) => @dependencies.add(functions, inputs)
    :define(function, formula) => {
      @givens.add_formula(function, formula)

      // Its inputs have to wait, since `on` and `constant` statements may still come.
      _ = @dependencies.mention_all([function] + formula.names)
    }
    :at(entries) => @givens.add_entries(entries)
    :find(_, _) if @question is not none => fail Refusal.second_question
    :find(function, variable) => @question = (function, variable)
    :hold(held) => @held.extend(held)
    :constants(listed) => @givens.add_constants(listed)
    :title(_) if @title is not none => fail Refusal.second_title
    :title(title) => @title = title
  }
}

// Every name that a statement has, even if it's in none of the dependencies.
pub fn Draft.names(self) -> List<Name> {
  asked: List<Name> = if @question is some((function, variable)) {
    [function, variable]
  } else {
    []
  }

  @dependencies.names.keys() + asked + @held + @givens.names_at_point() + @givens.constants.keys()
}
