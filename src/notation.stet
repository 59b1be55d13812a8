// How each derivative is written, whether as text or in a picture.
import ./names { Name }
import ./problem { Branch, Problem }

pub table Sign | symbol: Str {
  ordinary     | "d"
  partial      | "∂"
}

// Any variables in `kept_still` are written as a subscript, as in (∂z/∂t)ᵧ.
pub data Derivative { sign: Sign, function: Name, variable: Name, kept_still: List<Name> = [] }

Derivative is Shown {
  fn text(self) -> Text {
    fraction = "{@sign.symbol}{@function}/{@sign.symbol}{@variable}"
    subscript = @kept_still.map(name => "{name}").join(",")
    if @kept_still.is_empty() { fraction } else { "({fraction})_\{{subscript}}" }
  }
}

// Returns what stays still while the wanted variable moves: the held variables, and the first
// variable on each way down from the top that the wanted one has no effect on.
fn kept_still(problem: Problem) -> List<Name> {
  dependencies = problem.graph()
  is_affected = problem.affected_by_wanted()

  // allow(slow-guard): the list has one item.
  is_met = dependencies.reached_along([problem.top], (function, _) => {
    function != problem.wanted and is_affected[function] and not problem.variables[function].is_held
  })

  var found = List<Name>()
  for at, variable in problem.variables {
    if variable.is_held or (is_met[at] and not is_affected[at]) { found.push(variable.name) }
  }

  found
}

// With z on x and t, and x on s and t, ∂z/∂t would stand for two things: the whole derivative, and
// the direct branch from z to t. Subscripts then have to tell them apart.
fn is_ambiguous(problem: Problem) -> Bool {
  inputs = problem.variables[problem.top].inputs
  is_affected = problem.affected_by_wanted()
  has_detour = inputs.any(input => {
    input != problem.wanted and is_affected[input] and not problem.variables[input].is_held
  })

  inputs.has(problem.wanted) and has_detour and not kept_still(problem).is_empty()
}

// The derivative that the tutor asked for.
pub fn of_question(problem: Problem) -> Derivative {
  still = kept_still(problem)
  needs_subscript = problem.variables.any(variable => variable.is_held) or is_ambiguous(problem)
  Derivative {
    sign: if still.is_empty() { :ordinary } else { :partial },
    function: problem.name(problem.top),
    variable: problem.name(problem.wanted),
    kept_still: if needs_subscript { still } else { [] },
  }
}

pub fn of_branch(problem: Problem, branch: Branch) -> Derivative {
  claim (result.sign == :partial) == (problem.variables[branch.function].inputs.size > 1)
  claim result.function == problem.variables[branch.function].name
  claim result.variable == problem.variables[branch.input].name

  inputs = problem.variables[branch.function].inputs
  is_direct = branch == Branch { function: problem.top, input: problem.wanted }
  Derivative {
    sign: if inputs.size > 1 { :partial } else { :ordinary },
    function: problem.name(branch.function),
    variable: problem.name(branch.input),
    kept_still: if is_direct and is_ambiguous(problem) {
      inputs.filter(input => input != branch.input).map(input => problem.name(input))
    } else {
      []
    },
  }
}
