// A question that makes sense: variables that depend on each other without a circle, and the
// derivative that's wanted. A variable is known by its position in `Problem.variables`.
import graph
import ./givens { Givens }
import ./names { Name }

part checks, variables

pub type Variable {
  pub readonly name: Name,
  pub readonly inputs: List<Int> = [],
  pub readonly is_held: Bool = false,
}
  // No input is listed twice.
  claim every i in 0..@inputs.size {
    every j in 0..i { @inputs[j] != @inputs[i] }
  }

// The dependence of a function on one of its inputs.
pub data Branch { function: Int, input: Int }

// Whether `order` has just the variables, and each comes after all of its inputs.
pub spec fn has_inputs_first(variables: [Variable], order: [Int]) -> Bool {
  (every each in order { 0 <= each < variables.size }) and every function, variable in variables {
    order.find(function) is some(at) and every input in variable.inputs {
      0 <= input < variables.size and order.find(input) is some(earlier) and earlier < at
    }
  }
}

// Asks for the derivative of `top` with respect to `wanted`.
pub type Problem {
  pub readonly title: Text?,
  pub readonly variables: List<Variable>,
  pub readonly top: Int,
  pub readonly wanted: Int,
  pub readonly inputs_first: List<Int>,
  pub readonly givens: Givens,
}
  claim 0 <= @top < @variables.size and 0 <= @wanted < @variables.size and @top != @wanted
  claim has_inputs_first(@variables, @inputs_first)
  claim not @variables[@top].is_held and not @variables[@wanted].is_held
  claim @variables.sum(variable => variable.inputs.size) <= 1_000_000
  claim every variable in @variables { not @givens.constants.has(variable.name) }
  // A name stands for just one variable.
  claim every i in 0..@variables.size {
    every j in 0..i { @variables[j].name != @variables[i].name }
  }

// Whether the variable called `function` has the one called `input` among its inputs.
pub spec fn Problem.lists(self, function: Name, input: Name) -> Bool {
  any variable in @variables {
    variable.name == function and any at in variable.inputs { @variables.get(at)?.name == input }
  }
}

pub spec fn Problem.holds(self, name: Name) -> Bool {
  any variable in @variables { variable.name == name and variable.is_held }
}

pub spec fn Problem.question(self) -> (Name, Name) {
  (@variables[@top].name, @variables[@wanted].name)
}

// Whether each of the `stops` is listed as depending on the next.
pub spec fn is_walk(problem: Problem, stops: [Int]) -> Bool {
  every i in 1..stops.size {
    problem.variables.get(stops[i - 1]) is some(variable) and variable.inputs.has(stops[i])
  }
}

// A variable's rank is higher than any of its inputs'.
pub spec fn Problem.rank(self, variable: Int) -> Int { @inputs_first.find(variable) else 0 }

pub spec fn Problem.inputs_left(self, variable: Int, skipped: Int) -> Int {
  max((@variables.get(variable)?.inputs.size else 0) - skipped, 0)
}

// No variable depends on itself, directly or by way of others.
pub proof fn has_no_circle(problem: Problem, stops: [Int]) {
  require is_walk(problem, stops), stops.size > 1
  claim stops[stops.size - 1] != stops[0]

  ranks_fall(problem, stops, stops.size - 1)
}

proof fn ranks_fall(problem: Problem, stops: [Int], at: Int) {
  require is_walk(problem, stops), 0 <= at < stops.size
  claim problem.rank(stops[at]) + at <= problem.rank(stops[0])

  if at > 0 { ranks_fall(problem, stops, at - 1) }
}

fn graph_of(variables: [Variable]) -> graph.Graph {
  graph.Graph.of(variables, (edges, variable) => edges.add_all(variable.inputs))
}

pub fn Problem.name(self, variable: Int) -> Name { @variables[variable].name }

// Has an edge from each function to each of its inputs.
pub fn Problem.graph(self) -> graph.Graph { graph_of(@variables) }

// Says of each variable whether it's the wanted one or depends on it, held or not.
pub fn Problem.affected_by_wanted(self) -> List<Bool> {
  @graph().ancestors(List.filled_by(@variables.size, variable => variable == @wanted))
}
