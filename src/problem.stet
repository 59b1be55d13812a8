// A question that makes sense: variables that depend on each other without a circle, and the
// derivative that's wanted. A variable is known by its position in `Problem.variables`.
import graph
import ./dependencies { Dependencies }
import ./givens { Givens }
import ./look_alikes
import ./names { Name }
import ./refusals { Refusal, Role }
import ./statements { Statement }

pub type Variable {
  pub readonly name: Name,
  pub readonly inputs: List<Int> = [],
  pub readonly is_held: Bool = false,
}
  // No input is listed twice.
  claim every i in 0..@inputs.size {
    every j in 0..i { @inputs[j] != @inputs[i] }
  }

// The dependence of a function on one of its inputs.
pub data Branch { function: Int, input: Int }

// Whether `order` has just the variables, and each comes after all of its inputs.
pub spec fn has_inputs_first(variables: [Variable], order: [Int]) -> Bool {
  (every each in order { 0 <= each < variables.size }) and every function, variable in variables {
    order.find(function) is some(at) and every input in variable.inputs {
      0 <= input < variables.size and order.find(input) is some(earlier) and earlier < at
    }
  }
}

// Asks for the derivative of `top` with respect to `wanted`.
pub type Problem {
  pub readonly title: Text?,
  pub readonly variables: List<Variable>,
  pub readonly top: Int,
  pub readonly wanted: Int,
  pub readonly inputs_first: List<Int>,
  pub readonly givens: Givens,
}
  claim 0 <= @top < @variables.size and 0 <= @wanted < @variables.size and @top != @wanted
  claim has_inputs_first(@variables, @inputs_first)
  claim not @variables[@top].is_held and not @variables[@wanted].is_held
  claim @variables.sum(variable => variable.inputs.size) <= 1_000_000
  claim every variable in @variables { not @givens.constants.has(variable.name) }
  // A name stands for just one variable.
  claim every i in 0..@variables.size {
    every j in 0..i { @variables[j].name != @variables[i].name }
  }

// Whether the variable called `function` has the one called `input` among its inputs.
pub spec fn Problem.lists(self, function: Name, input: Name) -> Bool {
  any variable in @variables {
    variable.name == function and any at in variable.inputs { @variables.get(at)?.name == input }
  }
}

pub spec fn Problem.holds(self, name: Name) -> Bool {
  any variable in @variables { variable.name == name and variable.is_held }
}

pub spec fn Problem.question(self) -> (Name, Name) {
  (@variables[@top].name, @variables[@wanted].name)
}

// Whether each of the `stops` is listed as depending on the next.
pub spec fn is_walk(problem: Problem, stops: [Int]) -> Bool {
  every i in 1..stops.size {
    problem.variables.get(stops[i - 1]) is some(variable) and variable.inputs.has(stops[i])
  }
}

// A variable's rank is higher than any of its inputs'.
pub spec fn Problem.rank(self, variable: Int) -> Int { @inputs_first.find(variable) else 0 }

pub spec fn Problem.inputs_left(self, variable: Int, skipped: Int) -> Int {
  max((@variables.get(variable)?.inputs.size else 0) - skipped, 0)
}

// No variable depends on itself, directly or by way of others.
pub proof fn has_no_circle(problem: Problem, stops: [Int]) {
  require is_walk(problem, stops), stops.size > 1
  claim stops[stops.size - 1] != stops[0]

  ranks_fall(problem, stops, stops.size - 1)
}

proof fn ranks_fall(problem: Problem, stops: [Int], at: Int) {
  require is_walk(problem, stops), 0 <= at < stops.size
  claim problem.rank(stops[at]) + at <= problem.rank(stops[0])

  if at > 0 { ranks_fall(problem, stops, at - 1) }
}

// The statements that have been read so far. They may come in any order.
pub type Draft {
  title: Text? = none,
  pub readonly dependencies: Dependencies = Dependencies.new(),
  pub readonly question: (Name, Name)? = none,
  pub readonly held: List<Name> = [],
  pub readonly givens: Givens = Givens.new(),
  pub readonly words: Set<Name> = Set(),  // those that stand anywhere but on the right of a formula
}

pub spec fn Draft.lists(self, function: Name, input: Name) -> Bool {
  @dependencies.lists(function, input)
}

pub spec fn Draft.has_inputs(self, function: Name) -> Bool {
  any input: Name { @lists(function, input) }
}

pub fn Draft.new() -> Draft {
  claim result.givens.constants.is_empty() and result.words.is_empty()
  claim result.question is none and result.held.is_empty() and result.givens.formulas.is_empty()
  claim every function: Name {
    every input: Name { not result.lists(function, input) }
  }

  Draft {}
}

pub fn Draft.add(edit self, statement: Statement) {
  // The draft gains what the statement says and nothing else, and loses nothing.
  claim if succeeds {
    every f: Name {
      every x: Name {
        @lists(f, x) == ((old self).lists(f, x) or statement.lists(f, x))
      }
    }
  }

  claim if succeeds {
    every f: Name {
      every x: Name {
        @givens.uses(f, x) == ((old @givens).uses(f, x) or statement.uses(f, x))
      }
    }
  }

  claim every name: Name {
    @givens.constants.has(name)
      == ((old @givens).constants.has(name) or statement.calls_constant(name))
  }

  claim every name: Name {
    @held.has(name) == ((old @held).has(name) or statement.holds(name))
  }

  claim every name: Name {
    @words.has(name) == ((old @words).has(name) or (statement.introduces(name) and name.is_word()))
  }

  claim if succeeds {
    if statement is :find(function, variable) {
      old @question is none and @question == (function, variable)
    } else {
      @question == old @question
    }
  }

  @words.extend(statement.introduced().filter(name => name.is_word()))
  match statement {
    :depend(functions, inputs) => for row, function in functions {
      invariant every f: Name {
        every x: Name {
          @lists(f, x) == ((old self).lists(f, x) or (functions[..row].has(f) and inputs.has(x)))
        }
      }

      @dependencies.add(function, inputs)
    }
    :define(function, formula) => {
      @givens.add_formula(function, formula)

      // Its inputs have to wait for `finish`, since `on` and `constant` statements may still come.
      for name in [function] + formula.names { _ = @dependencies.mention(name) }
    }
    :at(entries) => @givens.add_entries(entries)
    :find(_, _) if @question is not none => fail Refusal.second_question
    :find(function, variable) => @question = (function, variable)
    :hold(held) => @held.extend(held)
    :constants(listed) => @givens.add_constants(listed)
    :title(_) if @title is not none => fail Refusal.second_title
    :title(title) => @title = title
  }
}

// Every name that a statement has, even if it's in none of the dependencies.
fn Draft.names(self) -> List<Name> {
  asked: List<Name> = if @question is some((function, variable)) {
    [function, variable]
  } else {
    []
  }

  @dependencies.names.keys() + asked + @held + @givens.names_at_point() + @givens.constants.keys()
}

fn graph_of(variables: [Variable]) -> graph.Graph {
  graph.Graph.of(variables, (edges, variable) => edges.add_all(variable.inputs))
}

fn sort_inputs_first(variables: [Variable]) -> List<Int> {
  proved require every variable in variables {
    every input in variable.inputs { 0 <= input < variables.size }
  }

  claim if succeeds { has_inputs_first(variables, result) }

  var edges = List<(Int, Int)>()
  for function, variable in variables {
    invariant every f in 0..function {
      every input in variables[f].inputs { edges.has((f, input)) }
    }

    edges.append(variable.inputs.map(input => (function, input)))
  }

  dependencies =
    graph.Graph.from_edges(variables.size, edges) else panic("a graph holds 2^30 edges")
  order = dependencies.reverse_toposort() catch cycle {
    circle = cycle.nodes.map(node => variables[node].name)
    fail Refusal.circle(circle + [circle[0]])
  }

  order.map(node => Int(node))
}

fn Draft.check_names(self) {
  listed = @names()
  own_words = if @givens.is_empty() { givens.own_words[..0] } else { givens.own_words[..] }
  if look_alikes.find(listed + own_words) is some(pair) { fail Refusal.look_alike(pair) }
  @givens.check_names(listed)
}

// Only variables can be in `on` statements.
fn check_listed(listed: Dependencies, givens: Givens) {
  if givens.constants.is_empty() { return }
  is_constant = listed.names.map(name => givens.constants.has(name))
  wrong = listed.pairs.filter(pair => is_constant[pair.function] or is_constant[pair.input]).keys()
  first = wrong.min_by(pair => pair.function) else return
  givens.check_variable(listed.names.key_at(first.function), :function)
  givens.check_variable(listed.names.key_at(first.input), :input)
}

// A formula's variables are its function's inputs, unless `on` statements have listed those.
fn add_formula_inputs(edit found: Dependencies, givens: Givens) {
  is_listed = found.mark_functions()
  for function, formula in givens.formulas {
    used = formula.names.filter(name => not givens.constants.has(name))
    if not is_listed[found.names.position(function) else panic("it has been mentioned")] {
      found.add(function, used)
    } else if used.first_where(input => not found.lists(function, input)) is some(input) {
      fail Refusal.unlisted_input(function, input)
    }
  }
}

// Returns a variable's number. `role` is what it's wanted for, in case it's a constant.
fn number_of(name: Name, role: Role, found: Dependencies, givens: Givens) -> Int {
  givens.check_variable(name, role)
  found.names.position(name) else fail Refusal.unknown(name)
}

// A point may give only what no formula does.
fn check_point(found: Dependencies, givens: Givens) {
  for quantity, _ in givens.point {
    if quantity is :value(name) and givens.constants.has(name) { continue }
    (:value(function) | :rate(function, _)) = quantity
    _ = number_of(function, :differential, found, givens)
    if givens.formulas.has(function) { fail Refusal.has_formula(quantity, function) }
    if quantity is :rate(_, input) and not found.lists(function, input) {
      _ = number_of(input, :differential, found, givens)
      fail Refusal.not_a_branch(function, input)
    }
  }
}

pub fn Draft.finish(take self) -> Problem {
  // The problem has the draft's held variables, question and formulas. Its dependencies are those
  // that were listed, and those of the formulas, which add none to a function that has any listed.
  claim if succeeds {
    every f: Name {
      every x: Name {
        result.lists(f, x) == ((old self).lists(f, x) or (old @givens).varies_with(f, x))
      }
    }
  }

  claim if succeeds {
    every f: Name {
      every x: Name {
        if (old self).has_inputs(f) and (old @givens).varies_with(f, x) { (old self).lists(f, x) }
      }
    }
  }

  claim if succeeds {
    every name: Name { result.holds(name) == (old @held).has(name) }
  }

  claim if succeeds {
    old @question == result.question() and identical(result.givens, old @givens)
  }

  claim if succeeds {
    every f: Name {
      every x: Name {
        if (old @givens).uses(f, x) and x.is_word() { (old @words).has(x) }
      }
    }
  }

  // These come first, since a wrong name can be the cause of the other mistakes.
  @check_names()
  @givens.check_words(@words)
  @givens.check_constants()
  check_listed(@dependencies, @givens)
  add_formula_inputs(edit @dependencies, @givens)
  check_point(@dependencies, @givens)
  @givens.check_defined()
  @to_problem()
}

// Makes a variable of each name that isn't a constant. Also returns each one's position, by its
// name's number.
fn variables_of(found: Dependencies, constants: Set<Name>) -> (List<Variable>, List<Int>) {
  var variables = List<Variable>(), positions = List<Int>()
  for name in found.names {
    positions.push(variables.size)
    if not constants.has(name) { variables.push(Variable { name }) }
  }

  for pair in found.pairs {
    variables[positions[pair.function]].inputs.push(positions[pair.input])
  }

  (variables, positions)
}

fn Draft.to_problem(take self) -> Problem {
  var (variables, positions) = variables_of(@dependencies, @givens.constants)
  inputs_first = sort_inputs_first(variables)
  (function, variable) = @question else fail Refusal.no_question
  top = positions[number_of(function, :differential, @dependencies, @givens)]
  wanted = positions[number_of(variable, :differential, @dependencies, @givens)]

  // allow(slow-guard): the list has one item.
  is_below_top = graph_of(variables).reached([top])
  if top == wanted { fail Refusal.by_itself(function) }
  if not is_below_top[wanted] { fail Refusal.unrelated(function, variable) }

  for name in @held {
    held = positions[number_of(name, :held, @dependencies, @givens)]
    if held == top or held == wanted { fail Refusal.held_in_question(name) }
    if not is_below_top[held] { fail Refusal.held_unrelated(function, name) }
    variables[held].is_held = true
  }

  Problem { title: @title, variables, top, wanted, inputs_first, givens: @givens }
}

pub fn Problem.name(self, variable: Int) -> Name { @variables[variable].name }

// Has an edge from each function to each of its inputs.
pub fn Problem.graph(self) -> graph.Graph { graph_of(@variables) }

// Says of each variable whether it's the wanted one or depends on it, held or not.
pub fn Problem.affected_by_wanted(self) -> List<Bool> {
  @graph().ancestors(List.filled_by(@variables.size, variable => variable == @wanted))
}
