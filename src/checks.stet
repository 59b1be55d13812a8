// Every check that needs the whole list, in the order that their mistakes are reported. This is a
// part of `problem`, so that passing them is the only way to make a Problem.
part of problem

import ./dependencies { Dependencies }
import ./draft { Draft }
import ./expressions { Function, NamedNumber }
import ./look_alikes
import ./refusals { Refusal, Role }
import ./undefined

pub fn Problem.of(take draft: Draft) -> Problem {
  // The problem has the draft's held variables, question and formulas. Its dependencies are those
  // that were listed, and those of the formulas, which add none to a function that has any listed.
  claim if succeeds {
    every f: Name {
      every x: Name {
        result.lists(f, x) == ((old draft).lists(f, x) or (old draft).givens.varies_with(f, x))
      }
    }
  }

  claim if succeeds {
    every f: Name {
      every x: Name {
        if (old draft).dependencies.has_inputs(f) and (old draft).givens.varies_with(f, x) {
          (old draft).lists(f, x)
        }
      }
    }
  }

  claim if succeeds {
    every name: Name { result.holds(name) == (old draft).held.has(name) }
  }

  claim if succeeds {
    (old draft).question == result.question() and identical(result.givens, (old draft).givens)
  }

  claim if succeeds {
    every f: Name {
      every x: Name {
        if (old draft).givens.uses(f, x) and x.is_word() { (old draft).words.has(x) }
      }
    }
  }

  // These come first, since a wrong name can be the cause of the other mistakes.
  check_names(draft.names(), draft.givens)
  check_words(draft.words, draft.givens)
  check_constants(draft.givens)
  check_listed(draft.dependencies, draft.givens)
  add_formula_inputs(edit draft.dependencies, draft.givens)
  check_point(draft)
  check_defined(draft.givens)
  assembled(draft)
}

// The names that have their own meaning, once there's a formula or point.
const own_words: List<Name> = NamedNumber.all.map(each => Name { base: each.name_as_read })
  + Function.all.map(each => Name { base: each.name })

// `listed` has every name in the list.
fn check_names(listed: [Name], givens: Givens) {
  if givens.is_empty() { return check_look_alikes(listed) }
  check_look_alikes(listed + own_words)
  if listed.first_where(name => own_words.has(name)) is some(name) {
    fail Refusal.own_word(name, givens.constants.has(name))
  }

  check_products(listed, givens)
}

fn check_look_alikes(listed: [Name]) {
  if look_alikes.find(listed) is some(pair) { fail Refusal.look_alike(pair) }
}

const longest_spelling = "epsilon".size

// Returns the names that `word` strings together, if it's nothing but their spellings.
fn parts_of(word: Str, by_spelling: Map<Text, Name>) -> List<Name>? {
  var parts_up_to = Map<Int, List<Name>>()
  parts_up_to[0] = []
  for start in 0..word.size {
    before = copy parts_up_to.get(start) else continue
    for end in start + 1..=min(start + longest_spelling, word.size) {
      if word.slice(start, end) is some(piece) and by_spelling.get(piece) is some(name) {
        parts_up_to[end] = before + [name]
      }
    }
  }

  try parts_up_to.get(word.size)
}

// A name like xy, beside x and y, is a product without its *.
fn check_products(listed: [Name], givens: Givens) {
  var letters = Map<Text, Name>()
  for name in listed {
    if name.subscript.is_empty() and name.base.char_count() == 1 {
      for spelling in name.spellings() { letters[spelling] = name }
    }
  }

  for _, formula in givens.formulas {
    for name in formula.names {
      if name.subscript.is_empty()
          and parts_of(name.base, letters) is some(parts)
          and parts.size > 1 {
        fail Refusal.joined(name, parts)
      }
    }
  }
}

// A word that isn't `introduced` anywhere else may be a product without its *, or a misspelling.
fn check_words(introduced: Set<Name>, givens: Givens) {
  claim succeeds == every f: Name {
    every x: Name {
      if givens.uses(f, x) and x.is_word() { introduced.has(x) }
    }
  }

  for _, formula in givens.formulas {
    for name in formula.names {
      if name.is_word() and not introduced.has(name) { fail Refusal.stray_word(name) }
    }
  }
}

fn check_variable(name: Name, role: Role, givens: Givens) {
  if givens.constants.has(name) { fail Refusal.not_a_variable(name, role) }
}

fn check_constants(givens: Givens) {
  claim if succeeds {
    every function, _ in givens.formulas { not givens.constants.has(function) }
  }

  if givens.constants.is_empty() { return }
  var unused = givens.constants
  for function, formula in givens.formulas {
    check_variable(function, :defined, givens)
    if formula.names.all(name => givens.constants.has(name)) {
      fail Refusal.only_constants(function)
    }

    for name in formula.names { unused.swap_remove(name) }
  }

  for name in givens.constants {
    if unused.has(name) { fail Refusal.unused_constant(name) }
  }
}

// Only variables can be in `on` statements.
fn check_listed(listed: Dependencies, givens: Givens) {
  claim if succeeds { listed.avoids(givens.constants) }

  if givens.constants.is_empty() { return }
  for function, inputs in listed.inputs {
    invariant every earlier in 0..function {
      every input in listed.inputs[earlier] {
        not givens.constants.has(listed.names.key_at(earlier))
          and not givens.constants.has(listed.names.key_at(input))
      }
    }

    for input in inputs {
      check_variable(listed.names.key_at(function), :function, givens)
      check_variable(listed.names.key_at(input), :input, givens)
    }
  }
}

// A formula's variables are its function's inputs, unless `on` statements have listed those.
fn add_formula_inputs(edit found: Dependencies, givens: Givens) {
  claim if succeeds {
    every f: Name {
      every x: Name {
        found.lists(f, x) == ((old found).lists(f, x) or givens.varies_with(f, x))
      }
    }
  }

  claim if succeeds {
    every f: Name {
      every x: Name {
        if (old found).has_inputs(f) and givens.varies_with(f, x) { (old found).lists(f, x) }
      }
    }
  }

  for function, formula in givens.formulas {
    invariant every f: Name {
      every x: Name {
        found.lists(f, x)
          == ((old found).lists(f, x) or (not _rest.has(f) and givens.varies_with(f, x)))
      }
    }

    invariant every f: Name {
      every x: Name {
        if not _rest.has(f) and (old found).has_inputs(f) and givens.varies_with(f, x) {
          (old found).lists(f, x)
        }
      }
    }

    used = formula.names.filter(name => not givens.constants.has(name))
    if not found.is_function(function) {
      found.add([function], used)
    } else if used.first_where(input => not found.has(function, input)) is some(input) {
      fail Refusal.unlisted_input(function, input)
    }
  }
}

// Returns a variable's number. `role` is what it's wanted for, in case it's a constant.
fn number_of(name: Name, role: Role, draft: Draft) -> Int {
  check_variable(name, role, draft.givens)
  draft.dependencies.names.position(name) else fail Refusal.unknown(name)
}

// A point may give only what no formula does.
fn check_point(draft: Draft) {
  givens = draft.givens
  for quantity, _ in givens.point {
    if quantity is :value(name) and givens.constants.has(name) { continue }
    (:value(function) | :rate(function, _)) = quantity
    _ = number_of(function, :differential, draft)
    if givens.formulas.has(function) { fail Refusal.has_formula(quantity, function) }
    if quantity is :rate(_, input) and not draft.dependencies.has(function, input) {
      _ = number_of(input, :differential, draft)
      fail Refusal.not_a_branch(function, input)
    }
  }
}

fn check_defined(givens: Givens) {
  for function, formula in givens.formulas {
    if undefined.find(formula.expression()) is some(flaw) { fail Refusal.undefined(function, flaw) }
  }
}

// Checks what's left: that there's no circle, and that the question and the held variables fit.
fn assembled(take draft: Draft) -> Problem {
  proved require draft.dependencies.avoids(draft.givens.constants)

  // The problem has just the draft's dependencies, held variables and question.
  claim if succeeds {
    every f: Name {
      every x: Name { result.lists(f, x) == (old draft).lists(f, x) }
    }
  }

  claim if succeeds {
    every name: Name { result.holds(name) == (old draft).held.has(name) }
  }

  claim if succeeds {
    (old draft).question == result.question() and identical(result.givens, (old draft).givens)
  }

  var (variables, positions) = variables_of(draft.dependencies, draft.givens.constants)
  inputs_first = sort_inputs_first(variables)
  (function, variable) = draft.question else fail Refusal.no_question
  top = positions[number_of(function, :differential, draft)]
  wanted = positions[number_of(variable, :differential, draft)]

  // allow(slow-guard): the list has one item.
  is_below_top = graph_of(variables).reached([top])
  if top == wanted { fail Refusal.by_itself(function) }
  if not is_below_top[wanted] { fail Refusal.unrelated(function, variable) }

  spec unheld = variables
  for done, name in draft.held {
    invariant variables.size == unheld.size
    invariant every at, each in variables {
      each.name == unheld[at].name
        and each.inputs == unheld[at].inputs
        and each.is_held == draft.held[..done].has(each.name)
    }

    invariant every earlier in draft.held[..done] {
      any each in unheld { each.name == earlier }
    }

    invariant not variables[top].is_held and not variables[wanted].is_held

    held = positions[number_of(name, :held, draft)]
    if held == top or held == wanted { fail Refusal.held_in_question(name) }
    if not is_below_top[held] { fail Refusal.held_unrelated(function, name) }
    variables[held].is_held = true
  }

  Problem { title: draft.title, variables, top, wanted, inputs_first, givens: draft.givens }
}

fn sort_inputs_first(variables: [Variable]) -> List<Int> {
  proved require every variable in variables {
    every input in variable.inputs { 0 <= input < variables.size }
  }

  claim if succeeds { has_inputs_first(variables, result) }

  var edges = List<(Int, Int)>()
  for function, variable in variables {
    invariant every f in 0..function {
      every input in variables[f].inputs { edges.has((f, input)) }
    }

    edges.append(variable.inputs.map(input => (function, input)))
  }

  dependencies =
    graph.Graph.from_edges(variables.size, edges) else panic("a graph holds 2^30 edges")
  order = dependencies.reverse_toposort() catch cycle {
    circle = cycle.nodes.map(node => variables[node].name)
    fail Refusal.circle(circle + [circle[0]])
  }

  order.map(node => Int(node))
}
