// Turns a draft's names into a problem's variables, once it's known which of them are constants.
part of problem

// Whether each of the first `count` names is a constant, or else is the variable at its position,
// and there are no other variables.
spec fn are_placed(
  names: Set<Name>,
  count: Int,
  constants: Set<Name>,
  variables: [Variable],
  positions: [Int],
) -> Bool {
  positions.size == count
    and count <= names.size
    and (every number in 0..count {
      constants.has(names.key_at(number))
        or (0 <= positions[number] < variables.size
          and variables[positions[number]].name == names.key_at(number))
    })
    and every at, variable in variables {
      not constants.has(variable.name)
        and not variable.is_held
        and names.position(variable.name) is some(number)
        and number < count
        and positions[number] == at
    }
}

// Makes a variable of each name that isn't a constant. Also returns each one's position, by its
// name's number.
fn variables_of(found: Dependencies, constants: Set<Name>) -> (List<Variable>, List<Int>) {
  proved require found.avoids(constants)
  claim are_placed(found.names, found.names.size, constants, result.0, result.1)
  claim result.0.sum(variable => variable.inputs.size) <= 1_000_000
  claim every variable in result.0 {
    every input in variable.inputs { 0 <= input < result.0.size }
  }

  claim every function in result.0 {
    every at, input in result.0 {
      function.inputs.has(at) == found.lists(function.name, input.name)
    }
  }

  var variables = List<Variable>(), positions = List<Int>()
  for number in 0..found.names.size {
    invariant are_placed(found.names, number, constants, variables, positions)
    invariant every variable in variables { variable.inputs.is_empty() }

    name = found.names.key_at(number)
    positions.push(variables.size)
    if not constants.has(name) { variables.push(Variable { name }) }
  }

  for number, inputs in found.inputs {
    invariant are_placed(found.names, found.names.size, constants, variables, positions)
    invariant variables.sum(variable => variable.inputs.size)
      == found.inputs[..number].sum(each => each.size)
    invariant every variable in variables {
      every input in variable.inputs { 0 <= input < variables.size }
    }

    invariant every function in variables {
      if found.names.position(function.name) is some(from) and from < number {
        every at, input in variables {
          function.inputs.has(at) == found.lists(function.name, input.name)
        }
      } else {
        function.inputs.is_empty()
      }
    }

    if inputs.is_empty() { continue }
    spec function = found.names.key_at(number)
    prove every input in inputs { found.lists(function, found.names.key_at(input)) }
    prove inputs.has(inputs.key_at(0)) and not constants.has(function)
    prove every input in inputs {
      0 <= positions[input] < variables.size
        and variables[positions[input]].name == found.names.key_at(input)
    }

    prove variables[positions[number]].inputs.is_empty()
    placed = inputs.map(input => positions[input])
    prove every at, input in variables { placed.has(at) == found.lists(function, input.name) }
    variables[positions[number]].inputs = placed
  }

  (variables, positions)
}
