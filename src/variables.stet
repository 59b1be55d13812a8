// Turns a draft's names into a problem's variables, once it's known which of them are constants.
part of problem

import ./dependencies { Pair }

// Whether each of the first `count` names is a constant, or else is the variable at its position,
// and there are no other variables.
spec fn are_placed(
  names: Set<Name>,
  count: Int,
  constants: Set<Name>,
  variables: [Variable],
  positions: [Int],
) -> Bool {
  positions.size == count
    and count <= names.size
    and (every number in 0..count {
      constants.has(names.key_at(number))
        or (0 <= positions[number] < variables.size
          and variables[positions[number]].name == names.key_at(number))
    })
    and every at, variable in variables {
      not constants.has(variable.name)
        and not variable.is_held
        and names.position(variable.name) is some(number)
        and number < count
        and positions[number] == at
    }
}

// Makes a variable of each name that isn't a constant. Also returns each one's position, by its
// name's number.
fn variables_of(found: Dependencies, constants: Set<Name>) -> (List<Variable>, List<Int>) {
  proved require found.avoids(constants)
  claim are_placed(found.names, found.names.size, constants, result.0, result.1)
  claim result.0.sum(variable => variable.inputs.size) == found.pairs.size
  claim every variable in result.0 {
    every input in variable.inputs { 0 <= input < result.0.size }
  }

  claim every function in result.0 {
    every at, input in result.0 {
      function.inputs.has(at) == found.lists(function.name, input.name)
    }
  }

  var variables = List<Variable>(), positions = List<Int>()
  for number in 0..found.names.size {
    invariant are_placed(found.names, number, constants, variables, positions)
    invariant every variable in variables { variable.inputs.is_empty() }

    name = found.names.key_at(number)
    positions.push(variables.size)
    if not constants.has(name) { variables.push(Variable { name }) }
  }

  for done in 0..found.pairs.size {
    invariant are_placed(found.names, found.names.size, constants, variables, positions)
    invariant variables.sum(variable => variable.inputs.size) == done
    invariant every variable in variables {
      every input in variable.inputs { 0 <= input < variables.size }
    }

    invariant every function in variables {
      every at, input in variables {
        function.inputs.has(at)
          == (found.names.position(function.name) is some(from)
            and found.names.position(input.name) is some(to)
            and found.pairs.position(Pair { function: from, input: to }) is some(earlier)
            and earlier < done)
      }
    }

    pair = found.pairs.key_at(done)
    prove found.lists(found.names.key_at(pair.function), found.names.key_at(pair.input))
    variables[positions[pair.function]].inputs.push(positions[pair.input])
  }

  (variables, positions)
}
