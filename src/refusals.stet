// Why statements that can each be read don't make a problem, in words for the tutor.
import ./expressions
import ./look_alikes { LookAlikes }
import ./names { Name }
import ./statements { Quantity }
import ./undefined { Flaw }

// What only a variable can do.
pub table Role | phrase: Str {
  input        | "be listed as an input with 'on'"
  function     | "depend on anything"
  defined      | "have a formula"
  differential | "be part of a derivative"
  held         | "be held fixed"
}

pub type Refusal =
  | too_many_dependencies(most: Int)
  | repeated_input(function: Name, input: Name)
  | second_formula(Name)
  | second_entry(Quantity)
  | second_question
  | second_title
  | look_alike(LookAlikes)
  | own_word(Name, is_constant: Bool)
  | joined(name: Name, parts: List<Name>)
  | stray_word(Name)
  | not_a_variable(constant: Name, Role)
  | only_constants(function: Name)
  | unused_constant(Name)
  | unlisted_input(function: Name, input: Name)
  | unknown(Name)
  | has_formula(Quantity, function: Name)
  | not_a_branch(function: Name, input: Name)
  | undefined(function: Name, Flaw)
  | circle(List<Name>)
  | no_question
  | by_itself(Name)
  | unrelated(function: Name, variable: Name)
  | held_in_question(Name)
  | held_unrelated(function: Name, held: Name)

Refusal is Shown {
  fn text(self) -> Text {
    match self {
      :too_many_dependencies(most) =>
        "the list is too large: it has more than {most.with_commas()} dependencies"
      :repeated_input(function, input) => "{function} is already listed as depending on {input}"
      :second_formula(function) => "{function} already has a formula"
      :second_entry(quantity) => "the point already gives {quantity}"
      :second_question => "a worksheet has one derivative, and this is a second 'find'"
      :second_title => "the worksheet already has a title"
      :look_alike(pair) => "{pair}"
      :own_word(name, is_constant) => {
        word = expressions.named_number_called(name)?.name else name.base
        use = if is_constant { "one of your constants" } else { "a variable" }
        "{word} has its own meaning in a list with a formula or point, so it can't be {use}"
      }
      :joined(name, parts) => "'{name}' looks like a product; write "
        + "{parts.map(part => "{part}").join("*")}, or give the variable another name"
      :stray_word(name) =>
        "'{name}' is only on the right of formulas; add the * if it's a product, "
          + "or else list it with 'on' or 'constant'"
      :not_a_variable(constant, role) => "{constant} is a constant, so it can't {role.phrase}"
      :only_constants(function) => "the formula for {function} has constants but no variable; "
        + "write it out where {function} is used, or make {function} a constant instead"
      :unused_constant(constant) => "{constant} is listed as a constant, but no formula uses it"
      :unlisted_input(function, input) =>
        "the formula for {function} uses {input}, which isn't one of the inputs listed with 'on'"
      :unknown(name) => "{name} isn't in any of the dependencies"
      :has_formula(quantity, function) =>
        "the point can't give {quantity}, since that comes from the formula for {function}"
      :not_a_branch(function, input) =>
        "the point can't give d{function}/d{input}, since {input} isn't an input of {function}"
      :undefined(function, flaw) => "{function} is undefined, since its formula {flaw}"
      :circle(circle) => "the dependencies go in a circle: {circle.map(n => "{n}").join(" on ")}"
      :no_question => "name the derivative that you want, as in 'find dz/dt'"
      :by_itself(name) => "the derivative needs two different variables, but both are {name}"
      :unrelated(function, variable) => "{function} doesn't depend on {variable} by any path"
      :held_in_question(name) => "{name} is part of the derivative, so it can't be held fixed"
      :held_unrelated(function, held) =>
        "{function} doesn't depend on {held}, so there's no path through {held} to leave out"
    }
  }
}
