// Puts the page together.
import ./diagram
import ./drawing { Drawing, Plate }
import ./factoring
import ./legend
import ./network
import ./notation
import ./palette
import ./paths { Term }
import ./problem { Problem }
import ./rule_lines
import ./svg
import ./tree
import ./typeset
import ./worked_lines
import ./working { Working }

const margin = 36
const padding = 22
const widest_pair = 900  // the most that the two pictures may take side by side

fn title(problem: Problem) -> Text { problem.title else "The chain rule, path by path" }

fn remark(text: Str) -> Drawing { typeset.words(text, 16, palette.muted, :italic) }

fn header(heading: Str, note: Str) -> Drawing {
  drawing.column([typeset.words(heading, 20, palette.ink), remark(note)], gap: 0)
}

fn section(heading: Str, note: Str, take body: Drawing) -> Drawing {
  drawing.column([header(heading, note), body], gap: 12)
}

fn counted(terms: [Term]) -> Text { terms.size.with_noun("path", "paths") }

// A section that gets a number.
data Step { heading: Text, note: Text, body: Drawing }

// There have to be some terms.
fn rule_steps(problem: Problem, terms: [Term]) -> List<Step> {
  proved require paths.is_bundle(terms)

  is_any_held = problem.variables.any(variable => variable.is_held)
  found = if is_any_held {
    "Skip those that go through a held variable. That leaves {counted(terms)}."
  } else if terms.size == 1 {
    "There is just one."
  } else {
    "There are {counted(terms)}."
  }

  multiply = Step {
    heading: "Multiply along each path",
    note: found,
    body: rule_lines.path_list(problem, terms),
  }

  add = Step {
    heading: "Add the paths",
    note: if notation.of_question(problem).kept_still.is_empty() {
      "Each path gives exactly one term."
    } else {
      "Each path gives exactly one term. A subscript names what stays constant."
    },
    body: rule_lines.expanded(problem, terms),
  }

  heading = "Pull out common factors"
  shorten = if factoring.shorter_form(terms) is some(form) {
    note = "Multiply this out, and you get the same {terms.size} terms."
    Step { heading, note, body: rule_lines.factored(problem, form) }
  } else {
    note = "No two terms share a factor, so the sum above is already the short form."
    Step { heading, note, body: Drawing {} }
  }

  [multiply, add, shorten]
}

fn given(problem: Problem) -> List<Drawing> {
  var sections = List<Drawing>()
  if not problem.givens.formulas.is_empty() {
    note = "Each gives a function in terms of its inputs."
    var body = worked_lines.formulas(problem)
    constants = problem.givens.constants.keys()
    if not constants.is_empty() {
      body = drawing.column([body, worked_lines.constants(constants)], gap: 10)
    }

    sections.push(section("The formulas", note, body))
  }

  if not problem.givens.point.is_empty() {
    sections.push(
      section("The point", "This is where to work it out.", worked_lines.point(problem))
    )
  }

  sections
}

fn worked_steps(problem: Problem, terms: [Term], worked: Working) -> List<Step> {
  var steps = List<Step>()
  if not worked.values.is_empty() {
    steps.push(Step {
      heading: "Work out each formula at the point",
      note: "Values are shown to six significant digits.",
      body: worked_lines.values(worked.values),
    })
  }

  if not worked.branches.is_empty() {
    steps.push(Step {
      heading: "Differentiate each branch",
      note: "Keep the function's other inputs still.",
      body: worked_lines.branches(problem, terms, worked.branches),
    })
  }

  if worked.substituted is some(products) {
    steps.push(Step {
      heading: "Put the derivatives in",
      note: "Each term keeps its path's number.",
      body: worked_lines.substituted(problem, products),
    })
  }

  if worked.total is some(total) {
    steps.push(Step {
      heading: "Find the total",
      note: "It comes from the values before they are rounded.",
      body: worked_lines.totaled(problem, total),
    })
  }

  steps
}

// All that's to the right of the pictures.
fn explanation(problem: Problem, terms: [Term], worked: Working?) -> Drawing {
  proved require paths.is_bundle(terms)

  var sections = given(problem), steps = List<Step>()
  if terms.is_empty() {
    note = "Each one goes through a variable that is held fixed, so there is nothing to add."
    sections.push(section("No path is left", note, rule_lines.expanded(problem, terms)))
  } else {
    steps = rule_steps(problem, terms)
  }

  if worked is some(lines) { steps.append(worked_steps(problem, terms, lines)) }
  for at, Step { heading, note, body } in take steps {
    sections.push(section("{at + 1}. {heading}", note, body))
  }

  drawing.column(sections, gap: 30)
}

// Sets a picture below its heading, on a panel that has at least this much room for it.
fn panel(take heading: Drawing, take picture: Drawing, width: Int, height: Int) -> Drawing {
  var content = heading
  top = content.height + 14
  content.width = max(content.width, max(picture.width, width))
  content.height = top + height
  content.place(picture, (content.width - picture.width) / 2, top)
  plate = Plate {
    width: content.width + 2 * padding,
    height: content.height + 2 * padding,
    radius: 10,
    fill: palette.panel,
    border: palette.border,
  }

  drawing.on_plate(content, plate)
}

// The two pictures are side by side if they're narrow, and otherwise one above the other.
fn pictures(problem: Problem, terms: [Term]) -> Drawing {
  layouts = [network.layout(problem, terms), tree.layout(problem, terms)]
  linked = diagram.draw(layouts[0])
  unfolded = diagram.draw(layouts[1])
  is_stacked = linked.width + unfolded.width > widest_pair
  width = if is_stacked { max(linked.width, unfolded.width) } else { 0 }
  height = if is_stacked { 0 } else { max(linked.height, unfolded.height) }
  var panels = List<Drawing>()
  panels.push(panel(header("The network", "Each variable appears once."), linked, width, height))
  panels.push(panel(header("The tree", "Each route is drawn in full."), unfolded, width, height))
  both = if is_stacked {
    drawing.column(panels, gap: padding)
  } else {
    drawing.row(panels, gap: padding)
  }

  drawing.column([both, legend.draw(problem, layouts)], gap: 14)
}

fn page(problem: Problem, worked: Working? = none) -> Drawing {
  terms = paths.terms(problem)
  var body = pictures(problem, terms)
  body.place(explanation(problem, terms, worked), body.width + margin, padding)
  content = drawing.column([typeset.words(title(problem), 28, palette.ink), body], gap: 20)
  var whole = Drawing { width: content.width + 2 * margin, height: content.height + 2 * margin }
  whole.place(content, margin, margin)
  whole
}

pub fn as_svg(problem: Problem, worked: Working?) -> Text {
  svg.document(page(problem, worked), title(problem))
}
