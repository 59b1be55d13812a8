// Puts the page together.
import ./diagram
import ./drawing { Drawing, Plate }
import ./factoring
import ./legend
import ./network
import ./notation
import ./palette
import ./paths { Term }
import ./problem { Problem }
import ./rule_lines
import ./svg
import ./tree
import ./typeset
import ./worked_lines
import ./working { Working }

const margin = 36
const padding = 22
const widest_pair = 900  // the most that the two pictures may take side by side

fn title(problem: Problem) -> Text { problem.title else "The chain rule, path by path" }

fn remark(text: Str) -> Drawing { typeset.words(text, 16, palette.muted, :italic) }

fn header(heading: Str, note: Str) -> Drawing {
  drawing.column([typeset.words(heading, 20, palette.ink), remark(note)], gap: 0)
}

fn section(heading: Str, note: Str, take body: Drawing) -> Drawing {
  drawing.column([header(heading, note), body], gap: 12)
}

fn counted(terms: [Term]) -> Text { terms.size.with_noun("path", "paths") }

fn steps(problem: Problem, terms: [Term]) -> Drawing {
  proved require paths.is_bundle(terms)

  if terms.is_empty() {
    note = "Each one goes through a variable that is held fixed, so there is nothing to add."
    return section("No path is left", note, rule_lines.expanded(problem, terms))
  }

  is_any_held = problem.variables.any(variable => variable.is_held)
  found = if is_any_held {
    "Skip those that go through a held variable. That leaves {counted(terms)}."
  } else if terms.size == 1 {
    "There is just one."
  } else {
    "There are {counted(terms)}."
  }

  multiply = section("1. Multiply along each path", found, rule_lines.path_list(problem, terms))
  add = section(
    "2. Add the paths",
    if notation.of_question(problem).kept_still.is_empty() {
      "Each path gives exactly one term."
    } else {
      "Each path gives exactly one term. A subscript names what stays constant."
    },
    rule_lines.expanded(problem, terms),
  )
  heading = "3. Pull out common factors"
  shorten = if factoring.shorter_form(terms) is some(form) {
    section(
      heading,
      "Multiply this out, and you get the same {terms.size} terms.",
      rule_lines.factored(problem, form),
    )
  } else {
    section(
      heading,
      "No two terms share a factor, so the sum above is already the short form.",
      Drawing {},
    )
  }

  drawing.column([multiply, add, shorten], gap: 30)
}

fn given(problem: Problem) -> List<Drawing> {
  var sections = List<Drawing>()
  if not problem.givens.formulas.is_empty() {
    note = "Each gives a function in terms of its inputs."
    var body = worked_lines.formulas(problem)
    constants = problem.givens.constants.keys()
    if not constants.is_empty() {
      body = drawing.column([body, worked_lines.constants(constants)], gap: 10)
    }

    sections.push(section("The formulas", note, body))
  }

  if not problem.givens.point.is_empty() {
    sections.push(
      section("The point", "This is where to work it out.", worked_lines.point(problem))
    )
  }

  sections
}

// These are numbered on from the `done` steps before them.
fn worked_steps(problem: Problem, terms: [Term], worked: Working, done: Int) -> List<Drawing> {
  var parts = List<(Text, Text, Drawing)>()
  if not worked.values.is_empty() {
    note = "Values are shown to six significant digits."
    parts.push(("Work out each formula at the point", note, worked_lines.values(worked.values)))
  }

  if not worked.branches.is_empty() {
    lines = worked_lines.branches(problem, terms, worked.branches)
    parts.push(("Differentiate each branch", "Keep the function's other inputs still.", lines))
  }

  if worked.substituted is some(products) {
    note = "Each term keeps its path's number."
    parts.push(("Put the derivatives in", note, worked_lines.substituted(problem, products)))
  }

  if worked.total is some(total) {
    line = worked_lines.totaled(problem, worked.numbers else [], total)
    parts.push(("Find the total", "It comes from the values before they are rounded.", line))
  }

  var sections = List<Drawing>()
  for at, (heading, note, body) in take parts {
    sections.push(section("{done + at + 1}. {heading}", note, body))
  }

  sections
}

// Sets a picture below its heading, on a panel that has at least this much room for it.
fn panel(take heading: Drawing, take picture: Drawing, width: Int, height: Int) -> Drawing {
  var content = heading
  top = content.height + 14
  content.width = max(content.width, max(picture.width, width))
  content.height = top + height
  content.place(picture, (content.width - picture.width) / 2, top)
  plate = Plate {
    width: content.width + 2 * padding,
    height: content.height + 2 * padding,
    radius: 10,
    fill: palette.panel,
    border: palette.border,
  }

  drawing.on_plate(content, plate)
}

// The two pictures are side by side if they're narrow, and otherwise one above the other.
fn pictures(problem: Problem, terms: [Term]) -> Drawing {
  layouts = [network.layout(problem, terms), tree.layout(problem, terms)]
  linked = diagram.draw(layouts[0])
  unfolded = diagram.draw(layouts[1])
  is_stacked = linked.width + unfolded.width > widest_pair
  width = if is_stacked { max(linked.width, unfolded.width) } else { 0 }
  height = if is_stacked { 0 } else { max(linked.height, unfolded.height) }
  var panels = List<Drawing>()
  panels.push(panel(header("The network", "Each variable appears once."), linked, width, height))
  panels.push(panel(header("The tree", "Each route is drawn in full."), unfolded, width, height))
  both = if is_stacked {
    drawing.column(panels, gap: padding)
  } else {
    drawing.row(panels, gap: padding)
  }

  drawing.column([both, legend.draw(problem, layouts)], gap: 14)
}

fn page(problem: Problem, worked: Working? = none) -> Drawing {
  terms = paths.terms(problem)
  var body = pictures(problem, terms)
  var sections = given(problem)
  sections.push(steps(problem, terms))
  if worked is some(lines) {
    sections.append(worked_steps(problem, terms, lines, done: if terms.is_empty() { 0 } else { 3 }))
  }

  body.place(drawing.column(sections, gap: 30), body.width + margin, padding)
  content = drawing.column([typeset.words(title(problem), 28, palette.ink), body], gap: 20)
  var whole = Drawing { width: content.width + 2 * margin, height: content.height + 2 * margin }
  whole.place(content, margin, margin)
  whole
}

pub fn as_svg(problem: Problem, worked: Working?) -> Text {
  svg.document(page(problem, worked), title(problem))
}
