// Explains the kinds of lines and shapes that a worksheet's pictures use, and no others.
import ./diagram { Diagram, Role }
import ./drawing { Drawing, Point }
import ./palette
import ./problem { Problem }
import ./typeset

fn entry(take sample: Drawing, meaning: Str) -> Drawing {
  drawing.row([sample, typeset.words(meaning, 16, palette.muted)], gap: 8)
}

fn line_entry(role: Role, meaning: Str) -> Drawing {
  line = drawing.line(Point { x: 1, y: 1 }, Point { x: 32, y: 1 }, role.pen())
  entry(Drawing { width: 33, height: 2, marks: [line] }, meaning)
}

pub fn draw(problem: Problem, pictures: [Diagram]) -> Drawing {
  roles = pictures.flat_map(
    rows => rows.flat_map(row => row.flat_map(cell => cell.links.map(link => link.role)))
  )
  var entries = List<Drawing>()
  if roles.first_where(role => role is :in_one_term(_)) is some(role) {
    entries.push(line_entry(role, "on one path"))
  }

  if roles.has(:in_several_terms) {
    entries.push(line_entry(:in_several_terms, "on several paths"))
  }

  if roles.has(:aside) { entries.push(line_entry(:aside, "on no path")) }
  if roles.has(:blocked) { entries.push(line_entry(:blocked, "left out")) }
  if problem.variables.any(variable => variable.is_held) {
    entries.push(entry(diagram.held_shape(Drawing {}, side: 16), "held fixed"))
  }

  drawing.row(entries, gap: 28)
}
