import random
import ./legibility { flaw, reading }
import ./onlooker { Shape, as_drawn, lines_from, lines_of, panel_of, shapes_of, step_of }
import ./plain_text
import ./point
import ./sample_formulas
import ./samples { Sample, letters, problem_of }

fn page_reading(text: Str) -> Text { reading(page(problem_of(text))) }

test "the key lists just what the pictures use" {
  expect page_reading("z on x, y; x, y on t; find dz/dt").contains("2on one path1. Multiply")
  expect page_reading("z on x, y, s; x, y on u; u on p, t; p on t; hold y; find dz/dt")
    .contains("on one pathon several pathson no pathleft outheld fixed1. Multiply")
}

test "the page says when there's nothing to factor, or nothing to add" {
  expect page_reading("z on x, y; x, y on t; find dz/dt").ends_with("already the short form.")
  expect page_reading(samples.diamonds).contains("you get the same 4 terms")
  blocked = page_reading("{samples.diamonds}; hold u")
  expect blocked.contains("No path is left") and blocked.ends_with("∂z∂tu=0")
}

// Expects steps 2 and 3 to show the printed formulas, with every parenthesis and subscript.
fn expect_printed_formulas(problem: Problem) {
  text = plain_text.chain_rule(problem)
  if text.ends_with("= 0\n") { return }

  sheet = page(problem)
  drawn = [2, 3].map(step => lines_of(step_of(sheet, step)).join(""))
  expect drawn.filter(formula => not formula.is_empty()) == text.lines().map(line => as_drawn(line))
}

test "the page's formulas read just as the printed ones do" (sample: Sample) {
  expect_printed_formulas(sample.problem() else return)
}

test "the page has the printed formulas with subscripts, long names and parentheses over lines" {
  text = each(
    samples.diamonds,
    samples.long_names,
    samples.tangled,
    "z on x1, y', t; x1 on y', s_2, t; y' on t; find dz/dt",
  )
  expect_printed_formulas(problem_of(text))
}

test "each path is listed with its own product, and is numbered in the sum" (sample: Sample) {
  problem = sample.problem() else return
  if sample.paths().is_empty() { return }

  sheet = page(problem)
  text = plain_text.chain_rule(problem)
  products = text.lines()[0].cut_text(" = ").1?.split_text(" + ").list() else panic("it has an =")
  routes = sample.paths().map(path => path.map(stop => letters[stop]).join("→"))
  expect lines_of(step_of(sheet, 1))
    == List.filled_by(routes.size, at => "_{at + 1}{routes[at]}{as_drawn(products[at])}")
  expect routes.size == 1 or reading(step_of(sheet, 1)).contains(" {routes.size} paths.")

  sum = step_of(sheet, 2)
  numbers = shapes_of(sum)
  expect numbers.map(number => number.text) == List.filled_by(routes.size, at => "{at + 1}")
  for at, number in numbers {
    expect number.fill == palette.of_path(at) and onlooker.color_above(sum, number) == number.fill
  }
}

fn takes(route: [Int], function: Int, input: Int) -> Bool {
  route.find(function) is some(at) and route.get(at + 1) == input
}

test "the drawn network has a labeled line for each dependency, and no other" (sample: Sample) {
  picture = panel_of(page(sample.problem() else return), "The network")
  shapes = shapes_of(picture)
  all = List.filled_by(letters.size, variable => variable)
  listed = all.filter(a => all.any(b => sample.depends(a, b) or sample.depends(b, a)))
  expect shapes.map(shape => shape.text).sorted() == listed.map(variable => letters[variable])
  for shape in shapes {
    function = letters.find(shape.text) else panic("it's a variable")
    expect shape.is_square == sample.holds(function)
    lines = lines_from(picture, shapes, shape).sorted_by(line => line.end.text[..])
    inputs = sample.inputs(function).sorted()
    expect lines.map(line => line.end.text) == inputs.map(input => letters[input])
    for at, input in inputs {
      is_used = sample.paths().any(path => takes(path, function, input))
      is_on_the_way =
        sample.routes().any(route => route.has(samples.wanted) and takes(route, function, input))
      expect lines[at].labels == sample.label(function, input)
      expect lines[at].pen.is_dashed == (is_on_the_way and not is_used)
      expect (lines[at].pen.weight > 2.0) == is_used
    }
  }
}

// Each way down a drawn tree, as in "a da/db b db/dg g", with any number and its color.
fn drawn_routes(picture: Drawing, shapes: [Shape], from: Shape) -> List<Text> {
  var routes = List<Text>()
  for line in lines_from(picture, shapes, from) {
    if onlooker.number_below(shapes, line.end) is some(number) {
      expect line.pen.color == number.fill
    }

    for rest in drawn_routes(picture, shapes, line.end) {
      routes.push("{from.text} {line.labels} {rest}")
    }
  }

  if not routes.is_empty() { return routes }
  number = onlooker.number_below(shapes, from) else return [from.text]
  ["{from.text} #{number.text} {number.fill}"]
}

test "the drawn tree has each route in full, and numbers those that are terms" (sample: Sample) {
  picture = panel_of(page(sample.problem() else return), "The tree")
  shapes = shapes_of(picture)
  expected = sample.routes().map(route => {
    var text = "a"
    for at in 1..route.size {
      text.add(" {sample.label(route[at - 1], route[at])} {letters[route[at]]}")
    }

    if sample.paths().find(route) is some(path) { text.add(" #{path + 1} {palette.of_path(path)}") }
    text
  })

  expect drawn_routes(picture, shapes, shapes[0]) == expected
}

test "nothing on a page is covered or cut off" (sample: Sample) {
  problem = sample.problem() else return
  expect flaw(page(problem)) is none
}

test "nothing is covered or cut off on a page with long names, a long title or many terms" {
  text = each(
    samples.long_names,
    "z on t; find dz/dt; title {"A very long title. ".repeat(20)}",
    samples.tangled,
    "y_q on g_j, p_y, t; g_j, p_y on t, s_g; hold g_j; find dy_q/dt",
  )
  expect flaw(page(problem_of(text))) is none
}

fn worked_page(problem: Problem) -> Drawing {
  page(problem, working.of(problem, point.of(problem)))
}

const exercise = "z = x^2*y; x = 3 - t; y on t; find dz/dt; at t = 2, y = 1/4, dy/dt = -10^7"

test "the page has the formulas, the point and each worked line" {
  sheet = worked_page(problem_of(exercise))
  expect reading(sheet).contains("its inputs.z=x2yx=3−tThe point")
  expect reading(sheet).contains("work it out.t=2y=14dydt=−1071. Multiply")
  expect reading(step_of(sheet, 4)).ends_with(".z=0.25x=1")
  expect reading(step_of(sheet, 5)).ends_with(".∂z∂x=2xy=0.5dxdt=−1∂z∂y=x2=1")
  expect reading(step_of(sheet, 6)).ends_with(".dzdt=2xy·(−1)1+x2·dydt2")
  expect reading(step_of(sheet, 7)).ends_with(".dzdt=0.5·(−1)1+1·(−1×107)2=−1×107")
}

test "a worked term is all in its path's color, above its number" {
  line = step_of(worked_page(problem_of(exercise)), each(6, 7))
  numbers = shapes_of(line).filter(shape => not shape.is_square)
  expect numbers.map(number => (number.text, number.fill))
    == [("1", palette.of_path(0)), ("2", palette.of_path(1))]

  texts = line.marks.filter_map(mark => if mark is :lettering(text) { text } else { none })
  signs = texts.filter(text => text.text is "=" | "+").map(text => text.start.x) + [line.width]
  for path, number in numbers {
    expect signs[path] < number.top.x < signs[path + 1]
    for text in texts {
      if text.slant == :italic and text.size == 16 { continue }  // the heading's note
      if signs[path] < text.start.x < signs[path + 1] and text.start.y < number.top.y {
        expect text.color == number.fill
      }
    }
  }
}

test "the total stands out, even where the text leaves it out as a repeat" {
  (text, total) = each(
    ("z = x*t; x = t; find dz/dt; at t = 4", "8"),
    ("y = x^2; find dy/dx; at x = 3", "6"),
    ("z = x^2; x = t; hold x; find dz/dt; at t = 2", "0"),
  )
  marked = shapes_of(worked_page(problem_of(text))).filter(shape => shape.fill == palette.highlight)
  expect marked.map(shape => shape.text) == [total]
}

test "with no point, the page ends with the derivatives" {
  expect reading(worked_page(problem_of("z = x*t; x = s + t; find dz/dt")))
    .ends_with("∂z∂ts=t·11+x2")
  expect reading(worked_page(problem_of("y = x^3; find dy/dx"))).ends_with("dydx=3x21")
}

test "nothing on a worked page is covered or cut off, and it has no * or ^" (seed: u64) {
  var rng = random.new(seed)
  top = sample_formulas.defined_expression(edit rng, depth: 4)
  inner = "{sample_formulas.defined_expression(edit rng, depth: 3)}".replace("y", "g_j")
  listed = "z on x, y; z = {top} + x; y = {inner} - g_j; x on g_j; find dz/dg_j"
  problem = problem_of("{listed}; at x = 1/3, g_j = sqrt(2), dx/dg_j = -2^-30")
  sheet = worked_page(problem) catch _ { worked_page(problem_of(listed)) }
  expect flaw(sheet) is none
  expect not reading(sheet).has('*') and not reading(sheet).has('^')
}

const gas = "constant R; P = n*R*T/V; T, V on t; constants n, R; hold T; find dP/dt"

test "the constants are beside the formulas, in the order that they were given" {
  expect reading(worked_page(problem_of("{gas}; at n = 2, R = 8, T = 3, V = 4, dV/dt = 1")))
    .contains("its inputs.P=nRTVConstants:R,nThe pointThis is where to work it out.n=2R=8")
  expect reading(worked_page(problem_of("y = L*x; constant L; find dy/dx")))
    .contains("y=LxConstant:L1. Multiply")
}

test "the pictures are those of the list with no constants" {
  heading = each("The network", "The tree")
  drawn = panel_of(worked_page(problem_of(gas)), heading)
  expect drawn.marks
    == panel_of(page(problem_of("P on T, V; T, V on t; hold T; find dP/dt")), heading).marks
  expect not reading(drawn).has('R')
}

test "many constants go on to more lines, and none is covered or cut off" {
  many = List.filled_by(40, at => "k{at}")
  sheet = worked_page(problem_of("z = t+{many.join("+")}; constants {many.join(",")}; find dz/dt"))
  expect reading(sheet).contains("Constants:{many.join(",")}1. Multiply")
  expect flaw(sheet) is none
  expect sheet.width <= worked_page(problem_of("z = t{"+1".repeat(90)}; find dz/dt")).width + 50
}
