import scan
import ./samples { Sample, problem_of }

fn expanded(text: Str) -> Text { chain_rule(problem_of(text)).lines()[0] }

test "a branch is partial just when its function has several inputs" {
  expect expanded("y on u; u on x; find dy/dx") == "dy/dx = dy/du · du/dx"
  expect expanded("z on x, y; x, y on t; find dz/dt") == "dz/dt = ∂z/∂x · dx/dt + ∂z/∂y · dy/dt"
  expect expanded("z on x, y; x on t; y on s, t; find dz/dt")
    == "∂z/∂t = ∂z/∂x · dx/dt + ∂z/∂y · ∂y/∂t"
  expect expanded("z on u; u on s, t; find dz/dt") == "∂z/∂t = dz/du · ∂u/∂t"
}

test "variables that are beside or below the question don't make it partial" {
  expect expanded("z on u; u on x; x on s, t; w on x, r; find dz/dx") == "dz/dx = dz/du · du/dx"
}

test "held variables are a subscript, and still count as inputs" {
  expect expanded("z on x, y; x, y on t; hold y; find dz/dt") == `(∂z/∂t)_{y} = ∂z/∂x · dx/dt`
  expect expanded("z on x, y; x, y on s, t; hold y; find dz/dt") == `(∂z/∂t)_{y,s} = ∂z/∂x · ∂x/∂t`
  expect expanded("z on x; x on t; hold x; find dz/dt") == `(∂z/∂t)_{x} = 0`
}

test "a subscript leaves out what's behind a variable that it names" {
  expect expanded("z on x, y; x on t; y on s, t; hold y; find dz/dt")
    == `(∂z/∂t)_{y} = ∂z/∂x · dx/dt`
  expect expanded("z on x, y, w; x, y on t; w on s; hold y; find dz/dt")
    == `(∂z/∂t)_{y,w} = ∂z/∂x · dx/dt`
}

test "a direct branch is never written like the whole derivative, unless it's all of it" {
  expect expanded("z on x, t; x on t; find dz/dt") == "dz/dt = ∂z/∂x · dx/dt + ∂z/∂t"
  expect expanded("z on x, t; x on s, t; find dz/dt") == `(∂z/∂t)_{s} = ∂z/∂x · ∂x/∂t + (∂z/∂t)_{x}`
  expect expanded("z on x, t; x on t; hold x; find dz/dt") == `(∂z/∂t)_{x} = ∂z/∂t`
  expect expanded("z on x, t; find dz/dt") == "∂z/∂t = ∂z/∂t"
}

fn factored(text: Str) -> Text? {
  chain_rule(problem_of(text)).lines().get(1).map(line => "{line}")
}

test "common factors come out at the front, at the back and in the middle" {
  expect factored("w on z; z on x, y; x, y on t; find dw/dt")
    == "dw/dt = dw/dz · (∂z/∂x · dx/dt + ∂z/∂y · dy/dt)"
  expect factored("z on x, y; x, y on u; u on t; find dz/dt")
    == "dz/dt = (∂z/∂x · dx/du + ∂z/∂y · dy/du) · du/dt"
  expect factored(samples.diamonds)
    == "dz/dt = (∂z/∂x · dx/du + ∂z/∂y · dy/du) · (∂u/∂p · dp/dt + ∂u/∂q · dq/dt)"
  expect factored("z on t, x; x on u, t; u on t; find dz/dt")
    == "dz/dt = ∂z/∂t + ∂z/∂x · (∂x/∂u · du/dt + ∂x/∂t)"
}

test "there's no second line if nothing can be pulled out" {
  expect factored("z on x, y, t; x, y on t; find dz/dt") is none
  expect factored("z on x; x on t; find dz/dt") is none
  expect factored("z on x; x on t; hold x; find dz/dt") is none
}

test "there's a short form whenever two terms share a factor" (sample: Sample) {
  problem = sample.problem() else return
  branches = paths.terms(problem).flat_map(term => term)
  is_any_shared = Set.of(branches).size < branches.size
  expect chain_rule(problem).lines().size == if is_any_shared { 2 } else { 1 }
}

// Reads a printed sum as a student would, and multiplies it out. It also checks that no factor
// stands in two of a sum's parts, where it could have been pulled out.
fn read_sum(edit input: scan.Scanner, is_factored: Bool) -> List<List<Text>> {
  var sum = List<List<Text>>(), seen = Set<Text>()
  loop {
    var product: List<List<Text>> = [[]]
    loop {
      start = input.offset()
      var choices = List<List<Text>>()
      if input.eat("(") {
        choices = read_sum(edit input, is_factored)
        input.expect_token(")")
      } else {
        choices = [[input.eat_chars_while(c => c != ' ' and c != ')')]]
      }

      if is_factored and seen.has(input.text_since(start)) { panic("a common factor is left") }
      seen.add(input.text_since(start))
      product = product.flat_map(head => choices.map(tail => head + tail))
      if not input.eat(" · ") { break }
    }

    sum.append(product)
    if not input.eat(" + ") { return sum }
  }
}

fn read_terms(line: Str, is_factored: Bool) -> List<List<Text>> {
  (_, some(right_side)) = line.cut_text(" = ") else panic("it's an equation")
  var plain = "{right_side}"
  if plain.cut_text("(∂a/∂g)_") is (before, some(after)) {
    plain = "{before}∂a/∂g{after.cut('}').1 else panic("the subscript ends")}"
  }

  var input = scan.new(plain)
  terms = read_sum(edit input, is_factored)
  input.expect_end()
  terms
}

test "the printed short form multiplies out to the printed long form" (sample: Sample) {
  problem = sample.problem() else return
  text = chain_rule(problem)
  lines = text.lines()
  expect read_terms(lines[0], is_factored: false).sorted()
    == read_terms(lines[lines.size - 1], is_factored: true).sorted()
}

test "each printed term is a chain from a to g, with the right signs" (sample: Sample) {
  problem = sample.problem() else return
  text = chain_rule(problem)
  if text.ends_with("= 0\n") { return }

  terms = read_terms(text.lines()[0], is_factored: false)
  expect terms.size == paths.terms(problem).size and Set.of(terms).size == terms.size
  for term in terms {
    var at = 0
    for derivative in term {
      next = samples.letters.find(derivative.last_bytes(1)) else panic("it ends with a name")
      inputs = [1, 2, 3, 4, 5, 6, 7].count(input => sample.depends(at, input))
      sign = if inputs > 1 { "∂" } else { "d" }
      expect derivative == "{sign}{samples.letters[at]}/{sign}{samples.letters[next]}"
      expect sample.depends(at, next) and not sample.holds(next)
      at = next
    }

    expect at == samples.wanted
  }
}

test "the most tangled sample has all of its 32 terms in both forms" {
  problem = problem_of(samples.tangled)
  text = chain_rule(problem)
  [long, short] = text.lines() else panic("there are two forms")
  expect read_terms(long, is_factored: false).size == 32
  expect read_terms(long, is_factored: false).sorted() == read_terms(short, true).sorted()
}

test "no term is lost when a letter is typed in two ways" {
  expect expanded("z on x, \u{b5}; x, mu on t; find dz/dt")
    == "dz/dt = ∂z/∂x · dx/dt + ∂z/∂μ · dμ/dt"
  expect expanded("z on x, 𝑦; x, y on t; find dz/dt") == "dz/dt = ∂z/∂x · dx/dt + ∂z/∂y · dy/dt"
}

test "routes that give no term don't hold up the answer" {
  var forks = "z on t, a0; find dz/dt"
  for at in 0..40 {
    forks.add("; a{at} on b{at}, c{at}; b{at}, c{at} on a{at + 1}")
  }

  expect expanded(forks) == "∂z/∂t = ∂z/∂t"
  expect expanded("{forks}; a40 on t; hold a40") == `(∂z/∂t)_{a_40} = (∂z/∂t)_{a_0}`
}
