import ./samples { problem_of }

fn expanded(text: Str) -> Text { chain_rule(problem_of(text)).lines()[0] }

test "a branch is partial just when its function has several inputs" {
  expect expanded("y on u; u on x; find dy/dx") == "dy/dx = dy/du · du/dx"
  expect expanded("z on x, y; x, y on t; find dz/dt") == "dz/dt = ∂z/∂x · dx/dt + ∂z/∂y · dy/dt"
  expect expanded("z on x, y; x on t; y on s, t; find dz/dt")
    == "∂z/∂t = ∂z/∂x · dx/dt + ∂z/∂y · ∂y/∂t"
  expect expanded("z on u; u on s, t; find dz/dt") == "∂z/∂t = dz/du · ∂u/∂t"
}

test "variables that are beside or below the question don't make it partial" {
  expect expanded("z on u; u on x; x on s, t; w on x, r; find dz/dx") == "dz/dx = dz/du · du/dx"
}

test "held variables are a subscript, and still count as inputs" {
  expect expanded("z on x, y; x, y on t; hold y; find dz/dt") == `(∂z/∂t)_{y} = ∂z/∂x · dx/dt`
  expect expanded("z on x, y; x, y on s, t; hold y; find dz/dt") == `(∂z/∂t)_{y,s} = ∂z/∂x · ∂x/∂t`
  expect expanded("z on x; x on t; hold x; find dz/dt") == `(∂z/∂t)_{x} = 0`
}

test "a direct branch is never written like the whole derivative, unless it's all of it" {
  expect expanded("z on x, t; x on t; find dz/dt") == "dz/dt = ∂z/∂x · dx/dt + ∂z/∂t"
  expect expanded("z on x, t; x on s, t; find dz/dt") == `(∂z/∂t)_{s} = ∂z/∂x · ∂x/∂t + (∂z/∂t)_{x}`
  expect expanded("z on x, t; find dz/dt") == "∂z/∂t = ∂z/∂t"
}
