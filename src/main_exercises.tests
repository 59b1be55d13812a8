// Runs the real main on whole exercises, and checks all that it prints.
import server/scenarios
import ./main { expect_refusal, expect_text }

test "a variable may be held constant" with scenarios {
  expect_text(
    "'z on x, y, and u' 'x and y, u depend on t' 'hold u and y constant' 'find dz/dt'",
    "(∂z/∂t)_\{y,u} = ∂z/∂x · dx/dt\n",
  )
}

test "names that are only similar may be used together" with scenarios {
  expect_text(
    "'c on p, rho' 'p on v' 'rho on nu' 'v, nu on Tau' 'find dc/dTau'",
    "dc/dΤ = ∂c/∂p · dp/dv · dv/dΤ + ∂c/∂ρ · dρ/dν · dν/dΤ\n",
  )
}

test "with formulas and no point, the derivatives are put in" with scenarios {
  printed = """
    ∂w/∂θ = ∂w/∂x · ∂x/∂θ + ∂w/∂y · ∂y/∂θ
    ∂x/∂θ = -r*sin(θ)
    ∂y/∂θ = r*cos(θ)
    ∂w/∂θ = ∂w/∂x · (-r*sin(θ)) + ∂w/∂y · r*cos(θ)\n
    """
  expect_text("'w on x, y' 'x = r*cos(theta)' 'y = r*sin(theta)' 'find dw/dtheta'", printed)
}

test "a word that's listed is accepted, and one letter needs no listing" with scenarios {
  printed = """
    ∂P/∂t = ∂P/∂price · dprice/dt + ∂P/∂q · dq/dt
    ∂P/∂price = q
    ∂P/∂q = price
    ∂P/∂t = q · dprice/dt + price · dq/dt\n
    """
  expect_text(
    "'P = price*q - cost + theta*x1' 'price, q on t' 'constant cost' 'find dP/dt'",
    printed,
  )
}

test "an exercise is worked out at a point" with scenarios {
  printed = """
    dz/dt = ∂z/∂x · dx/dt + ∂z/∂y · dy/dt
    z = 144
    x = 6
    y = 4
    ∂z/∂x = 2*x*y = 48
    dx/dt = 3
    ∂z/∂y = x^2 = 36
    dy/dt = 2*t = 4
    dz/dt = 2*x*y · 3 + x^2 · 2*t
    dz/dt = 48 · 3 + 36 · 4 = 288\n
    """
  expect_text("'z = x^2*y' 'x = 3*t' 'y = t^2' 'find dz/dt' 'at t = 2'", printed)
}

test "rates stand in for formulas" with scenarios {
  printed = """
    dA/dt = ∂A/∂w · dw/dt + ∂A/∂h · dh/dt
    A = 10
    ∂A/∂w = h = 2.5
    ∂A/∂h = w = 4
    dA/dt = h · dw/dt + w · dh/dt
    dA/dt = 2.5 · 0.333333 + 4 · (-2) = -7.16667\n
    """
  expect_text(
    "'A = w*h' 'w, h on t' 'find dA/dt' 'at w = 4, h = 2.5, dw/dt = 1/3' 'at ∂h/∂t = -2'",
    printed,
  )
}

test "a held variable keeps its value" with scenarios {
  printed = """
    (∂z/∂t)_\{w} = ∂z/∂x · dx/du · du/dt + ∂z/∂y · dy/du · du/dt
    (∂z/∂t)_\{w} = (∂z/∂x · dx/du + ∂z/∂y · dy/du) · du/dt
    z = 9.8696
    x = 0
    y = -1
    w = 9.8696
    u = 3.14159
    ∂z/∂x = y = -1
    dx/du = cos(u) = -1
    du/dt = 2
    ∂z/∂y = x = 0
    dy/du = -sin(u) = 0
    (∂z/∂t)_\{w} = y · cos(u) · 2 + x · (-sin(u)) · 2
    (∂z/∂t)_\{w} = (-1) · (-1) · 2 + 0 · 0 · 2 = 2\n
    """
  expect_text(
    "'z = x*y + w' 'x = sin(u)' 'y = cos(u)' 'w = u^2' 'u = 2*t' 'hold w' 'find dz/dt' 'at t = pi/2'",
    printed,
  )
}

test "a derivative that's 0 is put in too, and a large value has a power of ten" with scenarios {
  printed = """
    dz/dt = ∂z/∂y · dy/dt + ∂z/∂x · dx/dt
    z = -70756
    x = 266
    y = 1.2026*10^6
    ∂z/∂y = 0
    dy/dt = exp(t) = 1.2026*10^6
    ∂z/∂x = -2*x = -532
    dx/dt = 2*t + 5 = 33
    dz/dt = 0 · exp(t) + (-2*x) · (2*t + 5)
    dz/dt = 0 · 1.2026*10^6 + (-532) · 33 = -17556\n
    """
  expect_text(
    "'z on y, x' 'z = -x^2' 'x = t^2 + 5*t' 'y = exp(t)' 'find dz/dt' 'at t = 14'",
    printed,
  )
}

test "a derivative whose exact numbers have hundreds of digits is worked out" with scenarios {
  printed = """
    dy/dx = dy/dx
    y = 92.0387
    dy/dx = 1/g^21 = 0.920387\n
    """
  expect_text(
    "'y = x{"/g".repeat(21)}' 'constant g' 'find dy/dx' 'at x = 100, g = 1.003958333333333'",
    printed,
  )
  expect_refusal(
    "--text 'y = x{"*10^16".repeat(20)}' 'find dy/dx' 'at x = 0'",
    "at this point, dy/dx is too large to work out",
  )
}

test "a constant keeps its letter, but isn't an input" with scenarios {
  printed = """
    dy/dt = dy/dx · dx/dt
    y = 8
    dy/dx = -x/sqrt(L^2 - x^2) = -0.75
    dy/dt = (-x/sqrt(L^2 - x^2)) · dx/dt
    dy/dt = (-0.75) · 2 = -1.5\n
    """
  expect_text(
    "'y = sqrt(L^2 - x^2)' 'x on t' 'constant L' 'find dy/dt' 'at L = 10, x = 6, dx/dt = 2'",
    printed,
  )
}

test "with no point, a constant needs no value" with scenarios {
  printed = """
    dP/dt = ∂P/∂T · dT/dt + ∂P/∂V · dV/dt
    ∂P/∂T = n*R/V
    ∂P/∂V = -n*R*T/V^2
    dP/dt = n*R/V · dT/dt + (-n*R*T/V^2) · dV/dt\n
    """
  expect_text("'constants n and R' 'P = n*R*T/V' 'T, V on t' 'find dP/dt'", printed)
}

test "a constant is in no subscript" with scenarios {
  printed = """
    (∂P/∂t)_\{T} = ∂P/∂V · dV/dt
    P = 49.86
    ∂P/∂V = -n*R*T/V^2 = -0.4986
    (∂P/∂t)_\{T} = (-n*R*T/V^2) · dV/dt
    (∂P/∂t)_\{T} = (-0.4986) · 0.2 = -0.09972\n
    """
  expect_text(
    "'P = n*R*T/V' 'T, V on t' 'hold T' 'find dP/dt' 'at n = 2, R = 8.31, T = 300, V = 100, dV/dt = 0.2' 'constant n, R'",
    printed,
  )
}

test "a formula may use constants that 'on' doesn't list" with scenarios {
  printed = """
    dz/dt = ∂z/∂y · dy/dt + ∂z/∂x · dx/dt
    ∂z/∂y = k*x
    dy/dt = a*cos(t)
    ∂z/∂x = k*y
    dx/dt = -a*sin(t)
    dz/dt = k*x · a*cos(t) + k*y · (-a*sin(t))\n
    """
  expect_text(
    "'z on y, x' 'z = k*x*y' 'constant a' 'x = a*cos(t)' 'y = a*sin(t)' 'constants k' 'find dz/dt'",
    printed,
  )
}

test "with no formula, e and pi are variables" with scenarios {
  printed = """
    dz/dt = ∂z/∂x · dx/du · ∂u/∂π · dπ/dt + ∂z/∂x · dx/du · ∂u/∂q · dq/dt + ∂z/∂e · de/du · ∂u/∂π · dπ/dt + ∂z/∂e · de/du · ∂u/∂q · dq/dt
    dz/dt = (∂z/∂x · dx/du + ∂z/∂e · de/du) · (∂u/∂π · dπ/dt + ∂u/∂q · dq/dt)\n
    """
  input = "# A comment\r\nz on x, e\r\nx, e on u\r\n\r\nu on pi, q\r\npi, q on t\r\n"
  expect_text("-f - 'find dz/dt'", printed, input)
}

test "a subscript has a formula's other variables, but not the constant before them"
    with scenarios {
  printed = """
    (∂z/∂t)_\{s,r} = ∂z/∂x · ∂x/∂t + (∂z/∂t)_\{x}
    x = 25
    z = 100
    ∂z/∂x = t = 4
    ∂x/∂t = k*s = 6
    (∂z/∂t)_\{x} = x = 25
    (∂z/∂t)_\{s,r} = t · k*s + x
    (∂z/∂t)_\{s,r} = 4 · 6 + 25 = 49\n
    """
  expect_text(
    "'x = k*s*t + r' 'z = x*t' 'find dz/dt' 'constant k' 'at k = 2, r = 1, s = 3, t = 4'",
    printed,
  )
}

test "the total stands alone if its numbers have just been given" with scenarios {
  printed = """
    dz/dt = dz/dx · dx/dt
    z = 6
    x = 3
    dz/dx = 2
    dx/dt = 3
    dz/dt = 2 · 3
    dz/dt = 6\n
    """
  expect_text("'z = 2*x' 'x = 3*t' 'find dz/dt' 'at t = 1'", printed)
}

test "with every path blocked, the values are given and the 0 isn't repeated" with scenarios {
  printed = """
    (∂z/∂t)_\{x} = 0
    z = 0
    x = 1*10^6\n
    """
  expect_text("'z = cos(pi*x)' 'x = t + 0.5' 'hold x' 'find dz/dt' 'at t = 999999'", printed)
}

test "a rate is one branch's, even when it's typed with d" with scenarios {
  printed = """
    dP/dt = dP/dT · ∂T/∂h · dh/dt + dP/dT · ∂T/∂t
    dP/dt = dP/dT · (∂T/∂h · dh/dt + ∂T/∂t)
    P = 600
    dP/dT = 2
    dP/dt = 2 · ∂T/∂h · dh/dt + 2 · ∂T/∂t
    dP/dt = 2 · (-0.5) · 2 + 2 · (-1) = -4\n
    """
  point = "at T = 300, dT/dt = -1, dT/dh = -0.5, dh/dt = 2"
  expect_text("'P = 2*T' 'T on h, t' 'h on t' 'find dP/dt' '{point}'", printed)
}

test "holding a computed variable only leaves out its paths" with scenarios {
  printed = """
    (∂z/∂r)_\{y,s} = ∂z/∂x · ∂x/∂r
    ∂z/∂x = 1
    ∂x/∂r = 1
    (∂z/∂r)_\{y,s} = 1 · 1\n
    """
  expect_text("'z = x + y' 'x = r + s' 'y = r - s' 'hold y' 'find dz/dr'", printed)
}
