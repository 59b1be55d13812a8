# The radius grows and the height shrinks. Only their rates are known, and not their formulas.
title A melting cone

V = pi*r^2*h/3
r and h depend on t

find dV/dt
at r = 120, h = 140
at dr/dt = 1.8, dh/dt = -2.5
