# Time reaches the volume by three routes, two of which go through the height.
title A rising weather balloon

V depends on P and T
P depends on h
T depends on h and t
h depends on t

find dV/dt
