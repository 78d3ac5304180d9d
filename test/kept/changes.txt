# What the shows in this folder were given, after `init --power 0.25,3 --saturation 0.5,2`.
add a
add b
add café
add d
# Ten different values, with a negative zero, the smallest float and the bounds themselves.
set a --slope 1.1,-2.5,1e300 --offset -0,5e-324,0.1 --power 0.25,3,1.3 --saturation 2
# An amount of zero, of either sign, leaves a negative zero alone.
adjust a --slope 0.2,2.5,1 --power 0.1,-0.7,0
adjust a --offset -0,5e-324,0.2 --saturation -0.3
# Sums that are halfway between two floats, and one that's just past halfway.
adjust b --slope 1.1102230246251565e-16,3.3306690738754696e-16,1.1102230246251568e-16
ripple a café --slope 0.1,0.2,0.3 --offset 0,1e-310,-0.7 --power 0.01,0.02,0.03 --saturation 0.1
ripple b d --offset 0.1,0.2,0.3 --saturation -0.5
revert a 3
ripple a a --saturation 0
revert a 5
