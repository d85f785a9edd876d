# The cards of a small load flow study.

record bus width=28
  literal 1-2 B
  integer bus 3-6
  text name 7-14
  number kv 15-18
  number vmin 19-23 implied=4
  number vmax 24-27 implied=2
  limits vmin vmax

record gen width=28
  literal 1-2 G
  integer bus 3-6
  number pmin 7-10
  number p 11-15
  number pmax 16-19
  number qmax 20-23 allow-clamp
  number share 24-27 implied=4
  limits pmin p pmax
  sum share by=plant total=1

record line width=28
  literal 1-2 L
  integer bus 3-6
  integer to 7-10
  number r 11-16 implied=6
  number x 17-22 implied=5 exponent=En,+n

record end width=4
  literal 1-4 -999
