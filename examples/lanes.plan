gate Oslo at A closes 10:03
gate Rome at B closes 10:06
wave UA12 at a from 10:00 to 10:02 Oslo=320 Rome=200  // Passengers for each gate.
door lane at 1 open
door staff at 2
floor
..aaaaa..
.........
.........
##1#.#2##
.........
AAAA.BBBB
