// Four flights land within minutes, and share a checkpoint that's one meter wide.
gate Oslo   at A closes 10:13
gate Rome   at B closes 10:15
gate Lisbon at C closes 10:18
gate Athens at D closes 10:25

wave UA12  at a from 10:00 to 10:07  Oslo=120 Rome=90 Athens=60
wave SQ26  at b from 10:01 to 10:09  Rome=140 Lisbon=110 Athens=80
wave EK45  at c from 10:03 to 10:11  Oslo=110 Lisbon=130 Athens=70
wave AC872 at d from 10:05 to 10:11  Oslo=60 Rome=80 Lisbon=100

// Doors are shut unless they're opened.
door east  at 1
door staff at 2

floor
#####aa###############bb#######################cc###############dd######
#......................................................................#
#......................................................................#
#......................................................................#
#......................................................................#
###..#########################......####################################
###..#########################......####################################
###..#############..............................########################
###..#############..............................########################
###..#############.....##................##.....########################
###..#############.....##................##.....########################
###22#############..............................########################
###..#############..............................########################
###..#############..............................########################
###..###########################.###########11##########################
###..###########################.###########..##########################
###..###########################.###########..##########################
#......................................................................#
#......................................................................#
#...........########...............................########............#
#...........########...............................########............#
#......................................................................#
#......................................................................#
####AA####################BB##################CC##################DD####
