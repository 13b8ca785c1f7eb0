# Prints a desk in which each track is routed to every subgroup and sent to every monitor mix.
# The scripts that use it set tracks, groups and auxes with -v.
BEGIN {
  print "add main M"
  for (g = 0; g < groups; g++) { print "add group G" g; print "route G" g " M"; all = all " G" g }
  for (a = 0; a < auxes; a++) print "add aux A" a
  for (t = 0; t < tracks; t++) {
    print "add track T" t
    print "route T" t all
    for (a = 0; a < auxes; a++) print "send T" t " A" a " -6 pre"
  }
}
