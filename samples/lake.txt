# A lake lies between B and F.
#
#           D
#        C     E
#    A   B  ~  F   G
#        H     J
#           K
range 5
radio A -4 0
radio B 0 0
radio C 0 5
radio D 4 8
radio E 8 5
radio F 8 0
radio G 12 0
radio H 0 -5
radio K 4 -8
radio J 8 -5

send A to G at 0

# With D down, the way around is the south shore.
crash D from 11
send A to G at 12

# Once K has missed three of J's beacons, it forgets the last way across.
lose J to K from 20 until 60
send A to G at 40
