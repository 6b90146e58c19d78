# One bay of three lifts. One lift is fully loaded at a time, and the one below it is half loaded.
standard A1 limit 3800N
standard B1 limit 3800N

bay west weight 1800N on A1:1 B1:1
deck west level 1 load 4kN group lift1 on A1:3 B1:1  # bricks, stacked by the wall
deck west level 2 load 3kN group lift2
deck west level 3 load 3kN group lift3

case top lift3:100% lift2:50%
case middle lift2:100% lift1:50%
case bottom lift1:100%
case idle
