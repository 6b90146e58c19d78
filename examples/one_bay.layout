# One bay on four standards. The A standards are by the wall.
standard A1 limit 2kN
standard B1 limit 2kN
standard A2 limit 2kN
standard B2 limit 2kN

bay west weight 1800N on A1:1 B1:1 A2:1 B2:1       # shared equally
deck west level 1 load 4kN on A1:2 B1:1 A2:2 B2:1  # bricks, stacked by the wall
tie level 2 load 400N on A2:1
