# Two bays in a row. The A standards are by the wall, and the B standards are outside.
standard A1 limit 4kN
standard B1 limit 4kN
standard A2 limit 4kN
standard B2 limit 4kN
standard A3 limit 4kN
standard B3 limit 4kN

bay west weight 1801N on A1:1 B1:1 A2:1 B2:1
bay east weight 1801N on A2:1 B2:1 A3:1 B3:1

deck west level 1 load 3kN
deck east level 1 load 3kN
deck east level 2 load 5kN on A2:2 B2:1 A3:2 B3:1  # bricks, stacked by the wall

tie level 2 load 150N on A2:1
