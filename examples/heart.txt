.....................
.....................
.....................
.....###.....###.....
....#####...#####....
...#######.#######...
...###############...
...###############...
...###############...
....#############....
.....###########.....
......#########......
.......#######.......
........#####........
.........###.........
..........#..........
.....................
.....................
.....................
