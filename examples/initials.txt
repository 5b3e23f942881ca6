.................................
.................................
.................................
.....####.............#######....
....######............########...
...###..###...........##....##...
...##....##.....#.....##....##...
...##....##.....#.....#######....
...########...#####...#######....
...########.....#.....##....##...
...##....##.....#.....##....##...
...##....##...........########...
...##....##...........#######....
.................................
.................................
.................................
