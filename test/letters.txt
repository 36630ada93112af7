What each character has to look like on the sheets, for test/letters.py. Every accent is here.
If you change the font, change its picture here by hand, and see that you can still read it.

A           B           C           D           E           F           G           H
....##....  #######...  ...#####..  #######...  #########   #########   ...#####..  ##......##
....##....  ########..  .########.  ########..  #########   #########   .########.  ##......##
...####...  ##.....##.  .##....###  ##....###.  ##.......   ##.......   .##....###  ##......##
...####...  ##.....##.  ##......##  ##.....###  ##.......   ##.......   ##......#.  ##......##
...####...  ##.....##.  ##........  ##......##  ##.......   ##.......   ##........  ##......##
..######..  ##....###.  ##........  ##......##  ##.......   ##.......   ##........  ##......##
..##..##..  ########..  ##........  ##......##  #######..   #######..   ##........  ##########
..##..##..  #########.  ##........  ##......##  #######..   #######..   ##...#####  ##########
.###..###.  ##......##  ##........  ##......##  ##.......   ##.......   ##...#####  ##......##
.########.  ##......##  ##........  ##......##  ##.......   ##.......   ##......##  ##......##
.########.  ##......##  ##......##  ##.....###  ##.......   ##.......   ##......##  ##......##
###....###  ##.....###  .##....###  ##....###.  ##.......   ##.......   .##....###  ##......##
##......##  #########.  .########.  ########..  #########   ##.......   .########.  ##......##
##......##  ########..  ...#####..  #######...  #########   ##.......   ...#####..  ##......##

I           J           K           L           M           N           O           P
########    ...######   ##......#.  ##.......   ##......##  ##......##  ..######..  ########..
########    ...######   ##.....##.  ##.......   ##......##  ###.....##  .########.  #########.
...##...    .......##   ##....##..  ##.......   ###....###  ###.....##  ###....###  ##.....###
...##...    .......##   ##...##...  ##.......   ###....###  ####....##  ##......##  ##......##
...##...    .......##   ##..##....  ##.......   ####..####  #####...##  ##......##  ##......##
...##...    .......##   ##.##.....  ##.......   ##########  ##.##...##  ##......##  ##......##
...##...    .......##   ######....  ##.......   ##.####.##  ##.###..##  ##......##  ##.....###
...##...    .......##   ###.##....  ##.......   ##.####.##  ##..###.##  ##......##  #########.
...##...    .......##   ##...##...  ##.......   ##..##..##  ##...##.##  ##......##  ########..
...##...    ##.....##   ##...###..  ##.......   ##......##  ##...#####  ##......##  ##........
...##...    ##.....##   ##....##..  ##.......   ##......##  ##....####  ##......##  ##........
...##...    ###...###   ##.....##.  ##.......   ##......##  ##.....###  ###....###  ##........
########    .#######.   ##.....###  #########   ##......##  ##.....###  .########.  ##........
########    ..#####..   ##......##  #########   ##......##  ##......##  ..######..  ##........

Q           R           S           T           U           V           W           X
..######..  ########..  ..######..  ##########  ##......##  ##......##  ##......##  ##......##
.########.  #########.  .########.  ##########  ##......##  ##......##  ##......##  ###....###
###....###  ##.....###  .##....##.  ....##....  ##......##  ###....###  ##......##  .##....##.
##......##  ##......##  ##......#.  ....##....  ##......##  .##....##.  ##......##  .###..###.
##......##  ##......##  ###.......  ....##....  ##......##  .##....##.  ##......##  ..######..
##......##  ##......##  .###......  ....##....  ##......##  .###..###.  ##..##..##  ...####...
##......##  ##.....###  ..#####...  ....##....  ##......##  ..##..##..  .##.##.##.  ...####...
##......##  #########.  ....#####.  ....##....  ##......##  ..##..##..  .########.  ...####...
##...#..##  ########..  .......###  ....##....  ##......##  ..######..  .########.  ...####...
##...##.##  ##...##...  ........##  ....##....  ##......##  ...####...  .########.  ..######..
##...#####  ##....##..  ##......##  ....##....  ##......##  ...####...  .###..###.  .###..###.
###...####  ##.....##.  ###....###  ....##....  ###....###  ...####...  .###..###.  .##....##.
.#########  ##.....###  .########.  ....##....  .########.  ....##....  .###..###.  ###....###
..########  ##......##  ..######..  ....##....  ..######..  ....##....  .##....##.  ##......##

Y           Z           Ø           0           1           2           3           4
##......##  ##########  ..########  ..####..    ...##...    ..#####...  .########.  ......##..
##......##  ##########  .#########  .######.    ..###...    .########.  .########.  .....###..
.##....##.  .......##.  ###....###  ###..###    .####...    ###....##.  ......###.  .....###..
.###..###.  ......###.  ##....####  ##....##    #####...    ##......##  .....###..  ....####..
..##..##..  .....###..  ##...#####  ##....##    ...##...    ........##  ....###...  ...#####..
...####...  .....##...  ##...##.##  ##....##    ...##...    .......##.  ...#####..  ...##.##..
...####...  ....###...  ##..###.##  ##....##    ...##...    .......##.  ....#####.  ..##..##..
....##....  ...###....  ##.###..##  ##....##    ...##...    ......##..  .......###  .###..##..
....##....  ...##.....  ##.##...##  ##....##    ...##...    ....###...  ........##  .##...##..
....##....  ..###.....  #####...##  ##....##    ...##...    ...###....  ........##  ##########
....##....  .###......  ####....##  ##....##    ...##...    ..###.....  ##......##  .########.
....##....  .##.......  ###....###  ###..###    ...##...    .###......  ###....###  ......##..
....##....  ##########  #########.  .######.    ########    ##########  .########.  ......##..
....##....  ##########  ########..  ..####..    ########    ##########  ..######..  ......##..

5           6           7           8           9           &           ♥           ?
.########.  .....###..  ##########  ...####...  ..######..  ..####....  ..........  ..#####..
.########.  ...#####..  ##########  .########.  .########.  ..#####...  ..........  .#######.
.##.......  ..###.....  .......##.  .##....##.  ###....###  .##...##..  .########.  ###....##
.##.......  .###......  .......##.  .##....##.  ##......##  .##...##..  ##########  ##.....##
.##.......  .##.......  ......###.  .##....##.  ##......##  .###.##...  ##..##..##  .......##
.#######..  ########..  ......##..  .########.  ##......##  ..#####...  ##..##..##  ......###
.########.  #########.  ......##..  .########.  ###....###  ..####....  ###....###  ....####.
........##  ###....###  .....##...  .########.  .#########  .#####..##  .##....##.  ....##...
........##  ##......##  .....##...  ##......##  ..########  ###.###.##  .###..###.  ...##....
........##  ##......##  ....###...  ##......##  .......##.  ##...#####  ..######..  ....#....
##......##  ##......##  ....##....  ##......##  ......###.  ##....###.  ...####...  .........
###....###  ###....###  ....##....  ###....###  .....###..  ##....###.  ...####...  .........
.########.  .########.  ...##.....  .########.  ..#####...  .#########  ....##....  ...##....
..######..  ..######..  ...##.....  ..######..  ..###.....  ..####..##  ..........  ....#....

.           ,           '           -           :           !           ¡           ¿           Ó
...         ....        ..##        ........    ...         ##          ##          ....#....   ......#...
...         ....        ..##        ........    ...         ##          ##          ....##...   .....##...
...         ....        ..##        ........    ...         ##          ..          .........   ....##....
...         ....        ..##        ........    ###         ##          ..          .........   ..........
...         ....        .###        ........    ###         ##          ##          ....#....   ..........
...         ....        ###.        ........    ###         ##          ##          ....##...   .########.
...         ....        ....        .######.    ...         ##          ##          ...##....   ##########
...         ....        ....        ########    ...         ##          ##          .####....   ##......##
...         ....        ....        .######.    ...         ##          ##          ###......   ##......##
...         ..##        ....        ........    ###         ##          ##          ##.......   ##......##
...         ..##        ....        ........    ###         ..          ##          ##.....##   ##......##
###         .###        ....        ........    ###         ..          ##          ##....###   ##......##
###         ###.        ....        ........    ...         ##          ##          .#######.   .########.
###         ##..        ....        ........    ...         ##          ##          ..#####..   ..######..

À           É           Î           Ñ           Ü           Å           Š           Ç
...#......  .........   ........    ..........  ..........  ....##....  ..#....#..  ..######..
...##.....  ....##...   ..####..    ..###..##.  ..##..##..  ...#..#...  ..##..##..  .#########
....##....  ...##....   .##..##.    .##..###..  ..##..##..  ...#..#...  ...####...  ###.....##
..........  ...#.....   .#....#.    ..........  ..........  ....##....  ..........  ##........
..........  .#######.   .######.    ..........  ..........  ..........  ..........  ##........
....##....  #########   ########    ##......##  ##......##  ....##....  .########.  ##........
...####...  ########.   .######.    ####....##  ##......##  ...####...  .#########  ##........
...####...  ##.......   ...##...    #####...##  ##......##  ...####...  ###.....#.  ##......##
..######..  #######..   ...##...    ##.###..##  ##......##  ..######..  .######...  .#########
..##..##..  #######..   ...##...    ##..###.##  ##......##  ..##..##..  ..#######.  .########.
.########.  ##.......   ...##...    ##...#####  ##......##  .########.  .......###  .....#....
.########.  ##.......   ...##...    ##....####  ##......##  .########.  ##......##  .....##...
##......##  #########   ########    ##.....###  .########.  ##......##  ##########  ....##....
##......##  #########   ########    ##......##  ..######..  ##......##  ..######..  ...##.....
