# Frame 5 waits through a loss, on threads that run in loops named Loop.
thread 1 Browser
thread 2 Main
thread 3 Raster

packet 1 reset
10 post 1

packet 2 reset
0 begin Loop
5 begin Parse
12 end

packet 2 lost
13 begin Script

packet 2 reset
20 begin GC
22 end
24 end
26 begin Style
28 end
28 begin Layout
30 end
30 begin RunTask
30 receive 1
31 frame 5 Draw
31 receive 2
35 end
35 end
40 begin RunTask
40 receive 7
41 frame 4 Draw
49 end
49 end

packet 3 reset
0 begin Loop
1 begin Tile
3 end
9 begin Tile
14 end
15 begin Decode
15 receive 1
31 post 2
32 end
