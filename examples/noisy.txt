# Most of these tasks are too short to matter.
thread 1 Browser
thread 2 Main

packet 1 reset
0 begin Vsync
0.5 begin Poll
0.75 end
2 post 1
3 end

packet 2 reset
3 begin Ping
3.5 end
4 begin Timer
5 begin GC
5.25 end
10 end
11 begin RunTask
11 receive 1
12 frame 1 Draw
12 begin Style
12.25 begin Match
12.5 end
12.999999 end
13 begin Layout
13 begin Measure
13 end
14 end
15 begin Paint
18 end
20 end
20 end
30 frame 2 Draw
31 begin Style
31.5 end
32 begin Layout
34 end
35 begin Paint
