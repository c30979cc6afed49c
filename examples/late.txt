# Frame 2 draws quickly, but only after waiting behind a timer.
thread 1 Browser
thread 2 Main
thread 3 Compositor

packet 1 reset
0 begin Vsync
1 post 1
1 end
5 begin SetTimer
5 post 9
6 end
16 begin Vsync
17 post 2
17 end
80 begin Vsync
81 post 3
81 end

packet 2 reset
2 begin RunTask
2 receive 1
3 frame 1 Draw
13 end
13 end
15 begin RunTask
15 receive 9
16 begin Timer
20 begin GC
25 end
47 end
48 end
50 begin RunTask
50 begin Timer
55 end
55 end
56 begin RunTask
57 receive 2
58 frame 2 Draw
60 post 4
61 end
61 begin Sweep
62 end
62 end
82 begin RunTask
82 receive 3
83 frame 3 Draw

packet 3 reset
59 begin Upload
62 end
63 frame 2 Swap
64 receive 4
66 end
70 frame 0 Swap
82 end
