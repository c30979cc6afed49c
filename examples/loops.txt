# Two frames, on threads that each run inside a message loop.
thread 1 Main
thread 2 Raster

packet 1 reset
  0 begin MessageLoop
  1 frame 1 Draw
  2 post 1
  3 end
  17 begin RunTask
  17 receive 2
  18 frame 2 Draw
  19 begin Layout
  20 begin Layout
  24 end
  29 end
  30 end
  31 end
  40 end

packet 2 reset
  0 begin WorkerLoop
  4 begin Tile
  4 receive 1
  7 end
  10 begin Decode
  15 post 2
  16 end
  50 begin Layout
  51 begin Layout
  54 end
