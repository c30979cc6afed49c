# Four frames of a scroll. The renderer's buffer overflows during frame 2, and frame 3 is slow because
# it has to lay out a large image.
thread 1 Browser
thread 2 Renderer
thread 3 Network
thread 4 Decoder

packet 1 reset
  0 begin Vsync
  0.1 post 1
  0.2 end
  16.6 begin Vsync
  16.7 post 2
  16.8 end
  33.3 begin Vsync
  33.4 post 3
  33.5 end

packet 2 reset
  0.5 begin RunTask
  0.5 receive 1
  0.6 frame 1 DrawFrame
  0.7 begin Paint
  4.2 end
  4.3 post 10
  4.4 end
  4.5 end
  17 begin RunTask
  17 receive 2
  17.1 frame 2 DrawFrame

packet 3 reset
  5 begin FetchImage
  5 receive 10
  20 post 11
  20.5 begin WriteCache
  24 end
  24.1 end

packet 2 lost
  17.2 begin Paint
  19 post 20

# This packet arrives, but its names and times depend on the lost one.
packet 2
  21 end
  21.1 begin Paint

packet 2 reset
  22 begin Commit
  22.5 end
  23 end
  23.1 end
  23.2 end

packet 4 reset
  20.25 begin DecodeImage
  20.25 receive 11
  20.5 begin Inflate
  31 end
  32 post 12
  32.1 end

packet 2
  34 begin RunTask
  34 receive 3
  34.1 frame 3 DrawFrame
  34.2 receive 12
  34.3 receive 20
  34.4 begin Layout
  66.000125 end
  66.1 begin Paint
  75 end
  75.3 end
  75.4 end
  84 begin RunTask
  84 receive 4
  84.1 frame 4 DrawFrame
  84.2 begin Paint
  87 end
  87.1 end
  87.2 end

packet 1
  83.3 begin Vsync
  83.4 post 4
  83.5 end
