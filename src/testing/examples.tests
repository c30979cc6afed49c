// The scripts in the folder examples, and one more that the tests of several commands use.

pub const scroll_script: Str = embed "../../examples/scroll.txt"
pub const loops_script: Str = embed "../../examples/loops.txt"
pub const late_script: Str = embed "../../examples/late.txt"
pub const late_with_loss_script: Str = embed "../../examples/late_with_loss.txt"
pub const noisy_script: Str = embed "../../examples/noisy.txt"

// The clock has run for 28 hours, and Main's loop lost its beginning.
pub const long_uptime: Str = """
  thread 1 Browser; thread 2 Main; packet 1 reset; 0 begin Loop; 100000005 post 1; 100000006 end
  packet 2 reset lost; 0 begin Loop; packet 2 reset; 100000002 begin Ping; 100000003 end
  100000006 begin Timer; 100000006 receive 1; 100000007 end; 100000900 frame 1 Draw; 100000901 end
  100000999 end; 100001000 frame 2 Draw; 100001002 end
  """
