import ../losses { Loss }
import ../traces { Stretch }

test "a script's events are in its trace, apart from those that a loss took" {
  file = pack("""
    # A comment
    thread 7 Main thread
    packet 7 reset
      1 frame 3 Draw frame
      1.5 post 9
    packet 7 reset lost
      2 begin Lost
    packet 7 reset
      3 receive 9
      3.000001 end
    """)

  trace = traces.salvage(file).trace
  expect trace.thread_names.get(7) == "Main thread"
  expect trace.stretches == [
    Stretch(7, none, [
      Event { time: 1_000_000, action: :begin(Frozen.of("Draw frame"), 3) },
      Event { time: 1_500_000, action: :post(9) },
    ]),
    Stretch(7, Loss { missing: 1 }, [
      Event { time: 3_000_000, action: :receive(9) },
      Event { time: 3_000_001, action: :end },
    ]),
  ]
}

fn problem_with(last_line: Str) -> Problem? {
  _ = pack("thread 1 Main\npacket 1 reset\n5 end\n{last_line}") catch e { return e.problem }
  none
}

test problem_with {
  "5 end"         => none
  "5"             => :unknown_line
  "5 begin"       => :unknown_line
  "packet 1 late" => :unknown_line
  "5 post -1"     => :bad_number
  "soon end"      => :bad_time
  "thread 1 GPU"  => :thread_repeated
  "packet 2"      => :thread_undeclared
  "4.9 end"       => :time_goes_back
}

expect pack("\n1 end") fails ScriptError { line_number: 2, problem: :outside_packet }
