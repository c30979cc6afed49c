import ./testing/scripts { trace_of }

test "a link has an origin only if it was posted once, and in time" {
  trace = trace_of("""
    thread 1 Main
    packet 1 reset
      0 begin Outer
      1 begin Inner
      2 end
      3 post 10
      3 post 11
    packet 1 lost
      4 post 12
    packet 1 reset
      5 post 11
      6 post 13
    """)

  links = index(trace)
  expect links.origin(10, 3_000_000) == :posted(Post {
    place: Place { stretch: 0, at: 3 },
    time: 3_000_000,
    task: Frozen.of("Outer"),
  })

  expect links.origin(10, 2_999_999) == :posted_later
  expect links.origin(11, 9_000_000) == :ambiguous
  expect links.origin(12, 9_000_000) == :missing

  // Outer may have ended during the loss, so this post isn't credited to it.
  expect links.origin(13, 9_000_000) is :posted(Post { task: none, .. })
}
