import ./samples { second }

test "a late pong counts for the time of its own ping, and not a later one's" {
  var presence = Presence(second(0))
  for at in [second(1), second(2)] { presence.ping(at) }
  presence.pong()
  presence.ping(second(9))
  presence.pong()
  expect presence.last_heard == second(1)
  presence.pong()
  expect presence.last_heard == second(9)
}

test "a pong that nobody asked for counts for nothing" {
  var presence = Presence(second(0))
  presence.pong()
  presence.ping(second(1))
  expect presence.last_heard == second(0)
  presence.pong()
  expect presence.last_heard == second(1)
}
