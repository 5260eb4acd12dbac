test "a read that empties the input answers just the pings from before it began" {
  var pings = Pings()
  for _ in 0..2 { pings.add() }
  pings.begin_read()
  pings.add()
  expect pings.end_read(100, is_emptied: true) == 2 and not pings.is_empty()

  pings.begin_read()
  expect pings.end_read(0, is_emptied: true) == 1 and pings.is_empty()
}

test "in a flood, each ping is answered after 16 MiB of reads that began after it" {
  var pings = Pings()
  pings.add()
  pings.begin_read()
  pings.add()
  expect pings.end_read((16 << 20) - 1, is_emptied: false) == 0

  for (bytes, pongs) in [(1, 1), ((16 << 20) - 2, 0), (1, 1)] {
    pings.begin_read()
    expect pings.end_read(bytes, is_emptied: false) == pongs
  }
}
