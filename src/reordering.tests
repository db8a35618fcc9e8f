test "a packet is late by how far a later one beat it" (arrivals: List<u8?>) {
  records =
    arrivals.map(time => Record { sent: 0, size: 1, arrived: time.map(micros => Int(micros)) })
  for at, late in lateness(records) {
    var expected = 0
    for later in arrivals[at..] {
      if arrivals[at] is some(own) and later is some(other) {
        expected = max(expected, Int(own) - Int(other))
      }
    }

    expect late == expected
  }
}
