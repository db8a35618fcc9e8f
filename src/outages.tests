// Reads . as a delivery, x as a loss, and q as a loss at a full queue.
fn outages_in(picture: Str, gap: Int = 100_000) -> Outages {
  records = List.filled_by(picture.size, at => Record {
    sent: at * gap,
    size: 100,
    arrived: if picture[at] == '.' { at * gap } else { none },
  })

  find(records, picture.bytes.map(c => c == 'q'))
}

test "the period and the length are averages, worked by hand" {
  found = outages_in("...xxxxxxxxxx....xxxxxxxxxxxx..")
  expect found.period == 1_500_000 and found.length == 1_100_000
  expect found.is_down.count(is_down => is_down) == 22
}

test "a run that's brief, has few packets or met a full queue isn't an outage" {
  found = each(
    outages_in(".xxxxxxxxxxxxxxxxxxxx.", gap: 1000),
    outages_in(".xxxx.", gap: 60_000_000),
    outages_in(".qqqqqqqqqqqqqqqqqqqq."),
  )
  expect not found.is_down.has(true) and found.period is none and found.length is none
}

test "a long run among many bursts is one more burst" {
  expect not outages_in(".xxxx.xxx.xxxxxx.x.xxxxxxxxxx.").is_down.has(true)
}

test "an outage at either end of the trace has no known length" {
  found = outages_in("xxxxxxxxxx....xxxxxxxxxx")
  expect found.is_down.count(is_down => is_down) == 20
  expect found.period is none and found.length is none
}

test "an outage at either end isn't measured, even if the end packet met a full queue" {
  found = outages_in(each("qxxxxxxxxxx....", "....xxxxxxxxxxq", "qxxxxxxxxxxq"))
  expect found.is_down.count(is_down => is_down) == 10
  expect found.period is none and found.length is none
}

// A trace this long could have one burst of 30 packets, but not 200 of them.
test "short outages aren't absorbed by the bursts of a long trace" {
  bursts = ".x.x.x.x.x.xx.xx.xx.xxx.xxx.xxxx.xxxxxx.xxxxxxxxx"
  found = outages_in((bursts.repeat(10) + "." + "x".repeat(30)).repeat(200) + ".", gap: 20_000)
  expect found.length == 600_000 and found.is_down.count(is_down => is_down) == 6000
}

test "gaps that are too short to hide an outage count in full" {
  found = outages_in("...xxxxxxxxxx....xxxxxxxxxxxx..", gap: 60_000_000)
  expect found.period == 900_000_000 and found.length == 660_000_000
}
