import ./samples { cafe }

const cafe_file: [u8] = embed "../examples/cafe.profile"

test "each line sets its own field" { expect decode(cafe_file) == cafe }

test "a profile reads back as it was saved" (profile: Profile) {
  if profile.outages_overlap() {
    expect decode(encode(profile)) fails :outages_overlap
  } else if profile.has_endless_stall() {
    expect decode(encode(profile)) fails :endless_stall
  } else {
    expect decode(encode(profile)) == profile
  }
}

test "the largest profile is a few hundred bytes" {
  var profile = Profile {}
  for field in Field.all { profile.set(field, field.most) }
  expect encode(profile).size == 362

  profile.stall_length = max_time - 1
  expect decode(encode(profile)) == profile
}

test "a damaged profile is refused with its reason" {
  expect decode(each("", "0 100 200\n", "badnet-profile 2\n")) fails :not_a_profile
  expect decode(
    cafe_file.replace("jitter_us 3000", each("jitter 3000", "jitter_us", "jitter_us 3 ms"))
  ) fails :bad_line(4)
  expect decode(
    cafe_file.replace("s 2000000", each("s 0", "s -1", "s 2M", "s 1000000000001"))
  ) fails :bad_value(:rate_bits_per_s)
  expect decode(cafe_file.replace("jitter_us", "delay_us")) fails :repeated(:delay_us)
  expect decode(cafe_file.replace("queue_bytes", "#")) fails :missing(:queue_bytes)
  expect decode(cafe_file.replace("30000000", "999999")) fails :outages_overlap
}

test "either stall field may be left out" {
  plain = decode(cafe_file)
  expect decode(concat([cafe_file, "stall_every_us 9\n"])) == Profile { ..plain, stall_every: 9 }
  expect decode(concat([cafe_file, "stall_length_us 9\n"])) == Profile { ..plain, stall_length: 9 }
  expect decode(concat([cafe_file, "stall_length_us 8\nstall_every_us 9\n"]))
    == Profile { ..plain, stall_every: 9, stall_length: 8 }
}

test "the stall fields may come before the others" {
  text =
    cafe_file.replace("outage_every_us", "stall_every_us 9\nstall_length_us 8\noutage_every_us")
  expect decode(text) == Profile { ..cafe, stall_every: 9, stall_length: 8 }
}

test "a stall has to be shorter than its period" {
  expect decode(concat([
    cafe_file,
    "stall_every_us 9\nstall_length_us {each(9, 10)}\n",
  ])) fails :endless_stall
  expect decode(concat([cafe_file, "stall_every_us 0\n"])) fails :bad_value(:stall_every_us)
}
