// These tests run the real main on a simulated machine.
import server/scenarios {
  CommandResult, read_file, read_file_bytes, run_command, start_command, write_file,
}
import ./samples { clean, evenly, fates_of, game, stalling, trace_of, with_freezes, with_losses }

fn with_tool(scene: fn()) {
  scenarios.run(main, autostart: false, () => {
    write_file("slow", profile.encode(Profile { delay: 10_000, rate: 8_000_000, queue: 2500 }))
    scene()
  })
}

test "traffic prints a line for each packet" with scenarios {
  with_tool(() => {
    expect run_command("traffic --seconds 1 --tick-rate 2")
      == CommandResult { stdout: "0 299\n500000 237\n" }
    expect run_command("traffic --seconds 0").exit_code == 2
    expect run_command("--help").stdout.contains("usage")
  })
}

test "a reader that goes away ends the tool with 141" with scenarios {
  with_tool(() => {
    process = start_command("traffic")
    process.close_output()
    expect process.wait_for_exit(1m) == 141
  })
}

test "run prints each packet's fate" with scenarios {
  with_tool(() => {
    expect run_command("run slow -", input: "# A burst.\n0 1000\n0 1000 5\r\n0 1000")
      == CommandResult { stdout: "0 1000 11000\n0 1000 12000\n0 1000 lost # queue\n" }
    expect run_command("run slow -", input: "") == CommandResult {}
  })
}

test "bad input exits with 1, and a missing file with 2" with scenarios {
  with_tool(() => {
    write_file("packets", "5 1000\n4 1000\n")
    expect run_command("run slow packets") == CommandResult {
      exit_code: 1,
      stdout: "5 1000 11005\n",
      stderr: "badnet: packets: line 2: this packet was sent before the one above it\n",
    }

    expect run_command("run slow -", input: "10000000000000000 1") == CommandResult {
      exit_code: 1,
      stderr: "badnet: -: line 1: a packet would arrive after 10^16 microseconds\n",
    }

    expect run_command("run packets slow") == CommandResult {
      exit_code: 1,
      stderr: "badnet: packets: this isn't a profile, since it doesn't begin with \"badnet-profile 1\"\n",
    }

    expect run_command("run slow nowhere")
      == CommandResult { exit_code: 2, stderr: "badnet: nowhere: no such file or folder\n" }
  })
}

test "fit prints or saves a profile, but never over its trace" with scenarios {
  with_tool(() => {
    expected = """
      badnet-profile 1
      delay_us 20
      jitter_us unknown
      rate_bits_per_s unknown
      queue_bytes unknown
      outage_every_us unknown
      outage_length_us unknown
      loss_start_ppm unknown
      loss_end_ppm unknown
      reorder_ppm unknown
      reorder_delay_us unknown
      stall_every_us unknown
      stall_length_us unknown

      """
    write_file("trace", "5 100 25\n")
    expect run_command("fit trace") == CommandResult { stdout: expected }
    expect run_command("fit trace -o saved") == CommandResult {}
    expect read_file("saved") == expected

    expect run_command("fit - -o saved", input: "5 100").exit_code == 1
    expect read_file("saved") == expected

    expect run_command("fit trace -o ./trace") == CommandResult {
      exit_code: 1,
      stderr: "badnet: trace: the profile would overwrite this trace\n",
    }

    expect read_file("trace") == "5 100 25\n"
  })
}

test "a profile that fit saves is one that run imitates" with scenarios {
  with_tool(() => {
    write_file("customer.trace", text_of(steady(30, 20_000)))
    expect run_command("fit customer.trace -o saved.profile") == CommandResult {}
    expect read_file_bytes("saved.profile") == profile.encode(clean)

    packets = "0 1200\n# a comment\n5 64 lost\n1000000 65535\n"
    expect run_command("run saved.profile -", input: packets)
      == CommandResult { stdout: "0 1200 20000\n5 64 20005\n1000000 65535 1020000\n" }
  })
}

test "fit leaves a trace as it was, if it's asked to save over it by the same name" with scenarios {
  with_tool(() => {
    text = text_of(steady(30, 20_000))
    write_file("customer.trace", text)
    expect run_command("fit customer.trace -o customer.trace") == CommandResult {
      exit_code: 1,
      stderr: "badnet: customer.trace: the profile would overwrite this trace\n",
    }

    expect read_file_bytes("customer.trace") == text
  })
}

test "fit names the line of a trace that's cut short or out of order" with scenarios {
  with_tool(() => {
    (input, problem) = each(
      ("0 100 20000\n20000 100 40000\n40000 100 600", trace.Problem.cut_short),
      ("0 100 20000\n40000 100 60000\n20000 100 40000\n", trace.Problem.out_of_order),
    )
    expect run_command("fit -", input: input)
      == CommandResult { exit_code: 1, stderr: "badnet: -: line 3: {problem.message}\n" }
  })
}

test "compare sets a trace beside its imitation" with scenarios {
  with_tool(() => {
    result =
      run_command("compare slow -", input: "0 1000 500\n0 1000 600\n0 1000 700\n0 1000 lost\n")
    expect result.exit_code == 0
    expect result.stdout.lines()[2].words().list() == ["lost", "25.00%", "50.00%"]

    expect run_command("compare slow -", input: "10000000000000000 1 lost") == CommandResult {
      exit_code: 1,
      stderr: "badnet: -: a packet would arrive after 10^16 microseconds\n",
    }
  })
}

test "a trace that's cut short in its last arrival time is refused" with scenarios {
  with_tool(() => {
    write_file("trace", "1000000 100 1020000\n2000000 100 2020000\n3000000 100 3020")
    refusal = CommandResult {
      exit_code: 1,
      stderr: "badnet: trace: line 3: this arrival time seems cut short. If it's whole, end the line with a line break\n",
    }

    expect run_command("fit trace") == refusal
    expect run_command("compare slow trace") == refusal
  })
}

test "wherever a trace is cut, it's refused or fits as its whole lines do" with scenarios {
  with_tool(() => {
    packets = "1000000 1000\n1000000 1000\n1000000 1000\n1020000 500\n1040000 1000\n"
    whole = run_command("run slow -", input: packets).stdout
    for size in 1..=whole.size {
      line_end = size - 1 + whole.bytes[size - 1..].find_or_end('\n')
      expected = run_command("fit -", input: whole[..line_end + 1])
      found = run_command("fit -", input: whole[..size])
      expect expected.exit_code == 0
      expect found == expected or (found.exit_code == 1 and found.stdout.is_empty())
    }
  })
}

test "a trace may have a byte-order mark, CR LF, and no line break at its end" with scenarios {
  with_tool(() => {
    last = each("5 100 25", "5 100 26", "5 100 lost", "5 100 24 # packet 2", "5 100 24\r")
    found = run_command("fit -", input: "\u{FEFF}0 100 20\r\n{last}")
    expect found.exit_code == 0 and found == run_command("fit -", input: "0 100 20\n{last}\n")
  })
}

// A limiter that drops what lacks credit, and never queues. Credit is in eighths of a byte, so that
// 1 Mbit/s refills one each microsecond.
fn through_limiter(packets: [trace.Packet]) -> List<Record> {
  most = 15_000 * 8
  var credit = most, now = 0
  packets.map(packet => {
    (credit, now) = (min(credit + packet.sent - now, most), packet.sent)
    if packet.size * 8 > credit {
      return Record { sent: now, size: packet.size, arrived: none }
    }

    credit -= packet.size * 8
    Record { sent: now, size: packet.size, arrived: now + 20_000 }
  })
}

fn text_of(records: [Record]) -> List<u8> {
  var text = List<u8>()
  for record in records {
    record.write(edit text)
    text.push('\n')
  }

  text
}

test "fit says that the profile leaves out a limiter's losses" with scenarios {
  with_tool(() => {
    write_file("trace", text_of(through_limiter(game(600, 1))))
    expect run_command("fit trace -o saved")
      == CommandResult { stderr: "badnet: the profile leaves out 11469 of 11469 losses\n" }
    expect read_file_bytes("saved") == profile.encode(clean)
  })
}

test "fit says what it leaves out if the only outage has no end, or nothing arrived"
    with scenarios {
  with_tool(() => {
    (arrived, lost, expected) = each((100, 60, clean), (0, 3, Profile {}))
    write_file("trace", text_of(List.filled_by(arrived + lost, at => Record {
      sent: at * 20_000,
      size: 200,
      arrived: if at < arrived { (at + 1) * 20_000 } else { none },
    })))

    expect run_command("fit trace") == CommandResult {
      stdout: profile.encode(expected).utf8_lossy(),
      stderr: "badnet: the profile leaves out {lost} of {lost} losses\n",
    }
  })
}

table Phase | packets: Int | gap: Int | size: Int | is_lost: Bool {
  calm      | 25           | 20_000   | 100       | false
  download  | 8            | 0        | 1000      | false
  burst     | 2            | 20_000   | 100       | true
  outage    | 40           | 20_000   | 100       | true
}

type Phases = List<Phase> where it.size <= 12

fn trace_of_phases(phases: [Phase], line: Profile) -> List<Record> {
  var bottleneck = Link.new(line, 1), records = List<Record>(), now = 0
  for phase in phases {
    for _ in 0..phase.packets {
      now += phase.gap
      packet = trace.Packet { sent: now, size: phase.size }
      fate: link.Fate = if phase.is_lost { :lost(:random) } else { bottleneck.send(packet) }
      records.push(fate.record_of(packet))
    }
  }

  records
}

// We find out what the saved profile inflicts by sending it plenty of packets, some of them huge.
test "fit counts just the losses of the kinds that its imitation lacks" (phases: Phases)
    with scenarios {
  with_tool(() => {
    records = trace_of_phases(phases, Profile { rate: 8_000_000, queue: each(1000, 5500) })
    write_file("trace", text_of(records))
    result = run_command("fit trace")

    probes = List.filled_by(5000, at => trace.Packet {
      sent: at * 100_000,
      size: if at % 100 == 0 { 65_535 } else { 1 },
    })

    fates = fates_of(profile.decode(result.stdout), 1, probes)
    causes = fit.diagnose(records).causes
    imitated = link.Loss.all.sum(cause => if fates.has(:lost(cause)) {
      causes.count(loss => loss == cause)
    } else {
      0
    })

    lost = records.count(record => record.arrived is none)
    warning = "badnet: the profile leaves out {lost - imitated} of {lost} losses\n"
    expect result.exit_code == 0 and result.stderr == if imitated == lost { "" } else { warning }
  })
}

const logged_with_zero = "0 100 20000\n16667 100 36667\n33333 100 0\n50000 100 70000\n"

test "a log that writes 0 for a lost packet is refused" with scenarios {
  with_tool(() => {
    command = each("fit -", "fit - -o saved", "compare slow -")
    expect run_command(command, input: logged_with_zero) == CommandResult {
      exit_code: 1,
      stderr: "badnet: -: line 3: this packet can't have arrived at 0. If it never arrived, write \"lost\"\n",
    }

    expect read_file("saved") is none
  })
}

test "a receiver's clock may start at 0" with scenarios {
  with_tool(() => {
    expect run_command("fit -", input: "5000 100 0\n6000 100 1000\n7000 100 2000\n")
      == CommandResult { stdout: profile.encode(Profile { jitter: 0 }).utf8_lossy() }
  })
}

table Arrival | word: Str {
  zero        | "0"
  zeros       | "00"
  soon        | "1"
  lost        | "lost"
}

type Lines = List<(Bool, Arrival)> where it.size <= 6

test "fit and compare refuse just the zeros that can't be arrivals, and run takes them all" (
  lines: Lines,
) with scenarios {
  var text = "# A comment counts as a line.\n", sent = 0, refused: Int? = none
  for at, (is_later, arrival) in lines {
    if is_later { sent += 1 }
    text.add("{sent} 100 {arrival.word}\n")
    if arrival is :zero | :zeros and sent > 0 and lines[..at].any(line => line.1 is :soon) {
      refused = refused else (at + 2)
    }
  }

  with_tool(() => {
    expect run_command("run slow -", input: text).exit_code == 0
    result = run_command(each("fit -", "compare slow -"), input: text)
    if refused is some(number) {
      expect result.exit_code == 1
        and result.stdout == ""
        and result.stderr.contains("line {number}: ")
    } else {
      expect result.exit_code == 0
    }
  })
}

test "a profile may begin with a byte-order mark" with scenarios {
  with_tool(() => {
    write_file("marked", concat(["\u{FEFF}", profile.encode(Profile { delay: 20_000 })]))
    expect run_command("run marked -", input: logged_with_zero) == CommandResult {
      stdout: "0 100 20000\n16667 100 36667\n33333 100 53333\n50000 100 70000\n",
    }
  })
}

fn as_an_editor_saves(text: [u8]) -> List<u8> {
  ending = each("\n", "\r\n")
  concat([each("", "\u{FEFF}"), text.trim_end().replace("\n", ending), each(ending, "")])
}

test "every file reads the same, however an editor marks it and ends its lines" with scenarios {
  with_tool(() => {
    write_file("trace", "0 1000 11000\n0 1000 12000\n0 1000 lost\n")
    command = each("fit trace", "run slow trace", "compare slow trace")
    expected = run_command(command)
    file = each("slow", "trace")
    write_file(file, as_an_editor_saves(read_file_bytes(file) else []))
    expect expected.exit_code == 0 and run_command(command) == expected
  })
}

test "--stall-at aims a stall" with scenarios {
  with_tool(() => {
    write_file("stalling", profile.encode(stalling))
    time = each(800_000, 2_800_000, 9_999_999_999_800_000)
    expect run_command("run stalling - --stall-at {time}", input: "799999 100\n800000 100\n")
      == CommandResult { stdout: "799999 100 819999\n800000 100 1120000\n" }

    table_text =
      run_command("compare stalling - --stall-at {time}", input: "800000 100 820000\n").stdout
    expect table_text.lines()[9].words().list() == ["least", "delay", "20.0", "ms", "320.0", "ms"]
  })
}

test "--stall-at is refused if the profile has no stalls, or the time is out of range"
    with scenarios {
  with_tool(() => {
    (model, time) = each(
      (Profile { ..stalling, stall_every: none }, "0"),
      (Profile { ..stalling, stall_length: none }, "0"),
      (Profile { ..stalling, stall_length: 0 }, "0"),
      (stalling, "-1"),
      (stalling, "10000000000000001"),
    )
    write_file("link", profile.encode(model))
    result = run_command("{each("run", "compare")} link - --stall-at {time}", input: "0 100 5\n")
    expect result.exit_code == 2 and result.stdout == "" and result.stderr.contains("--stall-at")
  })
}

test "a field that's given twice, or an outage that's longer than its period, is refused by name"
    with scenarios {
  with_tool(() => {
    (text, problem) = each(
      (
        concat([profile.encode(Profile { delay: 20_000 }), "delay_us 30000\n"]),
        "delay_us is given twice",
      ),
      (
        profile.encode(Profile { outage_every: 1_000_000, outage_length: 1_000_001 }),
        "outage_length_us is more than outage_every_us",
      ),
    )
    write_file("link.profile", text)
    expect run_command("run link.profile -", input: "0 100\n")
      == CommandResult { exit_code: 1, stderr: "badnet: link.profile: {problem}\n" }
  })
}

test "a stall that's as long as its period is refused by name" with scenarios {
  with_tool(() => {
    write_file("link", profile.encode(Profile { stall_every: 300_000, stall_length: 300_000 }))
    expect run_command("run link -", input: "0 100\n") == CommandResult {
      exit_code: 1,
      stderr: "badnet: link: stall_length_us must be less than stall_every_us\n",
    }
  })
}

// Packets of 100 bytes that each take 20 ms.
fn steady(count: Size, gap: Int) -> List<Record> {
  trace_of(Profile { delay: 20_000 }, 1, evenly(count, gap, 100))
}

fn with_bad_second() -> List<Record> {
  lost_ms = [400, 1100, 1110, 1300, 1500, 1510, 1520, 1700, 2000, 2600]
  with_losses(steady(300, 10_000), sent => lost_ms.has(sent / 1000))
}

fn expect_fit(options: Str, records: [Record], expected: Profile, stderr: Str = "") {
  expect run_command("fit - {options}", input: text_of(records).utf8_lossy())
    == CommandResult { stdout: profile.encode(expected).utf8_lossy(), stderr }
}

test "a stretch's chances are counted among its packets" with scenarios {
  with_tool(() => {
    expected = Profile { ..clean, loss_start: 43_479, loss_end: 571_429 }
    expect_fit("--from 1000000 --until 2000000", with_bad_second(), expected)
  })
}

test "a stretch has its own delay" with scenarios {
  with_tool(() => {
    var records = with_losses(steady(200, 20_000), sent => sent / 1000 is 200 | 600 | 620)
    for edit record in records[100..] { record.arrived = record.sent + 35_000 }
    expect_fit("--from 2500000", records, Profile { ..clean, delay: 35_000 })
  })
}

test "an outage that a stretch ends in isn't measured, and only its own losses are left out"
    with scenarios {
  with_tool(() => {
    records = with_losses(steady(200, 20_000), sent => 2_000_000 <= sent < 3_000_000)
    expect_fit(
      "--until 2600000",
      records,
      clean,
      "badnet: the profile leaves out 30 of 30 losses\n",
    )
  })
}

test "a stretch is watched from its first packet to its last" with scenarios {
  with_tool(() => {
    freezes = [(500_000, 200_000), (3_000_000, 400_000), (5_000_000, 200_000)]
    records = with_freezes(steady(300, 20_000), freezes)
    expected = Profile { ..clean, stall_every: 2_000_000, stall_length: 400_000 }
    expect_fit("--from 1990000 --until 4010000", records, expected)
  })
}

test "a stretch that takes in every packet changes no answer" with scenarios {
  with_tool(() => {
    write_file("trace", text_of(with_bad_second()))
    command = each("fit trace", "compare slow trace")
    options = each("--from 0", "--until 2990001", "--from 0 --until 10000000000000000")
    expect run_command("{command} {options}") == run_command(command)
  })
}

test "a stretch that's backwards, out of range or empty is refused, and nothing is saved"
    with scenarios {
  with_tool(() => {
    (options, words) = each(
      ("--from 10000 --until 10000", "--from must be less than --until"),
      ("--until 10000 --from 10001", "--from must be less than --until"),
      ("--from -1", "--from"),
      ("--from 1.5", "--from"),
      ("--until 10000000000000001", "--until"),
      ("--from 10001 --until 20000", "no packets"),
      ("--from 10000000000000000", "no packets"),
      ("--until 0", "no packets"),
    )
    write_file("saved", "as it was")
    input = each("0 100 20000\n10000 100 30000\n20000 100 40000\n", "")
    command = each("fit -", "fit - -o saved", "compare slow -")
    result = run_command("{command} {options}", input: input)
    expect result.exit_code == 2 and result.stdout == "" and result.stderr.contains(words)
    expect read_file("saved") == "as it was"
  })
}

test "a bad line outside the stretch is still refused" with scenarios {
  with_tool(() => {
    input = "0 100 20000\n10000 100 30000\n20000 100 40000\n30000 100 soon\n"
    command = each("fit -", "compare slow -")
    result = run_command("{command} {each("--until 20000", "--from 40000")}", input: input)
    expect result.exit_code == 1 and result.stdout == "" and result.stderr.contains("line 4")
  })
}

test "both of compare's columns cover just the stretch" with scenarios {
  with_tool(() => {
    model = Profile { ..clean, delay: 30_000, loss_start: 50_000, loss_end: 500_000 }
    write_file("link", profile.encode(model))
    write_file("trace", text_of(with_bad_second()))
    expect run_command("compare link trace --seed 3 --from 1000000 --until 2000000")
      == CommandResult {
        stdout: """
                                     trace    imitation
          packets                      100          100
          lost                       7.00%        9.00%
            to a full queue          0.00%        0.00%
            in outages               0.00%        0.00%
            at random                7.00%        9.00%
          runs of losses                 4            5
          longest run                    3            3
          reordered                  0.00%        0.00%
          least delay              20.0 ms      30.0 ms
          extra delay, median       0.0 ms       0.0 ms
          extra delay, 95%          0.0 ms       0.0 ms
          extra delay, most         0.0 ms       0.0 ms
          stalls                         0            0
          longest stall             0.0 ms       0.0 ms
          throughput           75.2 kbit/s  73.5 kbit/s

          """,
      }
  })
}

test "the help shows --from and --until for just the commands that take them" with scenarios {
  with_tool(() => {
    (command, takes_them) =
      each(("fit", true), ("compare", true), ("run", false), ("traffic", false))
    option = each("--from", "--until")
    expect run_command("{command} --help").stdout.contains("{option} TIME") == takes_them
    expect run_command("run slow - {option} 5", input: "0 100\n").exit_code == 2
  })
}
