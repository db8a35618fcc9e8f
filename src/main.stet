// The command line, and all of the program's input and output.
import cli
import io
import streams
import system
import ./comparison
import ./fit
import ./link { Link }
import ./profile { Profile }
import ./stretch { Stretch }
import ./stretch_fit
import ./trace { Record }
import ./traffic

// The same profile, seed and traffic always give the same fates, so nothing may choose its own
// luck.
claim never uses Random
claim never uses Clock

// Fits a small model of a bad connection to a packet trace, and inflicts it on other traffic.
type Command =
  | traffic(TrafficOptions)                 // make up test packets that look like a game's
  | fit(trace: cli.FileOrDash, FitOptions)  // estimate a profile from a trace
  // print what the imitation link does to each packet
  | run(profile: cli.File, traffic: cli.FileOrDash, LinkOptions)
  // replay a trace's packets through the imitation link, and compare the statistics
  | compare(profile: cli.File, trace: cli.FileOrDash, CompareOptions)

data TrafficOptions {
  seconds: traffic.Seconds = 60,         // how long it lasts
  tick_rate: traffic.TickRate = 60,      // small packets each second
  download: traffic.DownloadSize = 100,  // the most packets in the download that starts every 2 s
  seed: Int = 1,                         // chooses the sizes
}

data FitOptions {
  out: cli.File?,        // save the profile here, and don't print it
  from: trace.Micros?,   // use only the packets sent at or after this time, in microseconds
  until: trace.Micros?,  // use only the packets sent before this time
} where is_in_order(from, until), "--from must be less than --until"

data LinkOptions {
  seed: Int = 1,            // chooses the link's luck
  stall_at: trace.Micros?,  // begin one of the profile's stalls at this time, in microseconds
}

data CompareOptions {
  seed: Int = 1,            // chooses the link's luck
  stall_at: trace.Micros?,  // begin one of the profile's stalls at this time, in microseconds
  from: trace.Micros?,      // measure only the packets sent at or after this time
  until: trace.Micros?,     // measure only the packets sent before this time
} where is_in_order(from, until), "--from must be less than --until"

Command is cli.Cli

FitOptions is cli.Cli {
  out as "-o --out PROFILE", from as "--from TIME", until as "--until TIME"
}

LinkOptions is cli.Cli { stall_at as "--stall-at TIME" }

CompareOptions is cli.Cli {
  stall_at as "--stall-at TIME", from as "--from TIME", until as "--until TIME"
}

fn is_in_order(from: trace.Micros?, until: trace.Micros?) -> Bool {
  (from else return true) < (until else return true)
}

// What's wrong with the contents of a file.
data BadInput { file: Text, problem: Text }

// --stall-at was given with this profile, which has no stalls.
data NoStalls { file: Text }

// --from and --until leave none of this trace's packets.
data EmptyStretch { file: Text }

const byte_order_mark: [u8] = [0xEF, 0xBB, 0xBF]

fn without_mark(text: [u8]) -> [u8] { text.strip_prefix(byte_order_mark) else text }

fn load_profile(file: cli.File, stall_at: trace.Micros?) -> Profile {
  text = io.read(file.path())
  model = profile.decode(without_mark(text)) catch e {
    fail BadInput { file: file.text(), problem: "{e}" }
  }

  if stall_at is not none and not link.has_stalls(model) { fail NoStalls { file: file.text() } }

  model
}

// Passes on each line with its line break, which the last may lack.
fn each_line(file: cli.FileOrDash, handle: fn([u8]) fails trace.Problem | link.Overrun | io.Error) {
  var input = io.reader_or_stdin(file.path()), lines = streams.LineReader.new(system.no_limit)
  {
    while lines.next(() => input.next()) {
      line = lines.line_with_ending()
      handle(if lines.number == 1 { without_mark(line) } else { line })
    }
  } catch e {
    message = match e {
      trace.Problem(problem) => problem.message
      link.Overrun(overrun) => overrun.message
      io.Error(error) => fail error
      streams.LineTooLong(_) => panic("lines have no limit")
    }

    fail BadInput { file: file.text(), problem: "line {lines.number}: {message}" }
  }
}

// Returns the whole trace, and fails if it has nothing in a stretch that was chosen.
fn load_trace(file: cli.FileOrDash, chosen: Stretch) -> List<Record> {
  var parser = trace.Parser.new(), records = List<Record>()
  each_line(file, line => {
    record = parser.record(line) else return
    if trace.seems_cut_short(line, record, records) { fail trace.Problem.cut_short }
    records.push(record)
  })

  if chosen != (Stretch {}) and chosen.of(records).is_empty() {
    fail EmptyStretch { file: file.text() }
  }

  records
}

fn print_traffic(options: TrafficOptions) {
  pattern = traffic.Pattern {
    seconds: options.seconds,
    tick_rate: options.tick_rate,
    largest_download: options.download,
  }

  var line = List<u8>()
  io.with_stdout(print => traffic.generate(pattern, options.seed, packet => {
    line.clear()
    packet.write(edit line)
    line.push('\n')
    print(line)
  }))
}

fn save_fit(file: cli.FileOrDash, out: Path?, chosen: Stretch) {
  // The fit's claims are about its own answer, so nothing may change that before it's encoded.
  claim before profile.encode(saved) {
    last stretch_fit.diagnose returned found and found.profile == saved
  }

  // No loss is left out of a saved profile without a warning.
  claim after fit.Diagnosis.count_left_out returned count { count == 0 or report called }
  claim if succeeds { fit.Diagnosis.count_left_out called }

  source: Path = file.path() else "/dev/stdin"  // Standard input may be redirected from a file.
  if out is some(target) and io.is_same_file(source, target) {
    fail BadInput { file: file.text(), problem: "the profile would overwrite this trace" }
  }

  whole = load_trace(file, chosen)
  records = chosen.of(whole)
  diagnosis = stretch_fit.diagnose(whole, chosen)
  text = profile.encode(diagnosis.profile)
  io.save_or_print(out, print => print(text))

  left_out = diagnosis.count_left_out(records)
  if left_out > 0 {
    _ = report(0, "the profile leaves out {left_out} of {trace.count_lost(records)} losses")
  }
}

// Prints a trace, a line at a time, with the cause of each loss in a comment.
fn run(model: Profile, file: cli.FileOrDash, options: LinkOptions) {
  claim before Link.new(given, seed, stall_at) {
    given == model and seed == options.seed and stall_at == options.stall_at
  }

  claim Link.new.calls.size <= 1

  var imitation = Link.new(model, options.seed, options.stall_at)
  var parser = trace.Parser.new(), output = List<u8>()
  io.with_stdout(print => each_line(file, line => {
    packet = parser.packet(line) else return
    fate = imitation.send(packet)
    output.clear()
    fate.record_of(packet).write(edit output)
    if fate is :lost(cause) { output.extend(" # {cause.name}") }
    output.push('\n')
    print(output)
  }))
}

fn compare(model: Profile, file: cli.FileOrDash, options: CompareOptions) {
  chosen = Stretch { from: options.from, until: options.until }
  records = load_trace(file, chosen)
  report = comparison.compare(
    records, model, options.seed, options.stall_at, chosen,
  ) catch overrun {
    fail BadInput { file: file.text(), problem: overrun.message }
  }

  io.with_stdout(print => print(report))
}

fn perform(command: Command) {
  match command {
    :traffic(options) => print_traffic(options)
    :fit(file, options) => {
      save_fit(file, options.out?.path(), Stretch { from: options.from, until: options.until })
    }
    :run(saved, packets, options) => run(load_profile(saved, options.stall_at), packets, options)
    :compare(saved, file, options) => compare(load_profile(saved, options.stall_at), file, options)
  }
}

fn report(exit_code: u8, message: Str) -> u8 {
  io.report(exit_code, "badnet: {system.unquoted_line(message)}")
}

fn main() -> u8 {
  command = cli.read<Command>("badnet") catch e { return cli.report(e) }
  perform(command) catch e {
    return match e {
      BadInput(bad) => report(1, "{bad.file}: {bad.problem}")
      NoStalls(bad) => report(2, "--stall-at needs a profile with stalls, and {bad.file} has none")
      EmptyStretch(bad) => report(2, "{bad.file} has no packets in that stretch")
      io.Error(error) => report(2, error.unquoted())
    }
  }

  0
}
