// The command line, and all of the program's input and output.
import cli
import io
import system
import ./traffic

// Fits a small model of a bad connection to a packet trace, and inflicts it on other traffic.
type Command =
  | traffic(TrafficOptions)  // make up test packets that look like a game's

data TrafficOptions {
  seconds: traffic.Seconds = 60,         // how long it lasts
  tick_rate: traffic.TickRate = 60,      // small packets each second
  download: traffic.DownloadSize = 100,  // the most packets in the download that starts every 2 s
  seed: Int = 1,                         // chooses the sizes
}

Command is cli.Cli

fn print_traffic(options: TrafficOptions) {
  pattern = traffic.Pattern {
    seconds: options.seconds,
    tick_rate: options.tick_rate,
    largest_download: options.download,
  }

  var line = List<u8>()
  io.with_stdout(print => traffic.generate(pattern, options.seed, packet => {
    line.clear()
    packet.write(edit line)
    line.push('\n')
    print(line)
  }))
}

fn perform(command: Command) {
  match command {
    :traffic(options) => print_traffic(options)
  }
}

fn report(exit_code: u8, message: Str) -> u8 {
  io.report(exit_code, "badnet: {system.unquoted_line(message)}")
}

fn main() -> u8 {
  command = cli.read<Command>("badnet") catch e { return cli.report(e) }
  perform(command) catch e { return report(2, "{e}") }
  0
}
