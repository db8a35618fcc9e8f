// The text format of traffic and traces, which has one line for each packet, in sending order:
//
//   SENT SIZE           in traffic
//   SENT SIZE ARRIVED   in a trace, with the word "lost" if the packet never arrived
//
// Times are whole microseconds, and sizes are bytes. A # starts a comment.

must not panic

pub const second = 1_000_000
pub const max_time = 10_000_000_000_000_000  // About 300 years, so Unix times fit.
pub const max_packet_size = 65_535           // The largest IP packet.

// A moment or a length of time, in microseconds.
pub type Micros = Int where 0 <= it <= max_time
pub type PacketSize = Int where 1 <= it <= max_packet_size

pub data Packet { sent: Micros, size: PacketSize }

// A packet and what became of it.
pub data Record { sent: Micros, size: PacketSize, arrived: Micros? }

// This is negative if the receiver's clock is far enough behind.
pub fn Record.delay(self) -> Int? { (try @arrived) - @sent }

pub fn count_lost(records: [Record]) -> Size { records.count(record => record.arrived is none) }

// Returns 0 if nothing arrived.
pub fn largest_delivered(records: [Record]) -> Int {
  claim every record in records { record.arrived is none or record.size <= result }
  claim result == 0 or records.any(record => record.arrived is not none and record.size == result)

  var largest = 0
  for record in records {
    if record.arrived is not none { largest = max(largest, record.size) }
  }

  largest
}

pub spec fn all_arrived(records: [Record]) -> Bool {
  every record in records { record.arrived is not none }
}

pub spec fn count_arrived(records: [Record]) -> Int {
  records.count(record => record.arrived is not none)
}

pub spec fn in_sending_order(records: [Record]) -> Bool {
  every later in 0..records.size {
    every earlier in 0..later { records[earlier].sent <= records[later].sent }
  }
}

pub table Problem | message: Str {
  bad_send_time   | "expected a send time in whole microseconds, from 0 to 10^16"
  bad_size        | "expected a size from 1 to 65535 bytes"
  bad_arrival     | "expected \"lost\", or an arrival time in whole microseconds, from 0 to 10^16"
  extra_field     | "there are more than three fields"
  out_of_order    | "this packet was sent before the one above it"
  zero_for_lost   | "this packet can't have arrived at 0. If it never arrived, write \"lost\""
  cut_short       | "this arrival time seems cut short. If it's whole, end the line with a line break"
}

// Reads the lines of one file, in order.
pub type Parser {
  last_sent: Micros,
  is_past_zero: Bool = false,  // Whether a record has arrived later than 0.
}

pub fn Parser.new() -> Parser { Parser { last_sent: 0 } }

// Returns none for a line with no packet. A trace can serve as traffic, so it may have an arrival.
pub fn Parser.packet(edit self, line: [u8]) -> Packet? {
  claim if succeeds { @keeps_order(old self, result?.sent) }

  (packet, arrival) = try @split(line)
  if arrival is some(word) { _ = parse_arrival(word) }
  packet
}

// Returns none for a line with no packet.
pub fn Parser.record(edit self, line: [u8]) -> Record? {
  claim if succeeds { @keeps_order(old self, result?.sent) }

  (packet, arrival) = try @split(line)
  word = arrival else fail Problem.bad_arrival
  arrived = parse_arrival(word)

  // A receiver's clock may start at 0, but some logs also write that for a lost packet.
  if arrived == 0 and packet.sent > 0 and @is_past_zero { fail Problem.zero_for_lost }
  if arrived is some(time) and time > 0 { @is_past_zero = true }
  Record { sent: packet.sent, size: packet.size, arrived }
}

// No packet is sent before the last one that was read, however many other lines lie between them.
spec fn Parser.keeps_order(self, earlier: Parser, sent: Int?) -> Bool {
  @last_sent == (sent else earlier.last_sent) and @last_sent >= earlier.last_sent
}

// Returns a line's packet and its third field.
fn Parser.split(edit self, line: [u8]) -> (Packet, [u8]?)? {
  var words = line[..line.find_or_end('#')].words()
  sent = parse_time(try words.next()) else fail Problem.bad_send_time
  size = parse_size(words.next() else fail Problem.bad_size) else fail Problem.bad_size
  arrival = words.next()
  if words.next() is not none { fail Problem.extra_field }
  if sent < @last_sent { fail Problem.out_of_order }

  @last_sent = sent
  (Packet { sent, size }, arrival)
}

// Whether the file may have ended in the middle of this line's arrival time. A time that has lost
// digits is far too early, so one that leaves some earlier packet as quick is taken to be whole.
pub fn seems_cut_short(line: [u8], record: Record, earlier: [Record]) -> Bool {
  if line.last() is not some('0'..='9') or line.has('#') { return false }
  delay = record.delay() else return false
  earlier.all(other => (other.delay() else Int.max_value()) > delay)
}

fn parse_time(word: [u8]) -> Micros? { Micros.of(try word.parse_digits(10)) }

fn parse_size(word: [u8]) -> PacketSize? { PacketSize.of(try word.parse_digits(10)) }

fn parse_arrival(word: [u8]) -> Micros? {
  if word == "lost".bytes { return none }
  parse_time(word) else fail Problem.bad_arrival
}

// Appends a line of traffic, without its line break.
pub fn Packet.write(self, edit line: List<u8>) {
  line.extend_number(@sent, 10)
  line.push(' ')
  line.extend_number(@size, 10)
}

// Appends a line of a trace, without its line break.
pub fn Record.write(self, edit line: List<u8>) {
  Packet { sent: @sent, size: @size }.write(edit line)
  line.push(' ')
  if @arrived is some(time) { line.extend_number(time, 10) } else { line.extend("lost") }
}
