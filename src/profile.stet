// A link's model, and the text that it's saved as. After its heading, that has a line for each
// field, with a name and then a whole number or the word "unknown". A # starts a comment.

must not panic

part proofs/profile

import ./trace { Micros, max_time }

const heading = "badnet-profile 1"

pub const certain = 1_000_000
pub const max_rate = 1_000_000_000_000
pub const max_queue = 500_000_000_000  // So that it fits an Int in millionths of a bit.

pub type Chance = Int where 0 <= it <= certain       // In parts per million.
pub type Rate = Int where 1 <= it <= max_rate        // In bits per second.
pub type QueueSize = Int where 0 <= it <= max_queue  // In bytes.
pub type Period = Int where 1 <= it <= max_time      // In microseconds.

// With fewer tries than this, that something never happened is no evidence that it's rare.
const min_tries = 20

// Estimates a chance from counts. It rounds up, so that whatever was seen can happen again.
pub fn share(hits: Size, misses: Size) -> Chance? {
  claim is_share(result, hits, misses)
  claim (result is none) == (hits == 0 and misses < min_tries)
  claim if result is some(chance) { (chance == 0) == (hits == 0) }

  if hits == 0 and misses < min_tries { return none }
  hits.mul_div(certain, hits + misses, :ceiling) else never
}

// Whether this is the hits' share of all the tries, rounded up, or none if there's no evidence.
pub spec fn is_share(chance: Int?, hits: Int, misses: Int) -> Bool {
  ppm = chance else return hits == 0 and misses < 20
  tries = hits + misses
  (hits > 0 or misses >= 20) and (ppm - 1) * tries < hits * 1_000_000 <= ppm * tries
}

// A field is none if it's unknown.
pub data Profile {
  delay: Micros? = none,   // The least that any packet takes, besides its time at the bottleneck.
  jitter: Micros? = none,  // Each packet takes up to this much longer, but keeps its place.
  rate: Rate? = none,
  queue: QueueSize? = none,  // This includes what's left of the packet that's being sent.
  outage_every: Period? = none,
  outage_length: Micros? = none,
  loss_start: Chance? = none,  // That a packet is lost at random, if the one before it wasn't.
  loss_end: Chance? = none,    // That a packet isn't lost at random, if the one before it was.
  reorder: Chance? = none,     // That a packet is held back, so that others can pass it.
  reorder_delay: Micros? = none,
  stall_every: Period? = none,
  stall_length: Micros? = none,
}

// Profiles that were saved before there were stalls lack those fields.
pub table Field    | least: Int | most: Int | is_required: Bool {
  delay_us         | 0          | max_time  | true
  jitter_us        | 0          | max_time  | true
  rate_bits_per_s  | 1          | max_rate  | true
  queue_bytes      | 0          | max_queue | true
  outage_every_us  | 1          | max_time  | true
  outage_length_us | 0          | max_time  | true
  loss_start_ppm   | 0          | certain   | true
  loss_end_ppm     | 0          | certain   | true
  reorder_ppm      | 0          | certain   | true
  reorder_delay_us | 0          | max_time  | true
  stall_every_us   | 1          | max_time  | false
  stall_length_us  | 0          | max_time  | false
}

pub type Invalid =
  | not_a_profile
  | bad_line(Size)
  | bad_value(Field)
  | repeated(Field)
  | missing(Field)
  | outages_overlap
  | endless_stall

Invalid is Shown {
  fn text(self) -> Text {
    match self {
      :not_a_profile => "this isn't a profile, since it doesn't begin with \"{heading}\""
      :bad_line(number) => "line {number}: expected a field's name and its value"
      :bad_value(field) => "{field.name} must be \"unknown\", or from {field.least} to {field.most}"
      :repeated(field) => "{field.name} is given twice"
      :missing(field) => "{field.name} is missing"
      :outages_overlap => "outage_length_us is more than outage_every_us"
      :endless_stall => "stall_length_us must be less than stall_every_us"
    }
  }
}

pub fn Profile.get(self, field: Field) -> Int? {
  match field {
    :delay_us => @delay
    :jitter_us => @jitter
    :rate_bits_per_s => @rate
    :queue_bytes => @queue
    :outage_every_us => @outage_every
    :outage_length_us => @outage_length
    :loss_start_ppm => @loss_start
    :loss_end_ppm => @loss_end
    :reorder_ppm => @reorder
    :reorder_delay_us => @reorder_delay
    :stall_every_us => @stall_every
    :stall_length_us => @stall_length
  }
}

fn Profile.set(edit self, field: Field, value: Int) {
  claim succeeds == (field.least <= value <= field.most)
  claim if succeeds {
    every other: Field {
      @get(other) == if other == field { some(value) } else { (old self).get(other) }
    }
  }

  if value < field.least or value > field.most { fail Invalid.bad_value(field) }

  match field {
    :delay_us => @delay = value
    :jitter_us => @jitter = value
    :rate_bits_per_s => @rate = value
    :queue_bytes => @queue = value
    :outage_every_us => @outage_every = value
    :outage_length_us => @outage_length = value
    :loss_start_ppm => @loss_start = value
    :loss_end_ppm => @loss_end = value
    :reorder_ppm => @reorder = value
    :reorder_delay_us => @reorder_delay = value
    :stall_every_us => @stall_every = value
    :stall_length_us => @stall_length = value
  }
}

pub fn Profile.outages_overlap(self) -> Bool {
  @outage_every is some(period) and @outage_length is some(length) and length > period
}

pub fn Profile.has_endless_stall(self) -> Bool {
  @stall_every is some(period) and @stall_length is some(length) and length >= period
}

// What's saved reads back exactly, unless its outages or its stalls don't fit their period.
pub proof fn reads_back(profile: Profile) {
  require not profile.outages_overlap(), not profile.has_endless_stall()
  claim decode(encode(profile)) == profile by { lines_read_back(profile, Field.all.size, []) }
}

pub fn encode(profile: Profile) -> List<u8> {
  claim result.size <= 400
  claim result == saved_text(profile, Field.all.size)

  var text = copy "{heading}\n".bytes
  for done, field in Field.all {
    invariant text == saved_text(profile, done)
    invariant text.size <= most_saved(done)

    text.extend(field.name)
    text.push(' ')
    if profile.get(field) is some(value) {
      text.extend_number(value, 10)
    } else {
      text.extend("unknown")
    }

    text.push('\n')
  }

  text
}

pub fn decode(text: [u8]) -> Profile {
  claim if succeeds {
    not result.outages_overlap() and not result.has_endless_stall()
  }

  claim every saved: Profile {
    if text.line_list() == saved_lines(saved, Field.all.size)
        and not saved.outages_overlap()
        and not saved.has_endless_stall() {
      succeeds and result == saved
    }
  }

  lines = text.lines()
  first = lines.first() else fail Invalid.not_a_profile
  if first.trim() != heading.bytes { fail Invalid.not_a_profile }

  var profile = Profile {}, seen = List<Field>()
  for at in 1..lines.size {
    invariant every saved: Profile {
      if text.line_list() == saved_lines(saved, Field.all.size) {
        every field: Field {
          seen.has(field) == (Int(field) < at - 1)
            and profile.get(field) == if Int(field) < at - 1 { saved.get(field) } else { none }
        }
      }
    }

    prove every saved: Profile {
      if text.line_list() == saved_lines(saved, Field.all.size) {
        reads_as(lines[at], Field.all[at - 1], saved.get(Field.all[at - 1]))
      }
    } by {
      field_reads_back(saved, Field.all[at - 1])
    }

    words = lines[at].cut('#').0.words().list()
    if words.is_empty() { continue }
    [name, value] = words else fail Invalid.bad_line(at + 1)
    field = Field.from_name(name.utf8_lossy()) else fail Invalid.bad_line(at + 1)
    if seen.has(field) { fail Invalid.repeated(field) }

    seen.push(field)
    if value != "unknown".bytes {
      profile.set(field, value.parse_digits(10) else fail Invalid.bad_value(field))
    }
  }

  for field in Field.all {
    if field.is_required and not seen.has(field) { fail Invalid.missing(field) }
  }

  if profile.outages_overlap() { fail Invalid.outages_overlap }
  if profile.has_endless_stall() { fail Invalid.endless_stall }
  profile
}

// The heading and the first `count` fields, as they're saved.
spec fn saved_text(profile: Profile, count: Int) -> [u8] {
  require 0 <= count <= Field.all.size

  if count == 0 { return heading.bytes + ['\n'] }
  saved_text(profile, count - 1) + field_line(profile, Field.all[count - 1]) + ['\n']
}

spec fn saved_lines(profile: Profile, count: Int) -> List<List<u8>> {
  require 0 <= count <= Field.all.size
  claim result.size == count + 1 and result[0] == heading.bytes
  claim every at in 1..result.size { result[at] == field_line(profile, Field.all[at - 1]) }

  if count == 0 { return [heading.bytes] }
  saved_lines(profile, count - 1) + [field_line(profile, Field.all[count - 1])]
}

spec fn field_line(profile: Profile, field: Field) -> [u8] {
  opaque
  field.name.bytes + [' '] + value_text(profile.get(field))
}

spec fn value_text(value: Int?) -> [u8] {
  if value is some(number) { signed_decimal(number) } else { "unknown".bytes }
}
