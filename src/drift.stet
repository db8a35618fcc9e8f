// Two clocks seldom tick at quite the same speed, so a trace's delays rise or fall steadily.
//
// Noise and queueing only ever add delay, so the drift is the slope of the line that lies closest
// under all the delays. To judge that line, we cut the trace into *sections* of equal active time,
// and see how near it each one comes.
import ./pauses { shortest_pause }
import ./quantile { Ranking }
import ./trace { Micros, Record }

pub const max_drift = 0.0005  // It's the most that NTP will correct.

const sections = 8
const max_raised = 2  // How many sections congestion may lift clear of the line.

// How fast the delays rise. A delay at the start is taken as it is.
pub data Drift { start: Micros = 0, slope: F64 = 0.0 }

pub fn Drift.at(self, time: Micros) -> Int {
  if @slope == 0.0 { return 0 }
  (@slope * F64(time - @start)).round().to_int() else panic("clocks drift slower than they run")
}

// The delay that a packet would have shown without the drift.
pub fn Drift.delay_of(self, record: Record) -> Int? { (try record.delay()) - @at(record.sent) }

// Delays are measured from this, so that they're small however far apart the clocks were set.
pub data Baseline { drift: Drift, least_delay: Int }

// Returns none if no packet arrived.
pub fn Baseline.under(records: [Record], drift: Drift) -> Baseline? {
  claim (result is none) == records.all(record => record.arrived is none)

  Baseline { drift, least_delay: try records.filter_map(record => drift.delay_of(record)).min() }
}

pub fn Baseline.height_of(self, record: Record) -> Int? {
  (try @drift.delay_of(record)) - @least_delay
}

// The line under a trace's delays, and how well they keep to it, in microseconds.
pub type Trend {
  pub readonly drift: Drift,
  gaps: [F64; sections],  // From the line to the lowest delay of each section.
  climb: F64,             // How far the line rises or falls in a section of median length.
  noise: F64,             // About how widely delays vary from one packet to the next.
  span: F64,
}

// What one packet shows of the base delay, and when it was sent.
pub data Point { time: Micros, height: F64 }

// Returns none if the points are too few, or all at one time. They come in order of time.
pub fn Trend.of(points: [Point], start: Micros) -> Trend? {
  if points.size < sections { return none }
  (left, right) = try closest_line_under(points)
  slope = left.slope_to(right)

  var active_span = 0
  for at in 1..points.size { active_span += points[at - 1].active_time_to(points[at]) }

  var gaps = [F64.infinity(); sections], durations = List.filled(sections, 0)
  var section = 0, active_time = 0, variation = 0.0, previous = points[0]
  for point in points {
    active_time += previous.active_time_to(point)
    while active_time * sections > active_span * (section + 1) { section += 1 }

    gaps[section] = min(gaps[section], point.height_above(left, slope))
    durations[section] += point.time - previous.time
    variation += point.height_above(previous, slope).abs()
    previous = point
  }

  Trend {
    drift: Drift { start, slope },
    gaps,
    climb: slope.abs() * F64(try Ranking.new(durations).at(50)),
    noise: 3.0 * variation / F64(points.size),  // Uniform draws differ by a third of their range.
    span: F64(previous.time - points[0].time),
  }
}

// Returns the edge of the points' lower convex hull that spans the middle of their time.
fn closest_line_under(points: [Point]) -> (Point, Point)? {
  var hull = List<Point>()
  for point in points {
    while hull.size >= 2 and not hull[hull.size - 1].is_below(hull[hull.size - 2], point) {
      _ = hull.pop()
    }

    hull.push(point)
  }

  middle = ((try hull.first()).time + (try hull.last()).time) / 2
  right = try hull.find_where(point => point.time > middle)
  (hull[right - 1], hull[right])
}

fn Point.is_below(self, from: Point, to: Point) -> Bool {
  (@height - from.height) * F64(to.time - from.time)
    < (to.height - from.height) * F64(@time - from.time)
}

fn Point.slope_to(self, later: Point) -> F64 { (later.height - @height) / F64(later.time - @time) }

fn Point.active_time_to(self, later: Point) -> Int { min(later.time - @time, shortest_pause) }

// Above the line that runs through `other` at this slope.
fn Point.height_above(self, other: Point, slope: F64) -> F64 {
  @height - other.height - slope * F64(@time - other.time)
}

// Whether clocks could give this slope, and it stands out from the noise in most sections.
pub fn Trend.is_plausible(self) -> Bool {
  clear_gaps = @gaps.filter(gap => @stands_out_from(gap))
  error = (clear_gaps.max() else return false) + 1.0  // Times are whole microseconds.
  clear_gaps.size > sections / 2 and @drift.slope.abs() <= max_drift + error / @span
}

// Whether the delays also keep to the line from one end of the trace to the other.
pub fn Trend.is_steady(self) -> Bool {
  @is_plausible()
    and not @is_raised(@gaps[0])
    and not @is_raised(@gaps[sections - 1])
    and @gaps.count(gap => @is_raised(gap)) <= max_raised
    and @gaps.all(gap => @is_raised(gap) or @stands_out_from(gap))
}

// Whether removing the drift explains enough more of the mean delay to be believed. A real one that
// nothing else explained would save half of its whole rise.
pub fn Trend.is_borne_out_by(self, saving: F64) -> Bool { saving > @climb }

fn Trend.stands_out_from(self, gap: F64) -> Bool { gap < 2.0 * @climb }

// Real clocks wander a little about their drift.
fn Trend.is_raised(self, gap: F64) -> Bool { gap > max(@noise, @climb / 4.0) }
