// Reads . as a delivery, x as a random loss, and anything else as hidden.
import ./profile { Profile }
import ./samples { evenly, is_near, profile_of, trace_of }

fn steps_of(picture: Str) -> Steps {
  count_steps(picture.bytes.map(c => match c {
    '.' => State.good
    'x' => :bad
    else => :hidden
  }))
}

test "the chances are the shares of the steps, worked by hand" {
  steps = steps_of("....xxx..x.")
  expect steps == Steps { good_to_good: 4, good_to_bad: 2, bad_to_good: 2, bad_to_bad: 2 }
  expect steps.start_chance() == 333_334 and steps.end_chance() == 500_000
}

test "a hidden packet breaks the chain" { expect steps_of(".?x?.") == steps_of("") }

test "no loss is evidence only in a long enough trace" {
  expect steps_of(".".repeat(20)).start_chance() is none
  expect steps_of(".".repeat(21)).start_chance() == 0
  expect steps_of(each("....", "..xxx", "x".repeat(50))).end_chance() is none
}

test "bursts of loss are recovered" (seed: u8) {
  fitted = profile_of(
    trace_of(Profile { loss_start: 100_000, loss_end: 400_000 }, seed, evenly(10_000, 1000, 100))
  )
  expect is_near(fitted.loss_start, 100_000, 15) and is_near(fitted.loss_end, 400_000, 15)
}
