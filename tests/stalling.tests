import cutoff { Controller, Material, Settings, Target }
import math { tau }
import random
import ../demo/machine { Build }
import ./rig {
  after_pretend_runs, bag_of, between, cautious, fill, fill_misread, practice, pretend, pretend_bag,
}

test "a run finishes and teaches, though the reading drops as the fast stream ends" {
  var controller = Controller.new(Settings { rebound: 240 })
  build = Build { ..pretend, force: 12.0 }
  for _ in 0..2 {
    expect fill(edit controller, build, pretend_bag).ending is :finished(_)
  }

  expect controller.material().fast is not none
}

test "one high reading doesn't stall a new material's run" {
  var controller = Controller.new()
  record = fill_misread(edit controller, pretend, pretend_bag, (tick, reading) => {
    if tick == 500 { reading + 300 } else { reading }
  })

  expect record.ending is :finished(outcome) and outcome.grade == :good and outcome.is_disturbed
  expect controller.material() == Material {}
}

test "a knock that ends the fast phase doesn't stall the slow one" {
  var controller = after_pretend_runs(5)
  before = controller.material()
  record = fill_misread(edit controller, pretend, pretend_bag, (tick, reading) => {
    if 150 <= tick <= 152 { reading + 1000 } else { reading }
  })

  expect record.ending is :finished(outcome) and outcome.grade == :good and outcome.is_disturbed
  expect controller.material() == before
}

test "a hopper that runs dry after a knock stalls the run" {
  var controller = Controller.new()
  record = fill_misread(edit controller, pretend, pretend_bag, (tick, reading) => {
    if tick == 500 { reading + 300 } else { min(reading, 2000) }
  })

  expect record.ending == :aborted(:stalled) and 1015 < record.last_tick() <= 1115
  expect controller.material() == Material {}
}

test "a scale that shakes over a dry hopper stalls the run" {
  var controller = Controller.new()
  record = fill_misread(edit controller, pretend, pretend_bag, (tick, _) => tick % 2 * 10)
  expect record.ending == :aborted(:stalled) and record.last_tick() <= 300
}

// Early in a run, a long knock or a deep sway can look just like a container that's gone. So the
// tests that draw them allow a run to be lost, but only by that rule.
data Knock { from: Int, ticks: Int, height: Int, is_ringing: Bool }

fn Knock.draw(edit rng: random.Rng, lowest: Int, highest: Int) -> Knock {
  Knock {
    from: between(edit rng, 1, 600),
    ticks: between(edit rng, 1, 25),
    height: between(edit rng, lowest, highest),
    is_ringing: false,
  }
}

fn Knock.at(self, tick: Int) -> Int {
  age = tick - @from
  if not (0 <= age < @ticks) { return 0 }
  if @is_ringing { @height / (-2).pow(age) } else { @height }
}

test "a run whose product keeps arriving isn't stalled, whatever it read earlier" (seed: Int) {
  var rng = random.new(seed)
  slow = each(0.1, 0.5, 2.0)
  build = Build { slow, fast: 10.0 * slow, force: F64(rng.below(30)), flicker: rng.below(2) }
  settings = Settings { rebound: 700 }
  var controller = Controller.new(settings)
  practice(edit controller, rng.below(4), build, bag_of(1000))

  // One knock goes down or rings, and the others only go up. Someone may lean on the scale too.
  var knocks = List.filled_by(rng.below(5), _ => Knock.draw(edit rng, 1, 1000))
  knocks.push(Knock { ..Knock.draw(edit rng, -1000, 0), is_ringing: rng.below(2) == 0 })
  knocks.push(Knock { ..Knock.draw(edit rng, 0, 1000), ticks: rng.below(50) })

  record = fill_misread(edit controller, build, pretend_bag, (tick, reading) => {
    reading + knocks.sum(knock => knock.at(tick))
  })

  expect record.ending is :finished(_) or record.is_rightly_lost(settings)
}

// A knock that seems about to reach the target rightly stops the feed. None here comes near this.
const far = bag_of(40_000)

test "a run isn't stalled by a weight that stays on the scale for any time" (seed: Int) {
  var rng = random.new(seed), controller = Controller.new()
  weight = Knock { ..Knock.draw(edit rng, 10, 1500), ticks: between(edit rng, 1, 1000) }
  record =
    fill_misread(edit controller, pretend, far, (tick, reading) => { reading + weight.at(tick) })

  if record.is_rightly_lost() { return }
  expect record.ending is :finished(outcome) and outcome.grade == :good and outcome.is_disturbed
}

test "a knocked run isn't stalled if its product comes in lumps, or its scale shakes" (seed: Int) {
  var rng = random.new(seed), controller = Controller.new()
  knock = Knock.draw(edit rng, 1, 3000)
  lump = between(edit rng, 1, 100)
  shake = rng.below(50)
  record = fill_misread(edit controller, pretend, far, (tick, reading) => {
    if reading > far.value - 1000 { return reading }
    reading / lump * lump + knock.at(tick) + rng.below(shake + 1)
  })

  if record.is_rightly_lost() { return }
  expect record.ending is :finished(outcome) and outcome.grade == :good
}

// This covers every drop that's drawn here, so no run is lost.
const bouncy = Settings { rebound: 10_000 }

test "a reading that goes flat stalls the run, whatever it read earlier" (seed: Int) {
  settings = each(Settings {}, bouncy)
  var rng = random.new(seed), controller = Controller.new(settings)
  knock = Knock.draw(edit rng, -3000, 3000)
  last_rise = knock.from + knock.ticks + between(edit rng, 5, 300)
  drop = each(0, between(edit rng, 1, 2000))
  var flat = 0
  record = fill_misread(edit controller, pretend, far, (tick, reading) => {
    if tick > last_rise { return flat }
    flat = reading - drop
    reading + knock.at(tick)
  })

  expect record.last_tick() <= last_rise + 100
  if record.is_rightly_lost(settings) { return }
  expect record.ending == :aborted(:stalled) and last_rise < record.last_tick()
}

test "a dip in a flat reading doesn't put off the stall" {
  var controller = Controller.new()
  dip = Knock { from: each(1..100), ticks: 3, height: -300, is_ringing: false }
  record = fill_misread(edit controller, pretend, far, (tick, _) => dip.at(tick))
  expect record.ending == :aborted(:stalled) and record.last_tick() == 100
}

test "coming back from a dip is a bounce within the noise of where it began, and else a climb" {
  (back_to, stalls_at) = each((-2, 100), (-3, 151))
  var controller = Controller.new()
  record = fill_misread(edit controller, pretend, far, (tick, _) => {
    if tick < 50 { 0 } else if tick == 50 { -300 } else { back_to }
  })

  expect record.ending == :aborted(:stalled) and record.last_tick() == stalls_at
}

test "a top-up's progress counts from where the reading came to rest" {
  var controller = Controller.new(Settings { stall_ticks: 5, max_top_ups: 50 })
  controller.start(Target { value: 100, minus: 0, plus: 0 })

  // The third tick of feed brings the reading back to nearly where it began, and the rest do
  // nothing.
  var step = controller.step(100), feed_ticks = 0
  while step.ending is none {
    step = controller.step(if feed_ticks < 3 { 90 } else { 99 })
    if step.drive != :off { feed_ticks += 1 }
  }

  expect step.ending == :aborted(:stalled) and feed_ticks == 3 + 5
}

type Sway = sine | square | rising_saw | falling_saw | spike

// How high it is, from 0 to 1, at a `phase` from 0 to 1.
fn Sway.at(self, phase: F64) -> F64 {
  match self {
    :sine => (1.0 + (tau * phase).sin()) / 2.0
    :square => phase.round()
    :rising_saw => phase
    :falling_saw => 1.0 - phase
    :spike => if phase == 0.0 { 1.0 } else { 0.0 }
  }
}

test "no sway keeps the feed on once the hopper is dry" (seed: Int) {
  var rng = random.new(seed)
  sway = each(Sway.all)
  settings = each(Settings {}, bouncy)
  for _ in 0..10 {
    period = between(edit rng, 2, if rng.below(2) == 0 { 30 } else { 500 })
    height = F64(between(edit rng, 1, 500))
    knock = Knock.draw(edit rng, 0, 2000)
    dry_at = rng.below(1000)
    var controller = Controller.new(settings), level = 0
    record = fill_misread(edit controller, pretend, far, (tick, reading) => {
      if tick < dry_at {
        level = reading
        return level + knock.at(tick)
      }

      level + (height * sway.at(F64(tick % period) / F64(period))).to_int_clamped()
    })

    expect record.last_tick() <= dry_at + 200 + 3 * period
    if record.is_rightly_lost(settings) { continue }
    expect record.ending == :aborted(:stalled) and dry_at <= record.last_tick()
  }
}

test "random shaking over a dry hopper stalls the run" {
  var controller = Controller.new()
  record = fill(edit controller, Build { fast: 0.0, slow: 0.0, flicker: each(2..100) })
  expect record.ending == :aborted(:stalled) and record.last_tick() <= 1000
}

test "top-ups from a dry hopper add up to a stall, unless they run out first" {
  max_top_ups = each(2, 8)
  var controller = Controller.new(Settings { max_top_ups }, cautious)
  record = fill_misread(edit controller, pretend, bag_of(8), (_, _) => 0)
  expect controller.material() == cautious
  if max_top_ups == 8 {
    expect record.ending == :aborted(:stalled) and record.ticks_at(:slow) == 100
  } else {
    expect record.outcome().grade == :under and record.ticks_at(:slow) < 100
  }
}
