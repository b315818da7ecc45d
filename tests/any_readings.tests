// Gives a Controller readings that no machine would, and checks what the claims leave out.

import cutoff { Controller, Drive, Material, Settings, Target }

const brisk = Settings {
  settle_ticks: 2,
  flow_ticks: 2,
  lag_guess: 1.0,
  max_top_ups: 2,
  longest_pulse: 3,
  stall_ticks: 8,
  settle_timeout: 8,
}

// A reading is held for up to 7 ticks, so that runs often settle and top up.
type Hold = Int where 1 <= it <= 7
type Event = near(i8, Hold) | anywhere(Int) | disturb | abort

test "pulses keep to their limits, and every run ends" (events: List<Event>, value: i8) {
  var controller = Controller.new(brisk), previous = Drive.off
  var started = 0, pulses = 0, pulse_ticks = 0
  for event in events {
    if controller.phase() == :done {
      controller.start(Target { value, minus: 3, plus: 3 })
      started += 1
      pulses = 0
    }

    var readings = List<Int>()
    match event {
      :near(reading, ticks) => readings.grow_by(ticks, reading)
      :anywhere(reading) => readings.push(reading)
      :disturb => controller.disturb()
      :abort => _ = controller.abort()
    }

    for reading in readings {
      step = controller.step(reading)
      is_pulsing = controller.phase() == :topping_up and step.drive != :off
      if is_pulsing and previous == :off { pulses += 1 }
      pulse_ticks = if is_pulsing { pulse_ticks + 1 } else { 0 }
      previous = step.drive

      expect pulses <= brisk.max_top_ups and pulse_ticks <= brisk.longest_pulse
      if step.ending is some(:finished(outcome)) { expect outcome.top_ups == pulses }
    }
  }

  // No lag that was learned can be longer than the readings so far.
  for _ in 0..100 + 30 * events.size { _ = controller.step(0) }
  tally = controller.tally()
  expect tally.under + tally.good + tally.over + tally.aborted == started
}

test "extreme settings, materials and readings don't panic" (
  settings: Settings,
  material: Material,
  target: Target,
  readings: List<Int>,
) {
  var controller = Controller.new(settings, material)
  for reading in readings {
    if controller.phase() == :done { controller.start(target) }
    step = controller.step(reading)
    expect step.drive == :off or reading < target.value
  }
}

test "a net run keeps its tare, and is fed and classed by the net" (
  events: List<Event>,
  value: i8,
) {
  target = Target { value, minus: 3, plus: 3 }
  var controller = Controller.new(brisk), tare: Int? = none
  for event in events {
    if controller.phase() == :done {
      controller.resume() catch _ {
        controller.start_net(target, -20, 20)
        tare = none
      }
    }

    var readings = List<Int>()
    match event {
      :near(reading, ticks) => readings.grow_by(ticks, reading)
      :anywhere(reading) => readings.push(reading)
      :disturb => controller.disturb()
      :abort => _ = controller.abort()
    }

    for reading in readings {
      step = controller.step(reading)
      if tare is none { tare = controller.tare() }
      if controller.phase() != :done { expect controller.tare() == tare }
      if step.drive != :off {
        expect tare is some(empty) and -20 <= empty <= 20 and reading < value + empty
      }

      if step.ending is some(:finished(outcome)) {
        empty = tare else panic("it was classed with no tare")
        expect outcome.tare == empty and outcome.net == i128(reading) - empty
        expect (outcome.grade == :good) == (value + empty - 3 <= reading <= value + empty + 3)
      }
    }
  }
}
