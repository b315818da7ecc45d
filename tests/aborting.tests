import cutoff { Controller, Settings, Step, Tally }
import ../demo/machine { Build, Machine }
import ./rig { after_noisy_runs, cautious, fill, fill_while, noisy, noisy_bag }

test "an abort at any tick turns the feed off, and neither classes nor learns" {
  var rehearsal = Controller.new(material: cautious)
  whole = fill(edit rehearsal)
  expect whole.outcome().top_ups == 2 and rehearsal.material() != cautious

  for ticks in 0..whole.drives.size {
    var controller = Controller.new(material: cautious), filler = Machine.new(noisy, 0)
    controller.start(noisy_bag)
    for _ in 0..ticks { filler.drive(controller.step(filler.read()).drive) }

    expect controller.abort() == Step { drive: :off, ending: :aborted(:requested) }
    expect controller.abort() == Step { drive: :off }
    expect controller.step(filler.read()) == Step { drive: :off }
    expect controller.material() == cautious and controller.tally() == Tally { aborted: 1 }
  }
}

test "a hopper that runs dry in either phase stalls the run, and the next run is good" {
  var controller = after_noisy_runs(5)
  before = controller.material()
  dry_at = each(0.0, 2000.0, 4900.0, 4950.0)
  record = fill_while(edit controller, noisy, noisy_bag, (_, _, filler) => {
    if filler.level >= dry_at { filler.build = Build { fast: 0.0, slow: 0.0 } }
  })

  expect record.ending == :aborted(:stalled) and record.drives.last() == :off
  expect controller.material() == before
  expect fill(edit controller).outcome().grade == :good
}

test "with a stuck sensor, the feed is on for exactly stall_ticks" {
  var controller = Controller.new(Settings { stall_ticks: 40 })
  controller.start(noisy_bag)
  for _ in 0..40 { expect controller.step(7) == Step { drive: :slow } }
  expect controller.step(7) == Step { drive: :off, ending: :aborted(:stalled) }
}

test "a valve that leaks never lets the reading settle" {
  var controller = after_noisy_runs(5)
  before = controller.material()
  record = fill_while(edit controller, noisy, noisy_bag, (_, _, filler) => filler.level += 0.3)
  expect record.ending == :aborted(:unsettled)
  expect controller.material() == before
}

test "a scale that starts shaking between top-ups gets no more of them" {
  var controller = Controller.new(material: cautious)
  var record = fill_while(edit controller, noisy, noisy_bag, (_, running, filler) => {
    if running.phase() == :topping_up { filler.build.flicker = 5 }
  })

  expect record.ending == :aborted(:unsettled)
  expect controller.material() == cautious
  record.drives.dedup()
  expect record.drives == [:fast, :slow, :off, :slow, :off]
}
