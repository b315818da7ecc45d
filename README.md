# cutoff
Decides when to slow and stop a fill, so that whatever is still on its way lands on target. It suits a filler, a winder or a positioner.

You give it a whole-number reading at a steady rate, and it answers `:fast`, `:slow` or `:off`. It stops early by the overrun that it predicts from the present flow, waits for the reading to settle, tops up with short pulses, and learns from the result. It reads no sensor, clock or file itself.

## Use it
Add this folder to your program with `stet add DIR fill/cutoff`. Other languages can call it too: `stet build --lib python -o dist/python` builds it for Python, and test/hosts.sh has an example.

```stet
import fill/cutoff { Controller, Target }

fn main() {
  var controller = Controller.new()
  for _ in 0..3 {
    controller.start(Target { value: 5000, minus: 5, plus: 5 })

    // A pretend filler, whose product takes 15 ticks to fall.
    var weight = 0, falling = List.filled(15, 0)
    loop {
      step = controller.step(weight)

      // Always obey `drive`, even on the step that ends the run.
      falling.push(match step.drive { :fast => 20; :slow => 2; :off => 0 })
      weight += falling.remove(0)

      match step.ending else continue {
        :finished(bag) => Console.print("{bag.reading} is {bag.grade}, top-ups: {bag.top_ups}")
        :aborted(reason) => Console.print("aborted: {reason}")
      }

      break
    }
  }
}
```
```text
5000 is good, top-ups: 1
5000 is good, top-ups: 0
5000 is good, top-ups: 0
```
demo/main.stet does the same on a noisy machine whose product changes.

| Call | What it does |
|-|-|
| `Controller.new(settings, material)` | Both are optional. Keep one controller for each material on each machine. |
| `start(target)` | Begins a run. It fails if one is in progress. |
| `step(reading)` | Says what the feed should do until the next reading, and once per run, how the run ended. |
| `disturb()` | Says that something upset this run. It goes on, but teaches nothing. |
| `abort()` | Ends the run at once. Turn the feed off. |
| `material()` | What's been learned. Save it with `json.encode`, and pass it to `new` next time. |
| `tally()` | How many runs were under, good, over and aborted. |
| `phase()`, `target()`, `is_disturbed()` | The state of the run in progress. |

The target is a reading, so tare first, and the reading has to rise toward it. If yours falls, negate both.

## Settings
Time is counted in readings, called *ticks*. The *lag* is how many ticks' worth of flow still arrive after a stop. The defaults suit 10 to 100 readings a second. Set `noise` for your sensor, and scale the times if you read faster.

| Setting | Default | Meaning |
|-|-|-|
| `noise` | 2 | How far apart two readings can be at rest. |
| `settle_ticks` | 20 | The reading has settled when this many in a row are within `noise`. The count starts one lag after the feed goes off. |
| `flow_ticks` | 16 | The flow is measured over this, or half the lag if that's longer. |
| `lag_guess` | 30.0 | The lag for a material's first run at each speed. Guess high: too low goes over. |
| `speed_ratio_guess` | 30.0 | Fast flow divided by slow, for the first fast run. Guess high. |
| `max_top_ups`, `longest_pulse` | 8, 25 | How many pulses a run gets, and how many ticks each may last. |
| `stall_ticks` | 100 | Abort if the feed is on this long with no rise (see [Stalls](#stalls)). It has to be longer than the lag. |
| `settle_timeout` | 1000 | Abort if settling takes this many extra ticks. |
| `rebound` | 0 | A fall from the peak of more than this plus twice the noise is a disturbance. Raise it for a scale that rings, or to cover how high the fast stream's force makes it read, or nothing will be learned. |
| `max_rise` | none | If set, a larger rise in one tick is a disturbance. |

## How it learns
A material is a flow and a lag for each speed, and a lag for pulses. The overrun is the present flow times the learned lag, so the switch points follow the flow and carry over to other targets. **A new material's first run is all slow,** and its second may slow very early. After that, the fast phase leaves room for a slow one of at least three lags. Each result moves the figures a quarter of the way, except that a rise in the fast ones is taken at once.

A fill that's over within about two lags is timed mostly by the learned flow, so it's only as accurate as that flow is constant.

### A scale that feels the stream
Such a scale reads high while product is landing, so its lag is shorter than the time that the product takes to fall. If `rebound` is set, a material learns that time too, as its `delay`. Where the delay is longer than the lag, it takes the lag's place in timing the slow phase, the flow's measurement and the settling, and the slow point leaves room for the force.

The feed is always off once the reading is at the target. So if the slow stream's force is more than what's in the air plus the lower tolerance, every fill needs a top-up. On the pretend filler, that's a scale that adds 18 or more times what lands in a tick. Slow the slow feed, or widen the tolerance.

## Stalls
A run is aborted as stalled once the feed has been on for `stall_ticks` with no rise of more than `noise`. If the reading has fallen, a rise counts from where it fell to, unless it only bounces straight back.

Shaking is told from flow by the *floor*, which is the lowest of the last `stall_ticks` readings, measured afresh after each new peak. Product lifts the floor, and shaking doesn't. So **a run is also stalled if the reading is back within `noise` of a floor that has made no new high for `stall_ticks`.**

That rule's limit is that the upswing of a sway looks like flow, and deep dips look like shaking:
- A steady shake or sway over a dry hopper keeps the feed on for up to twice `stall_ticks` plus three of its periods. One that's random, growing or dying away can take longer, since each new peak or higher floor starts the wait again.
- Flowing product can be taken for shaking if, while still below an earlier peak, the reading more than once loses all that it gained in the last `stall_ticks`. Raise `stall_ticks` if yours does.

## What's proved
These hold for any settings, readings and order of calls:
- A run's phase never goes back, and the feed is fast only in the fast phase.
- Once the feed has been off, it comes on again only at a reading that's under tolerance and has settled: the last `settle_ticks` readings were taken with the feed off, and are within `noise` of each other.
- The answer is `:off` to any reading at or past the target, on a run's last step, and between runs.
- What was learned changes only on the step that finishes a run, and never if that run was marked as disturbed. So an aborted run changes nothing.
- Each run that ends is reported and counted exactly once. A finished one is classed by its settled reading, with both ends of the tolerance good.
- The package's own arithmetic and indexes don't panic, short of a count reaching 2^63.

## What's only tested
On simulated machines, and not on real ones:
- That fills land within tolerance, and come to need no top-ups, across flows, lags, stream forces, targets and drift.
- That knocks, lumps, stalls and restless readings are noticed, and that runs end.
- That flowing product isn't taken for a stall, nor shaking for flow, within the limit above.
- That material in the air is waited for, and that pulses keep to their limits.
- That a material reads back from JSON. Its figures' ranges are checked as it's read.
