# cutoff
Decides when to slow and stop a fill, so that whatever is still on its way lands on target. It suits a filler, a winder or a positioner.

You give it a whole-number reading at a steady rate, and it answers `:fast`, `:slow` or `:off`. It stops early by the overrun that it predicts from the present flow, waits for the reading to settle, tops up with short pulses, and learns from the result. It reads no sensor, clock or file itself.

## Use it
Add this folder to your program with `stet add DIR fill/cutoff`. Other languages can call it too: `stet build --lib python -o dist/python` builds it for Python, and test/hosts.sh has an example.

```stet
import fill/cutoff { Controller, Target }

fn main() {
  var controller = Controller.new()
  for _ in 0..3 {
    controller.start(Target { value: 5000, minus: 5, plus: 5 })

    // A pretend filler, whose product takes 15 ticks to fall.
    var weight = 0, falling = List.filled(15, 0)
    loop {
      step = controller.step(weight)

      // Always obey `drive`, even on the step that ends the run.
      falling.push(match step.drive { :fast => 20; :slow => 2; :off => 0 })
      weight += falling.remove(0)

      match step.ending else continue {
        :finished(bag) => Console.print("{bag.reading} is {bag.grade}, top-ups: {bag.top_ups}")
        :aborted(reason) => Console.print("aborted: {reason}")
      }

      break
    }
  }
}
```
```text
5000 is good, top-ups: 1
5000 is good, top-ups: 0
5000 is good, top-ups: 0
```
demo/main.stet does the same on a noisy machine whose product changes.

| Call | What it does |
|-|-|
| `Controller.new(settings, material)` | Both are optional. Keep one controller for each material on each machine. |
| `start(target)` | Begins a run. It fails if one is in progress. After an abort, the run [waits for rest](#after-an-abort) first. |
| `start_net(target, lightest, heaviest)` | Begins a [net run](#net-runs), whose target is for the contents alone. |
| `resume()` | Begins a run that [finishes the container](#resuming) of an aborted net run. |
| `change_target(target)` | Gives the run in progress a [new target](#changing-the-target). |
| `step(reading)` | Says what the feed should do until the next reading, and once per run, how the run ended. |
| `disturb()` | Says that something upset this run. It goes on, but teaches nothing. |
| `abort()` | Ends the run at once. Turn the feed off. |
| `material()` | What's been learned. Save it with `json.encode`, and pass it to `new` next time. |
| `tally()` | How many runs were under, good, over and aborted. |
| `phase()`, `target()`, `tare()`, `is_disturbed()` | The state of the run in progress. The target is as you last gave it. |

A plain run's target is a reading, so tare first or use a net run. The reading has to rise toward it, and if yours falls, negate both. Start a plain run with the reading at rest.

### After an abort
Whatever the reason, the next run keeps the feed off until the lag has passed and the reading has settled, and its phase is `:waiting` until then. It takes the settled reading as its first, and knows nothing of the others. A new net run goes on to wait for its tare. Readings that you give between the runs count toward the wait, but not toward `settle_timeout`. Aborting a run that's waiting starts the wait again.

A new controller knows of no abort, and starts at once. And if product takes longer to show than the lag plus `settle_ticks`, as when `lag_guess` is far too low, the fall has just grown or the fast feed's is much longer than the slow one's, the wait can end while some is in the air.

## Net runs
A net run tares each container itself. Give it the target for the contents, and the lightest and heaviest reading of an empty container.

```stet
import fill/cutoff { Controller, Target }

fn main() {
  var controller = Controller.new()
  for empty in [100, 137, 0] {
    controller.start_net(Target { value: 5000, minus: 5, plus: 5 }, 100, 140)

    var weight = empty, falling = List.filled(15, 0)
    loop {
      step = controller.step(weight)
      falling.push(match step.drive { :fast => 20; :slow => 2; :off => 0 })
      weight += falling.remove(0)

      match step.ending else continue {
        :finished(bag) => if bag.net is some(net) {
          Console.print("{net} is {bag.grade}, and the scale reads {bag.reading}")
        }
        :aborted(reason) => Console.print("aborted: {reason}")
      }

      break
    }
  }
}
```
```text
5000 is good, and the scale reads 5100
5000 is good, and the scale reads 5137
aborted: no_container
```
`start_net` fails, and changes nothing, if a run is in progress (`AlreadyRunning`), or if the range is backwards or the target plus some reading in it wouldn't fit in an Int (`BadRange`).

The run is `:waiting`, with the feed off, until the reading has settled within the range, both ends included. That reading is the *tare*. There's no lag to wait for, and readings from before the start don't count. After an abort, that wait comes first, and the count begins with the reading that ends it. So you can start while the scale is bare or still holds the last bag, and nothing that it reads before the tare disturbs the run, loses it or teaches. With no tare after `settle_ticks` plus `settle_timeout` readings, it's aborted: as `no_container` if the reading has settled below the range, as `not_empty` if above, and otherwise as `unsettled`.

**Anything that rests within the range passes for an empty container,** such as a hand, spilled product or a light bag with a little in it. Keep the range narrow, and leave the bare scale's reading out of it.

From the tare on, it's a plain run whose target is that much higher, so one material serves both kinds. Its outcome has the `tare` and the `net`, and its other readings are as the scale gave them. The net is an i128, since the difference of two readings may not fit in an Int. A plain run has neither.

### Resuming
If a net run is aborted after it has its tare, as when the hopper runs dry, `resume()` finishes the same container. It's a new run, counted by itself and not yet disturbed, with the target, range and tare that the aborted run last had, and it can be resumed in turn. It waits as after any abort, and fills from the reading that ends the wait, or from its first if the wait is already over. **It's lost at that reading, having fed nothing, if that's more than `rebound` plus twice `noise` below the tare, or below any [level](#lost-containers) that a run has reached in this container.**

That can't notice a swap for something that weighs as much as those, and the last of the product to land is in no level yet. So resume only if the container hasn't been changed.

`resume` fails, and changes nothing, if a run is in progress (`AlreadyRunning`), or unless the last run had a tare and was aborted without being lost (`NothingToResume`).

## Changing the target
`change_target` gives the run in progress a new target, with its tolerances. It can be higher or lower, and can be changed any number of times, in any phase.

```stet
controller.change_target(Target { value: 6000, minus: 5, plus: 5 })
```
`target()` gives the new one at once, and from the next reading on, the run fills to it and is classed by it. It's still the same run, and is counted once. A change isn't a disturbance and doesn't clear one, and the target that a run already has makes no difference to it. In a net run, the new target is for the contents. The range and any tare stay as they are, and a resumed run keeps the new target.

It fails, and changes nothing, if no run is in progress, even if the last one could be resumed (`NotRunning`), or if a net target plus some reading in the range wouldn't fit in an Int (`BadRange`).

**Change it as early as you can, since a run never goes back a phase.** A change that's made while both targets still leave room for the fast phase costs nothing. A later one is accepted too, and a target that's lowered to well above what's been sent is met, with top-ups if need be. These are the limits:
- **Raised in the slow phase,** the rest is filled slowly.
- **Raised once the feed has stopped,** it's made up only by the top-ups that the run has left, and the run is under if they aren't enough. On the pretend filler, they can add 400. To add more, abort after the change, and then resume a net run or start another plain one.
- **Lowered to less than has been sent,** the run stops as soon as it can tell, and is over unless the tolerance covers the difference.
- **Lowered to little more than that,** the run stops by what it reckons is still in the air. That's rougher than a full slow phase, so it may need a top-up, or go over by up to about what the slow feed has in the air. Over is likeliest early in a fast phase, since the run won't stop by the learned fast flow alone if being wrong would leave more than its top-ups can add.
- **Lowered to less than what's been sent plus the stream's force,** on a [scale that feels it](#a-scale-that-feels-the-stream), the reading gets to the target too soon and the feed has to stop. The run is under if its top-ups can't make up the difference. A valve that's slow to open leaves them less to add, and then a large fast flow can do the same without a force.
- **Lowered to a small target in a new material's first run,** it counts as a [small first fill](#how-it-learns), with the same limits. That's the one late change that can spoil later runs.

A run is *cut short* if its target is lowered after the first phase that fed, or so far that this phase ends at once, and the slow phase lasts less than two lags plus the time that the flow is measured over. It still teaches, but not the slow speed if it had a fast phase. If it's over, it counts toward [two in a row](#how-it-learns), but its own lag isn't believed at once.

## Settings
Time is counted in readings, called *ticks*. The *lag* is how many ticks' worth of flow still arrive after a stop. The defaults suit 10 to 100 readings a second. Set `noise` for your sensor, and scale the times if you read faster.

| Setting | Default | Meaning |
|-|-|-|
| `noise` | 2 | How far apart two readings can be at rest. |
| `settle_ticks` | 20 | The reading has settled when this many in a row are within `noise`. The count starts one lag after the feed goes off, or [once the product has shown](#waiting-for-product) if that's later, and starts again at a reading that breaks it, so stillness can take up to twice this long to be seen. It's also how long a fall must last for a run to be [lost](#lost-containers). |
| `flow_ticks` | 16 | The flow is measured over this, or half the lag if that's longer. |
| `lag_guess` | 30.0 | The lag for a material's first run at each speed, and the most that the fast one is taken to be until it has shown. Guess high: too low goes over. |
| `speed_ratio_guess` | 30.0 | Fast flow divided by slow, for the first fast run. Guess high. |
| `max_top_ups`, `longest_pulse` | 8, 25 | How many pulses a run gets, and how many ticks each may last. |
| `stall_ticks` | 100 | Abort if the feed is on this long with no rise (see [Stalls](#stalls)). It has to be longer than the lag, and than the slow feed takes to show from rest. It's also how long a run [waits for product](#waiting-for-product) to show. |
| `settle_timeout` | 1000 | Abort if settling takes this many extra ticks. |
| `rebound` | 0 | A fall from the peak of more than this plus twice the noise is a disturbance. Raise it for a scale that rings, or to cover how high the fast stream's force makes it read, or nothing will be learned. |
| `max_rise` | none | If set, a larger rise in one tick is a disturbance. It has to cover the fast flow and its force. Without it, a lump isn't noticed, and its run teaches. |

## Waiting for product
A run is meant to be classed by what its container holds once everything has landed, even if the *fall*, the time that product takes to land, has grown since the lag was learned. So **stillness doesn't count until the reading has risen by more than `noise` since the feed came on,** for the first feed and for each pulse. If nothing shows within `stall_ticks` of the feed coming on, the run goes on as though nothing was sent. That makes a run slower only if its product is late, or if a feed or a pulse delivers no more than `noise`, as when it's too short to open the valve.

**A rise that first shows later than that lengthens no lag,** and nor does it lengthen the [delay](#a-scale-that-feels-the-stream). The run is still classed by its settled reading, and can still teach a flow, as with any lump that isn't noticed. If it's over, it still counts toward two in a row. **Something that's added by hand within `stall_ticks` can't be told from late product, and may be taken for it.** The lag is then learned too long, and the next few fills can be slow, need top-ups or be under. Call `disturb()` when you add anything.

A run that isn't disturbed can still be classed or topped up with product in the air, in these cases:
- **The fall is longer than `stall_ticks`,** counting any time that the valve takes to open.
- **The product that showed isn't the last to land.** A run waits out the learned lag of each speed that it used. But if one speed's fall has grown by more than `settle_ticks` and that's not yet learned, the other's product can end the wait. That's been seen in runs that are [cut short](#changing-the-target), and on a scale that feels the stream. An unnoticed lump can end it too.
- **The stream passes for rest,** since it delivers no more than `noise` in `settle_ticks`, and the learned lag is too short. Raise `settle_ticks`.
- **The product is an aborted run's,** and the [wait after the abort](#after-an-abort) was too short for it.

## How it learns
A material is a flow and a lag for each speed, and a lag for pulses. The overrun is the present flow times the learned lag, so the switch points follow the flow and carry over to other targets. **A new material's first run is all slow,** and its second may slow very early. After that, the fast phase leaves room for a slow one of at least three lags. Each result moves the figures a quarter of the way, except that a rise in the fast ones is taken at once. After a sudden large rise in the flow, several fills can be over, so start a new material if you know of one.

A short fast phase doesn't show the fast lag. Until a longer one has, the material's `longest_fast_lag` holds the most that it may be, and runs allow for that. So small and large targets can come in any order, so long as `lag_guess` covers both speeds.

**When two fills in a row are over, a longer lag is believed at once,** so a lasting rise in the lag puts at most two in a row over, within [these limits](#where-fills-dont-come-right). Runs that are aborted or disturbed, or that began with enough, neither count nor break the row, and one that's [cut short](#changing-the-target) leaves the lag to the next. The material's `was_over` holds the row, so it's saved with the rest. A longer lag is also believed at once from a single fill that isn't cut short, if its product showed only after the feed had been off for the lag and `settle_ticks`. Either way, the product has to show [within `stall_ticks`](#waiting-for-product). A run that never turned the feed on teaches nothing.

**Give a new material a large target first,** of at least five times what the slow feed has in the air. With no flow known, the feed stays on until product shows, so a smaller one can go over whatever `lag_guess` is. Nor does it show the stream's force, and until a fill has, a fast one can stop far short and be under.

A fill that's over within about two lags is timed mostly by the learned flow, so it's only as accurate as that flow is constant.

### A scale that feels the stream
Such a scale reads high while product is landing, so its lag is shorter than the time that the product takes to fall. If `rebound` is set, a material learns that time too, as its `delay`. Where the delay is longer than the lag, it takes the lag's place in timing the slow phase, the flow's measurement and the settling, and the slow point leaves room for the force.

The feed is always off once the reading is at the target. So if the slow stream's force is more than what's in the air plus the lower tolerance, every fill needs a top-up. On the pretend filler, that's a scale that adds 18 or more times what lands in a tick. Slow the slow feed, or widen the tolerance.

### Where fills don't come right
On a steady machine, fills come to be good without top-ups. Besides the force above, these are the limits that simulation has shown. *Inertia* is how many ticks the flow takes to get two thirds of the way to a new speed.
- **The tolerance has to cover the scatter.** A stop can only be made on a tick, and the lag multiplies any error in the measured flow. With a slow flow of 2 and a tolerance of 5, a sensor that flickers by 1 leaves up to one fill in a hundred over or topped up, across lags of up to 95. With an inertia of 45, a quiet one can do so too.
- **The slow flow has to stand out from the noise within `flow_ticks`.** If it doesn't, as with 0.1 a tick and the defaults, the lag is learned too short and an odd fill goes well over. Raise `flow_ticks` until the slow feed delivers four times `noise` in it.
- **A valve that's slow to open upsets fills that are over within about two lags.** They can keep needing a top-up, and one that follows smaller ones can go over. They also teach too low a slow flow, so a large fill that follows several of them can miss, mostly if the lag is long. Keep a controller for each such target. A short fast phase allows for the valve, but only once a top-up has shown how slow it is.
- **A small fill on a sluggish machine with a strong force can keep needing a top-up,** and then is good. That's been seen for targets of one to two lags' worth of slow flow, with an inertia of 10 or more, and a force of over half of what's in the air.
- **After the lag rises, a third fill can still be over by scatter, or on a sluggish machine.** With a flicker of 1, that's one or two rises in a hundred. On a sluggish machine, the fast flow's tail can be learned as slow flow, which makes the lag seem short. That's been seen in under one in a hundred sudden rises in inertia, with mixed targets, and far more rarely after a longer fall.
- **A large rise in just one speed's fall can put more than two fills in a row over.** On the pretend filler, a slow fall that goes from 15 to 75 puts three fills to 5000 over. A fast fall that goes from 15 to 40 does it too, with targets of 300, 300 and 5000. Both are accepted limits of the two-in-a-row rule. On a scale that feels the stream, fills may not come right after such a rise, so start a new material.
- **A strong force is underrated if the slow feed's fall is much longer than the fast one's,** so an odd fill can be under.
- **A force that fades slowly can hide the flow.** If the reading sinks for all of `stall_ticks` after the fast phase, the run is stalled though product is arriving. A delay of 41, an inertia of 37 and a force of 72 do that on every fast run. Raise `stall_ticks`.

## Lost containers
A run's *level* is the highest that its reading has stayed at or above for `settle_ticks` in a row, and its *fill* is how far that's above its first reading. **A run is aborted as `lost` when over a quarter of its fill is missing for `settle_ticks` readings in a row, and over half of it at one of them.** A fall that's within `rebound` plus twice `noise` doesn't count. So a shorter knock of any height, a small spill and a force that `rebound` covers don't end a run.

**A net run that has its tare is also lost at once, at any reading that's more than `rebound` plus twice `noise` below the lightest container.** A knock that deep ends it too, and so does lifting the container while a resumed run waits. This rule misses a container if the bare scale, with what has landed on it by the next reading, isn't that low.

The limit of the first rule is that it can be wrong either way while the fill is small:
- It misses a container that's taken so early that the bare scale holds three quarters of the level again within `settle_ticks`. On the pretend filler that's up to tick 60, with 900 in the bag. What has been on the scale for less than `settle_ticks` isn't in the level yet, so it can miss the loss of a very small fill, or of a part-filled container just as its run begins. It also misses one that never held more than `rebound` plus twice `noise`, so set `rebound` no higher than you need.
- A hand that outweighs the product, rests for `settle_ticks` and is lifted is taken for a lost container. So is a long dip, a slow sway or a spill of over half the fill. What a container held when the run began isn't part of the fill.

## Stalls
A run is aborted as stalled once the feed has been on for `stall_ticks` with no rise of more than `noise`, unless it's lost by then. If the reading has fallen, a rise counts from where it fell to, unless it only bounces straight back.

Shaking is told from flow by the *floor*, which is the lowest of the last `stall_ticks` readings, measured afresh after each new peak. Product lifts the floor, and shaking doesn't. So **a run is also stalled if the reading is back within `noise` of a floor that has made no new high for `stall_ticks`.**

The feed time adds up across top-ups. A run whose pulses run out before it reaches `stall_ticks` is under, and not stalled.

The floor's limit is that the upswing of a sway looks like flow, and deep dips look like shaking:
- A steady shake or sway over a dry hopper keeps the feed on for up to twice `stall_ticks` plus three of its periods. One that's random, growing or dying away can take longer, since each new peak or higher floor starts the wait again.
- Flowing product can be taken for shaking if, while still below an earlier peak, the reading more than once loses all that it gained in the last `stall_ticks`. Raise `stall_ticks` if yours does.

## What's proved
These hold for any settings, readings and order of calls. They're about the readings that you give and the answers that you get. **That a fill lands on its target isn't proved,** and nor is anything else about what's really in the air or on the scale. Those are [only tested](#whats-only-tested).

In these rules:
- A run's *target* is the last one that it accepted. In a net run, the tare is taken off a reading before it's compared with that.
- A run's *readings* begin with the one that ends any wait after an abort, or with its tare if it had to take one.
- The reading has *settled* when the last `settle_ticks` readings were taken with the feed off, and are within `noise` of each other.
- Being [lost](#lost-containers) comes before any other ending, and cuts a wait short.

**Phases and results**
- A run's phase never goes back, and the feed is fast only in the fast phase.
- The answer is `:off` to any reading at or past the target, on a run's last step, and between runs.
- A material with no slow flow learned is never fed fast.
- A run's first reading is answered with `:off` unless it's under.
- Every run ends by itself if the readings keep coming, however often its target is changed. That sets no time limit on the fast and slow phases, which go on while the reading creeps up.
- Each run that ends is reported and counted exactly once. A finished one is classed by its settled reading and its target, with both ends of the tolerance good.

**Settling and top-ups**
- Once a run has turned the feed off, it turns it on again only at a reading that has settled and is under tolerance.
- The readings in the first lag after a stop don't count toward settling. At a run's first stop, that lag is the learned slow one (at first `lag_guess`), or the delay if that's longer. After a fast phase, it also lasts until the fast lag has passed since that phase ended.
- Whatever the lag, no run is classed or topped up until the reading has risen by more than `noise` since the feed last came on, or `stall_ticks` plus `settle_ticks` have passed since then. The readings before that rise, up to `stall_ticks`, count as part of the lag in these rules.
- After a pulse, the lag is at least as long as the run's reading took to first rise by more than `noise`, up to `stall_ticks`. That it's also as long as the learned one isn't proved.
- A wait ends promptly. After the lag, it's over if the first `settle_ticks` readings are within `noise` of each other, or once twice that many in a row are. The run then finishes, unless it's under and has top-ups left.
- A run is aborted as unsettled when it's still waiting after the lag plus `settle_ticks` plus `settle_timeout`, and at no other time. The wait for a tare has its own rule, below.
- A run gets at most `max_top_ups` pulses, each of at most `longest_pulse` ticks. Its outcome's `top_ups` is the number that it got, and it's classed as under only once it has had them all.

**After an abort**
- Every abort begins a wait, so the feed is off and no run is classed until the lag has passed and the reading has settled. Nothing else begins this wait, so a controller's first run has none.
- Readings between runs count toward the wait, and it ends as promptly as any other.
- Its lag is the one that was learned before the aborted run. If that run was topping up, it's also at least as long as its reading took to first rise, up to `stall_ticks`.
- The readings of the wait don't disturb a run, and nothing is learned during it. They can lose only a resumed run, by being too far below the lightest container.

**Net runs**
- A net run is never fed or classed without a tare, which is a reading that has settled within the range. Only readings since the start count toward that, beginning with the one that ends any wait after an abort.
- The wait for a tare is over if its first `settle_ticks` readings are within the range and within `noise` of each other, or once twice that many in a row are.
- The readings before the tare don't disturb the run or lose it, and nothing is learned during them.
- With no tare, the run is aborted after exactly `settle_ticks` plus `settle_timeout` of those readings. It's `no_container` only if the reading has settled below the range, `not_empty` only if above, and `unsettled` only if it moved by more than `noise` during the wait.
- A net run is classed by its settled reading less its tare, and its outcome gives that net and that tare. A plain run's gives neither.
- A container's tare and range never change, however often it's resumed, and its target changes only by `change_target`.
- `start_net` and `resume` are refused in just the cases given under [Net runs](#net-runs), and then change nothing. Which failure they give is only tested.

**Changing the target**
- `change_target` is refused in just the cases given under [Changing the target](#changing-the-target), with the failure named there.
- A change that's refused changes nothing. Nor does giving a run the target that it already has.
- After a change that's accepted, `target()` is the new one at once. The phase, the tare, the range, the mark of a disturbance, the tally and what's been learned stay as they were.
- The run is classed by the new target, and the feed is off at or past it. That the run gets that far is only tested.

**Lost containers**
- A run is aborted as lost at the first reading that meets [either rule](#lost-containers), or [the one for resuming](#resuming), whatever its phase. It's never lost otherwise.
- No run is classed, or starts a top-up, at a reading that lacks over half of its fill, if what's missing is more than `rebound` plus three times `noise`.

**Stalls**
- A run isn't stalled before the feed has been on for `stall_ticks` in all.
- It isn't stalled at a reading that's more than `noise` above every reading from `stall_ticks` or more of feed ago.
- However high it read earlier, it isn't stalled at the top of a climb. A *climb* is a rise of more than `noise`, and then a reading more than twice `noise` above all of that rise, both within the last `stall_ticks` of feed.
- It's stalled only by [the floor's rule](#stalls), or if the last `stall_ticks` of feed held no climb at all.
- The feed never stays on once the floor's rule is met. The floor is measured afresh whenever the feed has been off, so that rule doesn't add up across top-ups.
- The feed never stays on after `stall_ticks` of feed in which the reading never went up, or twice that in which it never rose by more than `noise`.
- A shake or sway that repeats exactly, of any shape and height, never keeps the feed on for twice `stall_ticks` plus three of its periods.

**Disturbances and learning**
- A run is marked as disturbed by `disturb()`, by a reading more than `rebound` plus twice `noise` below an earlier one, or by a rise of more than `max_rise` in one tick, and by nothing else. The mark stays until the run ends.
- What was learned changes only on the step that finishes a run, and never if that run was marked as disturbed. So an aborted run teaches nothing.
- A run that never turned the feed on leaves what was learned exactly as it was.
- If none of the `stall_ticks` readings after a run's first is more than `noise` above it, the run lengthens neither speed's lag, nor `longest_fast_lag`, nor the delay. A lag that hasn't been learned counts as its guess. The lag for pulses is only tested.

The package's own arithmetic and indexes don't panic, short of a count reaching 2^56.

The claims are in cutoff.stet and proved.stet. Their terms are defined in core/, by history.stet, aftermath.stet, packing.stet, losses.stet and stalls.stet.

## What's only tested
Beyond the above, the proofs don't say when the feed slows or stops, how long a pulse is, or that anything is learned. These are tested on simulated machines, and not on real ones:
- That fills land within tolerance, and come to need no top-ups, across flows, lags, stream forces, targets, drift and sudden changes, within [the limits above](#where-fills-dont-come-right).
- That a run is classed by what its container really holds, within [the limits for waiting](#waiting-for-product), and that a run which has waited after an abort then fills just as a fresh one would.
- That from its tare on, a net run fills and teaches just as a plain one would, that a resumed one lands within tolerance, and that a scale which comes to rest outside the range partway through the wait isn't called `unsettled`.
- That a run lands on a changed target, within [the limits for late changes](#changing-the-target), and that one that's cut short doesn't spoil the next.
- That a longer lag is believed after two fills that are over, and not after one, and at once from product that's late but shows within `stall_ticks`.
- That a rise which first shows more than `stall_ticks` after a pulse came on doesn't lengthen the lag for pulses.
- That a disturbed run errs toward too little, so that a brief knock, or a lump that's noticed and leaves room for what's in the air, doesn't overfill. A reading that stays low past the stop point does, and so can a knock in a small first run, or when the flow is well above the learned one.
- That real knocks and lumps show as falls and jumps, that a container that's taken away meets the rule for a lost one, and that flowing product shows as a rise or a climb.
- The exact tick of a stall that isn't the floor's, where the proofs leave room: after a rise that may be a bounce, or one of about the size of the noise. So is the stall of a shake that doesn't repeat.
- That a material reads back from JSON, and that the package can be called from Python.

## What's checked as it runs
The ranges of a material's figures are checked as it's read from JSON.
