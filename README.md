# cutoff
When a filler is told to stop, a little more product always arrives. This package decides when to slow the feed and when to stop it, so that whatever is still on its way lands on the target. It also suits a winder or a positioner.

You give it whole-number readings from your sensor at a steady rate, and it answers each with `:fast`, `:slow` or `:off`. It stops early by the amount that it expects still to arrive, waits for the reading to come to rest, and adds short bursts of feed if the result is too low. It learns from each result, so later fills are quicker and closer. It reads no sensor, clock or file itself.

## Run a fill
Add this folder to your program with `stet add DIR fill/cutoff`. This program fills three bags to 5000, give or take 5.

```stet
import fill/cutoff { Controller, Target }

fn main() {
  var controller = Controller.new()
  for _ in 0..3 {
    controller.start(Target { value: 5000, minus: 5, plus: 5 })

    // A pretend filler, whose product takes 15 readings to land.
    var weight = 0, falling = List.filled(15, 0)
    loop {
      step = controller.step(weight)

      // Always obey `drive`, even on the step that ends the run.
      falling.push(match step.drive { :fast => 20; :slow => 2; :off => 0 })
      weight += falling.remove(0)

      match step.ending else continue {
        :finished(bag) => Console.print("{bag.reading} is {bag.grade}, top-ups: {bag.top_ups}")
        :aborted(reason) => Console.print("aborted: {reason}")
      }

      break
    }
  }
}
```
```text
5000 is good, top-ups: 1
5000 is good, top-ups: 0
5000 is good, top-ups: 0
```

Each result is classed as *under*, *good* or *over*, which means below, within or above the tolerance. The first bag is filled slowly and needs one extra burst, or *top-up*, since nothing has been learned yet.

On a real machine:
- Keep one controller for each product on each machine, and give it a [setting](#settings) for how much your sensor flickers, called `noise`.
- Start with the reading at rest. The target is a reading, so zero the scale first, or have the package [weigh each container](#net-runs). If your reading goes down as you feed, negate both it and the target.
- Make the first fill of a new product a large one.
- `material()` gives what's been learned. Save it with `json.encode`, and pass it to `Controller.new` next time.

demo/main.stet fills bags on a noisy machine whose product changes. Other languages can call the package too: `stet build --lib python -o dist/python` builds it for Python, and test/hosts.sh has an example.

## What's proved, and what's only tested
The compiler proves these rules for any settings, readings and order of calls:
- The answer is `:off` to any reading at or past the target, and once a fill has ended.
- A fill only moves forward, from fast to slow to settling to topping up, and it ends by itself if the readings keep coming.
- No top-up starts until the reading has come to rest, and then only if it's under.
- Each fill that finishes is classed exactly once, by its reading at rest.
- Nothing is learned from a fill that's aborted, that's marked as upset by something such as a knock, or that never turned the feed on.

**That a fill lands on its target is only tested,** on simulated machines and not on real ones. So is anything else about what's really on its way or on the scale, and that anything is learned at all.

The [full lists](#everything-thats-proved) are at the end. If fills come out wrong, look up the symptom under [Limits](#limits).

## Terms
Names in code type, such as `noise`, are [settings](#settings).

| Term | Meaning |
|-|-|
| Tick | The time from one reading to the next. All times are in ticks. |
| Run | One fill, from its start until it ends. A run that ends is either *finished*, and then classed, or *aborted*, with no class. |
| Phase | A run goes through `:waiting`, `:fast`, `:slow`, `:settling`, `:topping_up` and `:done`, and may skip some. |
| Flow | How much the reading rises in a tick while product is landing. |
| Fall | How long product takes to land. Until it lands, it's *in the air*. |
| Lag | How many ticks' worth of flow still arrive after the feed is turned off. |
| Settled | The reading has settled when the last `settle_ticks` readings were taken with the feed off, and are within `noise` of each other. |
| Pulse | The short burst of slow feed that makes one top-up. |
| Material | What's been learned about one product on one machine. |
| Drop | A move of the reading downward. The *allowed drop* is `rebound` plus twice `noise`. |
| Disturbed | A run is disturbed if you say that something upset it, or if its reading drops or jumps too far. |
| Force | How much too high a scale reads because it feels the stream of product landing. Examples give it as a multiple of the flow. |
| Delay | How long the reading stays still after the feed starts. With a force, this is longer than the lag. |
| Inertia | How long the flow takes to get two thirds of the way to a new speed. A *sluggish* machine has a lot of it. |
| Small fill | A run whose feed is on for less than about two lags. |
| Pretend filler | The one in the example above, with a fast flow of 20, a slow flow of 2 and a fall of 15. The figures below are for it, unless they say otherwise. |

## Calls
| Call | What it does |
|-|-|
| `Controller.new(settings, material)` | Makes a controller. Both arguments are optional. |
| `start(target)` | Begins a *plain run*, whose target is a reading. It fails if a run is in progress. |
| `start_net(target, lightest, heaviest)` | Begins a [*net run*](#net-runs), whose target is for a container's contents alone. |
| `resume()` | Begins a run that [finishes the container](#resuming) of an aborted net run. |
| `change_target(target)` | Gives the run in progress a [new target](#changing-the-target). |
| `step(reading)` | Says what the feed should do until the next reading, and once per run, how the run ended. |
| `disturb()` | Says that something upset this run. It's still topped up and classed, but teaches nothing. |
| `abort()` | Ends the run at once. Turn the feed off. |
| `material()` | Gives what's been learned. |
| `tally()` | Gives how many runs were under, good, over and aborted. |
| `phase()`, `target()`, `tare()`, `is_disturbed()` | Give the state of the run in progress. The target is as you last gave it. |

## Settings
The defaults suit 10 to 100 readings a second. Scale the times if you read faster.

| Setting | Default | Meaning |
|-|-|-|
| `noise` | 2 | How far apart two readings can be at rest. |
| `settle_ticks` | 20 | How many still readings in a row count as settled. |
| `flow_ticks` | 16 | How long the flow is measured for, unless half the lag is longer. |
| `lag_guess` | 30.0 | The lag at each speed until it has been learned. Guess high, and cover both speeds. |
| `speed_ratio_guess` | 30.0 | The fast flow divided by the slow one, for the first fast run. Guess high. |
| `max_top_ups`, `longest_pulse` | 8, 25 | How many pulses a run gets, and how many ticks each may last. |
| `stall_ticks` | 100 | How long the feed may be on with no rise, and how long a run waits for product to show. It has to be longer than the lag, and than the slow feed takes to show from rest. |
| `settle_timeout` | 1000 | How many extra ticks settling may take before the run is aborted as `unsettled`. |
| `rebound` | 0 | How far the reading may drop from its peak, beyond twice `noise`, before the run is disturbed. Set it to cover a scale that rings, or the fast stream's force. |
| `max_rise` | none | If this is set, a larger rise in one tick disturbs the run. It has to cover the fast flow and its force. |

## How it works
### Settling
Once the feed is off, a run ignores the readings for one lag, and then counts still ones. A reading that moves starts the count again, so stillness can take up to twice `settle_ticks` to be seen.

The fall may have grown since the lag was learned. So stillness also doesn't count until product has *shown*, which means that the reading has risen by more than `noise` since the feed came on. That goes for the first feed and for each pulse. If nothing shows within `stall_ticks` of the feed coming on, the run goes on as though nothing was sent.

### Learning
A material holds a flow and a lag for each speed, and a lag for pulses. A run stops early by the present flow times the learned lag, so what's learned follows the flow and carries to other targets. Each result moves the figures a quarter of the way, except that an increase in the fast ones is taken at once.

A new material's first run is all slow, and its second may slow very early. After that, the fast phase leaves room for a slow one of at least three lags. A short fast phase doesn't show the fast lag. Until a longer one has, the material's `longest_fast_lag` holds the most that it may be, and runs allow for that. So after a large first run, targets of any size can come in any order.

**When two runs in a row are over, a longer lag is believed at once.** Runs that are aborted or disturbed, or that never turned the feed on, neither count nor break the row. The material's `was_over` holds the row, so it's saved with the rest. A longer lag is also believed at once from a single run, if its product showed only after the feed had been off for the lag and `settle_ticks`. A rise that first shows more than `stall_ticks` after the feed came on lengthens no lag, and no delay.

If `rebound` is set, a material learns its `delay` too. Where that's longer than the lag, it takes the lag's place in timing the slow phase, the flow's measurement and the settling, and the fast phase ends early enough to leave room for the force.

### After an abort
Whatever the reason for an abort, the next run keeps the feed off until the lag has passed and the reading has settled. Its phase is `:waiting` until then. It takes the settled reading as its first, and knows nothing of the others. Readings that you give between the runs count toward the wait, but not toward `settle_timeout`. Aborting a run that's waiting starts the wait again.

### Net runs
A net run weighs each empty container itself, and that reading is its *tare*. Give it the target for the contents, and the lightest and heaviest reading of an empty container.

```stet
import fill/cutoff { Controller, Target }

fn main() {
  var controller = Controller.new()
  for empty in [100, 137, 0] {
    controller.start_net(Target { value: 5000, minus: 5, plus: 5 }, 100, 140)

    var weight = empty, falling = List.filled(15, 0)
    loop {
      step = controller.step(weight)
      falling.push(match step.drive { :fast => 20; :slow => 2; :off => 0 })
      weight += falling.remove(0)

      match step.ending else continue {
        :finished(bag) => if bag.net is some(net) {
          Console.print("{net} is {bag.grade}, and the scale reads {bag.reading}")
        }
        :aborted(reason) => Console.print("aborted: {reason}")
      }

      break
    }
  }
}
```
```text
5000 is good, and the scale reads 5100
5000 is good, and the scale reads 5137
aborted: no_container
```

The run is `:waiting`, with the feed off, until the reading has settled within the range, both ends included. There's no lag to wait for, and readings from before the start don't count. After an abort, that wait comes first, and the count begins with the reading that ends it. So you can start while the scale is bare or still holds the last bag, and nothing that it reads before the tare affects the fill.

With no tare after `settle_ticks` plus `settle_timeout` readings, the run is aborted. The reason is `no_container` if the reading has settled below the range, `not_empty` if above, and otherwise `unsettled`.

From the tare on, it's a plain run whose target is that much higher, so one material serves both kinds. Its outcome also has the `tare` and the `net`, and its other readings are as the scale gave them. The net is an i128, since the difference of two readings may not fit in an Int.

`start_net` fails, and changes nothing, if a run is in progress (`AlreadyRunning`), or if the range is backwards or the target plus some reading in it wouldn't fit in an Int (`BadRange`).

### Lost containers
A run's *level* is the highest that its reading has stayed at or above for `settle_ticks` in a row. Its *gain* is how far that's above its first reading. There are two rules for aborting a run as `lost`:
1. More than a quarter of the gain is missing for `settle_ticks` readings in a row, and more than half of it at one of them. What's missing has to be more than the allowed drop. So a shorter knock of any height, a small spill and a force that `rebound` covers don't end a run.
2. A net run has its tare, and one reading is more than the allowed drop below the lightest container. That holds even while a resumed run waits.

### Resuming
If a net run is aborted after it has its tare, as when the hopper runs dry, `resume()` finishes the same container. It begins a new run, counted by itself and not yet disturbed, with the target, range and tare that the aborted run last had. That run can be resumed in turn.

It waits as after any abort, and fills from the reading that ends the wait, or from its first if the wait has already ended. It's lost at that reading, having fed nothing, if that's more than the allowed drop below the tare, or below any level that a run has reached in this container.

`resume` fails, and changes nothing, if a run is in progress (`AlreadyRunning`), or unless the last run had a tare and was aborted without being lost (`NothingToResume`).

### Changing the target
`change_target` gives the run in progress a higher or lower target, with its tolerances, in any phase and any number of times. `target()` gives the new one at once, and from the next reading on, the run fills to it and is classed by it. It's still the same run, and a change neither disturbs it nor clears a disturbance. In a net run, the new target is for the contents, and the range and any tare stay as they are.

Change it as early as you can, since a run never goes back a phase. A change costs nothing while both targets still leave room for the fast phase. Later, a target that's lowered to well above what's been sent is still met, with top-ups if need be, but other [late changes can miss](#a-run-misses-after-its-target-is-changed).

A run is *cut short* if its target is lowered after the first phase that fed, or so far that this phase ends at once, and its slow phase lasts less than two lags plus the time that the flow is measured for. It still teaches, but not the slow speed if it had a fast phase. If it's over, it counts toward two in a row, but a longer lag is never believed at once from it.

`change_target` fails, and changes nothing, if no run is in progress, even if the last one could be resumed (`NotRunning`), or if a net target plus some reading in the range wouldn't fit in an Int (`BadRange`).

### Stalls
A run is aborted as `stalled` once the feed has been on for `stall_ticks` with no rise of more than `noise`, unless it's lost by then. If the reading has dropped, a rise counts from where it dropped to, unless it only bounces straight back. The feed time adds up across top-ups, and a run whose pulses run out first is under instead.

Shaking is told from flow by the *floor*, which is the lowest of the last `stall_ticks` readings, measured afresh after each new peak. Product lifts the floor, and shaking doesn't. So a run is also stalled if the reading is back within `noise` of a floor that has made no new high for `stall_ticks`.

## Limits
On a steady machine, runs come to be good without top-ups, and if the lag grows and stays longer, at most two in a row are over. These are the known exceptions, and the other ways in which a run can go wrong, by what you'd see:
- [A new material's first runs miss](#a-new-materials-first-runs-miss)
- [Runs are over](#runs-are-over)
- [Runs are under, or keep needing top-ups](#runs-are-under-or-keep-needing-top-ups)
- [A run misses after its target is changed](#a-run-misses-after-its-target-is-changed)
- [The container doesn't hold what was reported](#the-container-doesnt-hold-what-was-reported)
- [A run is aborted with nothing wrong](#a-run-is-aborted-with-nothing-wrong)
- [The feed stays on when it shouldn't](#the-feed-stays-on-when-it-shouldnt)
- [Runs stay slow](#runs-stay-slow)

### A new material's first runs miss
| Cause | What to do |
|-|-|
| The first target is small. With no flow known, the feed stays on until product shows, so the run can be over whatever `lag_guess` is. Nor does it show the force, so a later fast run can stop far short and be under. | Make the first target at least five times what the slow feed has in the air. |
| The first run is lowered to a small target, or is aborted and resumed with little left to add. Either counts as a small first target. No other change of target can spoil later runs. | Let a large first run finish as it began, or start a new material afterward. |
| `lag_guess` is below the lag of either speed, so a run is over. | Raise it. A guess that's too high only costs a top-up. |
| The fast flow is more than `speed_ratio_guess` times the slow one, so the second run is over. With a fast flow of 100, a run to 1000 ends at 1128. | Raise the guess. |
| An unnoticed lump lands in the first run. One of 1000 just before the stop leaves the next four runs under. | Set `max_rise`, or call `disturb()`. |
| The flow pauses in the second run, which isn't noticed. A pause of 20 ticks can put the third over by 154. | Call `disturb()`. |

### Runs are over
| Cause | What to do |
|-|-|
| Results *scatter*, since a stop comes only on a tick, and the lag multiplies any error in the measured flow. With a tolerance of 5, a sensor that flickers by 1 leaves up to one run in a hundred over or topped up, across lags of up to 95. With an inertia of 45, a quiet one can do so too. | Widen the tolerance. |
| A run aims at the target even if the tolerances are uneven. With none above it, scatter can put nearly half of the runs over. | Put the target in the middle of the range that you accept. |
| The slow flow doesn't stand out from the noise within `flow_ticks`, as with 0.1 a tick and the defaults. The lag is learned too short, and an odd run is well over. | Raise `flow_ticks` until the slow feed delivers four times `noise` in it. |
| The flow has suddenly grown a lot, which can put several runs over. A small fill is timed mostly by the learned flow, so it's only as accurate as that flow is constant. | Start a new material when you know of such a change. |
| The lag has grown, and a third run in a row is over. With a flicker of 1, scatter does that once or twice in a hundred times. On a sluggish machine, the fast flow's tail can be learned as slow flow, which makes the lag seem short. That's been seen after under one in a hundred sudden increases in inertia, with mixed targets, and far more rarely after a longer fall. | Start a new material if it goes on. |
| Just one speed's fall has grown a lot, which can put more than two runs in a row over. A slow fall that goes from 15 to 75 puts three runs to 5000 over. So does a fast fall that goes to 40, with targets of 300, 300 and 5000. With a force, runs may never come right. | Start a new material. |
| The lag has grown, but good small fills come between the large runs, so no two in a row are over. If the fall goes to 60 while 5000 and 50 take turns, 11 large runs are over. | Make two large runs in a row, or start a new material. |
| The valve is slow to open, and a small fill follows smaller ones. Small fills also teach too low a slow flow, so a large run after several of them can miss, mostly if the lag is long. A short fast phase allows for the valve only once a top-up has shown how slow it is. | Keep a controller for each small target. |
| A dry hopper is refilled during the top-ups. Each empty pulse has made the next one longer, even in a disturbed run. | Abort before you refill, and then resume or start again. |
| The run is disturbed. It errs toward too little, but can be over if the reading stays low past the point where it should stop, if a lump leaves no room for what's in the air, or if it's knocked in a small first run or when the flow is well above the learned one. | Keep the scale clear, or abort and start again. |

### Runs are under, or keep needing top-ups
| Cause | What to do |
|-|-|
| The slow stream's force is more than what's in the air plus the lower tolerance, as with a force of 18 or more. The feed is always off once the reading is at the target, so every run needs a top-up. With almost no fall, every run can be under, as with a fall of 1 and a force of 20. | Slow the slow feed, or widen the tolerance. |
| A small fill on a sluggish machine with a strong force can keep needing a top-up, and then is good. That's been seen for targets of one to two lags' worth of slow flow, with an inertia of 10 or more, and a force of more than half of what's in the air. | Allow time for the top-up. |
| The slow feed's fall is much longer than the fast one's, so a strong force is underrated, and an odd run is under. | Widen the tolerance, or allow more top-ups. |
| The valve is slow to open, so a small fill can keep needing a top-up. | Allow time for it, and keep a controller for each small target. |
| The target is little more than `noise`, so its runs may teach nothing, and can keep needing top-ups once the flow has lessened. | Make some larger runs. |
| Something was added by hand within `stall_ticks` of the feed coming on. That can't be told from late product, so the lag may be learned too long, and the next few runs can be slow, need top-ups or be under. | Call `disturb()` when you add anything. |
| A lump wasn't noticed, so its run taught a wrong flow or lag. A rise that first shows after `stall_ticks` lengthens no lag, but it still teaches a flow, and counts toward two in a row if the run is over. | Set `max_rise`, or call `disturb()`. |

### A run misses after its target is changed
Change it earlier if you can.

| Cause | What to do |
|-|-|
| It was raised once the feed had stopped. Only the top-ups that are left can make it up, and the run is under if they aren't enough. They can add 400. | Abort after the change, and then resume a net run or start another plain one. |
| It was lowered to less than had been sent. The run stops as soon as it can tell, and is over unless the tolerance covers the difference. | Set the container aside, or take some out. |
| It was lowered to little more than had been sent. The run stops by a rough estimate of what's in the air, so it may need a top-up, or be over by up to about what the slow feed has in the air. That's likeliest early in a fast phase, since a run won't stop by the learned fast flow alone if being wrong would leave more than its top-ups can add. | Widen the new target's tolerance. |
| It was lowered to less than what had been sent plus the force. The reading gets to the target too soon, and the run is under if its top-ups can't make up the difference. A valve that's slow to open leaves them less to add, and then a large fast flow can do the same without a force. | Allow more top-ups, or abort and then resume or start again. |

### The container doesn't hold what was reported
In the first four cases, a run that isn't disturbed is classed or topped up with product still in the air.

| Cause | What to do |
|-|-|
| The fall is longer than `stall_ticks`, counting any time that the valve takes to open. | Raise `stall_ticks`. |
| The product that showed wasn't the last to land. If one speed's fall has grown by more than `settle_ticks` and that's not yet learned, the other's product can end the wait. That's been seen in runs that are cut short, and with a force. An unnoticed lump can end the wait too. | Raise `settle_ticks`, and set `max_rise`. |
| The stream passes for rest, since it delivers no more than `noise` in `settle_ticks`, and the learned lag is too short. | Raise `settle_ticks`. |
| An aborted run's product took longer to show than the lag plus `settle_ticks`, as when `lag_guess` is far too low, the fall has just grown, or the fast feed's is much longer than the slow one's. And a new controller knows of no abort, so it starts at once. | Let everything land before you start again. |
| Something else rested within a net run's range, and passed for an empty container, such as a hand, spilled product or a light bag with a little in it. | Keep the range narrow, and leave the bare scale's reading out of it. |
| The container was swapped before a resume, for something that weighs as much as the tare and every level. The last of the product to land is in no level yet. | Resume only if the container hasn't been changed. |
| The container was taken away, and the first rule for lost containers missed it, so a plain run can fill the bare scale and be good, though disturbed. That happens if the scale holds three quarters of the level again within `settle_ticks`, which is up to tick 60, with 900 in the bag. It also misses a container that never held more than the allowed drop. And what has been on the scale for less than `settle_ticks` isn't in the level, so it can miss a very small gain, or a part-filled container just as its run begins. | Use net runs, and set `rebound` no higher than you need. |
| The second rule missed it too, since the bare scale, with what had landed on it by the next reading, wasn't far enough below the lightest container. | Use a heavier container, and check any run that's disturbed. |
| The reading dropped and stayed low, but not so low that the run was lost. If it's 300 low, the run is good, though disturbed, with 300 too much in the bag. | Check any run that's disturbed. |
| A plain run was started on the last full bag, which is counted again as good, with nothing fed. | Use net runs. |

### A run is aborted with nothing wrong
| Cause | What to do |
|-|-|
| It's `lost`, since a hand that outweighed the gain rested for `settle_ticks` and was lifted. A long dip, a slow sway or a spill of more than half the gain does the same. What a container held when the run began isn't part of the gain. | Keep the scale clear, or raise `settle_ticks` or `rebound`. |
| A net run is `lost`, since a knock took one reading more than the allowed drop below the lightest container. | Raise `rebound`. |
| It's `stalled`, since the force fades so slowly that the reading sinks for all of `stall_ticks` after the fast phase. A fall of 41, an inertia of 37 and a force of 72 do that on every fast run. | Raise `stall_ticks`. |
| It's `stalled`, since flowing product was taken for shaking. That can happen if, while still below an earlier peak, the reading more than once loses all that it gained in the last `stall_ticks`. | Raise `stall_ticks`. |

### The feed stays on when it shouldn't
| Cause | What to do |
|-|-|
| The sensor has frozen, and the feed stays on for `stall_ticks`. If the reading sticks at 4000 in a run to 5000, 6300 has been sent by then. | Set `stall_ticks` no higher than you need, and abort if you can tell that the sensor is dead. |
| The hopper is dry, but the scale shakes or sways, and an upswing looks like flow. A steady one keeps the feed on for up to twice `stall_ticks` plus three of its periods. One that's random, growing or dying away can take longer, since each new peak or higher floor starts the wait again. | Steady the scale. |
| The hopper is dry, but the reading creeps up by more than `noise` in each `stall_ticks`. That passes for flow, and the run can end as good. | Abort any run that takes longer than it should. |

### Runs stay slow
| Cause | What to do |
|-|-|
| Every run is disturbed, so nothing is learned. The scale rings or has a force that `rebound` doesn't cover, or `max_rise` is below the fast flow and its force. | Raise that setting. |
| The product is late, or a feed or a pulse delivers no more than `noise`, as when it's too short to open the valve. The run waits up to `stall_ticks` for it to show. | Set `stall_ticks` no higher than you need. |
| The target was raised in the slow phase, so the rest is filled slowly. | Raise it earlier. |

## Everything that's proved
These hold for any settings, readings and order of calls. They're about the readings that you give and the answers that you get. In these rules:
- A run's target is the last one that it accepted. In a net run, the tare is taken off a reading before it's compared with that.
- A run's readings begin with the one that ends any wait after an abort, or with its tare if it had to take one.
- Being lost comes before any other ending, and ends a wait early.

**Phases and results**
- A run's phase never goes back, and the feed is fast only in the fast phase, and never before a slow flow is learned.
- The answer is `:off` to any reading at or past the target, to a first reading that isn't under, on a run's last step, and between runs.
- Every run ends by itself if the readings keep coming, however often its target is changed. That sets no time limit while the reading creeps up.
- Each run that ends is reported and counted exactly once. A finished one is classed by its settled reading, with both ends of the tolerance good.

**Settling and top-ups**
- Once a run has turned the feed off, it turns it on again only at a reading that has settled and is under.
- The first lag after a stop doesn't count toward settling. At a run's first stop, that's the learned slow lag (at first `lag_guess`), or the delay if that's longer. It also lasts until the fast lag has passed since any fast phase ended.
- After a pulse, the lag is at least as long as the run's product first took to show, up to `stall_ticks`. That it's also as long as the learned one isn't proved.
- No run is classed or topped up until product has shown since the feed last came on, or `stall_ticks` plus `settle_ticks` have passed. The time until it shows, up to `stall_ticks`, counts as part of the lag.
- After the lag, a wait ends if the first `settle_ticks` readings are within `noise` of each other, or once twice that many in a row are. The run then finishes, unless it's under and has top-ups left. Such a wait is aborted as unsettled just when it has lasted `settle_ticks` plus `settle_timeout` beyond the lag.
- A run gets at most `max_top_ups` pulses of at most `longest_pulse` ticks, and its outcome counts them. It's classed as under only once it has had them all.

**After an abort**
- Every abort, and nothing else, begins a wait in which nothing is fed, classed or learned until the lag has passed and the reading has settled. Readings between runs count, and it ends as promptly as any other wait.
- Its lag is the one learned before the aborted run. If that run was topping up, it's also at least as long as its product first took to show, up to `stall_ticks`.
- Its readings don't disturb a run, and can lose only a resumed one.

**Net runs**
- A net run is never fed or classed without a tare that settled within the range, counted as [described above](#net-runs). The readings before the tare don't disturb it, lose it or teach.
- The wait for a tare ends as promptly as any other, if the readings are within the range. It gives up after exactly `settle_ticks` plus `settle_timeout` readings: as `no_container` only if the reading has settled below the range, `not_empty` only if above, and `unsettled` only if it has moved by more than `noise`.
- A net run's outcome gives its tare and its net, and a plain run's gives neither.
- A container's tare and range never change, however often it's resumed, and its target changes only by `change_target`.
- `start_net` and `resume` are refused in just the cases given above, and then change nothing. Which failure they give is only tested.

**Changing the target**
- `change_target` is refused in just the cases given above, with the failure named there. A refused change changes nothing, and nor does giving a run the target that it already has.
- After a change, `target()` is the new one at once. The phase, the tare, the range, the mark of a disturbance, the tally and the material stay as they were.

**Lost containers**
- A run is aborted as lost at the first reading that meets [either rule](#lost-containers), or [the one for resuming](#resuming), and never otherwise.
- No run is classed, or starts a top-up, at a reading that lacks more than half of its gain, if what's missing is more than `rebound` plus three times `noise`.

**Stalls**
- A *climb* is a rise of more than `noise`, and then a reading more than twice `noise` above all of that rise. A run is stalled only by the floor's rule, or if the last `stall_ticks` of feed held no climb, and never before the feed has been on for that long.
- It isn't stalled at the top of a climb made in that time, or at a reading that's more than `noise` above every reading from before that time.
- The feed never stays on once the floor's rule is met. The floor is measured afresh whenever the feed has been off.
- The feed never stays on after `stall_ticks` of feed in which the reading never went up, or twice that in which it never rose by more than `noise`. A sway that repeats exactly, of any shape and height, never keeps it on for twice `stall_ticks` plus three periods.

**Disturbances and learning**
- A run is marked as disturbed by `disturb()`, by a reading more than the allowed drop below an earlier one, or by a rise of more than `max_rise` in one tick, and by nothing else. The mark stays until the run ends.
- The material changes only on the step that finishes a run, and never if that run was marked as disturbed or never turned the feed on.
- If none of the `stall_ticks` readings after a run's first is more than `noise` above it, the run lengthens neither speed's lag, nor `longest_fast_lag`, nor the delay. A lag that hasn't been learned counts as its guess.

The package's own arithmetic and indexes don't panic, short of a count reaching 2^56. The ranges of a material's figures are checked as it's read from JSON.

The claims are in cutoff.stet and proved.stet. Their terms are defined in core/, by history.stet, aftermath.stet, packing.stet, losses.stet and stalls.stet.

## Everything that's only tested
The proofs don't say when the feed slows or stops, how long a pulse is, or that anything is learned. These are tested on simulated machines, within the [limits](#limits):
- Runs land within tolerance, and come to need no top-ups, across flows, lags, forces, targets, drift and sudden changes.
- A run is classed by what its container really holds, and one that has waited after an abort then fills just as a fresh one would.
- From its tare on, a net run fills and teaches just as a plain one would, and a resumed one lands within tolerance. A scale that comes to rest outside the range partway through the wait isn't called `unsettled`.
- A run lands on a changed target, and one that's cut short doesn't spoil the next.
- A longer lag is believed after two runs that are over, and not after one. It's also believed at once from product that's late but shows within `stall_ticks`.
- A rise that first shows more than `stall_ticks` after a pulse came on doesn't lengthen the lag for pulses.
- A disturbed run errs toward too little, so a brief knock, or a lump that's noticed and leaves room for what's in the air, doesn't overfill.
- Real knocks and lumps show as drops and jumps, a container that's taken away meets a rule for a lost one, and flowing product shows as a rise or a climb.
- A stall that isn't the floor's comes at the right tick, where the proofs leave room: after a rise that may be a bounce, or one of about the size of the noise. A shake that doesn't repeat is stalled too.
- A material reads back from JSON, refusals give the right messages, and the package can be called from Python.
