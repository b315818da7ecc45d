# Reviews

## 2027-01-08, of 0c346f7
I called the library from Python, on a simulator of my own, and confirmed both bugs with tests/rig.tests. I tried about 90,000 changes of target across flows, lags, inertia, forces, sticking valves and stages of learning, and checked the runs after each. I also tried aborts and dry hoppers at any tick and then resuming, mixed targets, longer lags with every target trimmed, and a fill of 5 million readings. Net runs, runs at either end of Int, and runs given the same target at every tick all answered as plain ones did. Over 2 million random calls with extreme arguments gave no panic.

Cases use the README's pretend filler and default settings, with targets give or take 5, unless they say otherwise. Ticks are counted as in the tests.

### Bugs
**1. A lowered target that's still far off stops the feed, and the fill ends far under.**
- Input: a new material has two plain runs to 2000. A third starts to 2000, and is changed to 1700 at tick 40, when 692 has been sent.
- Right: good, at 1700. The ticket says that the run fills to the new target. There's over 1000 still to send, so none of the README's limits on a lowered target applies, and none of those allows an under. The same change at tick 32 or tick 80 lands on 1700, and a change to 1000 or 1800 at tick 40 lands on that.
- Got: the feed stops at once, all 8 top-ups are used, and the run is **under, at 1092**, and not disturbed.
- Also: each tick tried from 34 to 77 does it, and so does a net run. After five runs to 2000, a change to 1500 at tick 45 ends at 1330. With a force of 10 and a `rebound` of 200, after two runs to 3000, a change to 2200 at tick 44 ends at 1280. Without a force, the pretend filler showed no such case after runs to 3000 or 5000.

**2. Through a valve that's slow to open, a small fill that follows large ones is topped up to over.**
- Input: the valve takes 5 ticks to open (`sticking: 5`). A new material has five runs to 5000, and then one to 15.
- Right: good, with top-ups if need be. Rule 7 in NOTES.md and the README let such a fill go over only "if it follows smaller ones", and this follows only larger ones.
- Got: it settles under, and its one top-up takes it **over, to 42**.
- Also: every target from 14 to 30 is over, and with `sticking: 10`, every one from 24 to 91 (50 ends at 60). It doesn't come right with use: in 30 rounds of five fills to 5000 and one to 15, all 30 small ones were over.

### Named gaps that could hurt a user, for the owner to decide
Each of these is within a limit that README.md or NOTES.md gives. A material has had five runs to 5000, unless it's called new.
- **A plain run can call a missing bag good.** Take the bag at tick 55, with 800 in it. The run pours on until the bare scale reads 5000, and is good, though disturbed. A net run is lost at once.
- **A hand can become part of the tare.** A bag of 105 has a hand adding 30, which is lifted just after the tare. The run is good, though disturbed, and reports a net of 5000 for 5030.
- **Resuming can miss a swapped bag.** Abort a net run 30 ticks after its tare of 140, and let 600 land, giving readings all the while. Swap the bag for an empty one of 138, and resume. It's filled, and is good and not disturbed, by the other bag's tare.
- **One unnoticed lump in a first run spoils the next four.** With a new material, 1000 lands at tick 2490. The next fills to 5000 are under, at 4400, 4650, 4838 and 4978. `max_rise`, which would notice it, is off by default.
- **A small first fill can come about without the caller choosing one.** A new material's net run to 5000 runs dry at 4990, and when it's resumed it ends over, at 5030. And with a fast flow of 40, a force of 15 and a `rebound` of 600, a first run that's lowered from 1000 to 90 at tick 16 leaves the next five fills to 1000 under, from 866 to 980. Rule 7 says that a late change mustn't spoil later runs, so that limit and this rule disagree.
- **A target that's raised after the stop ends under,** at 5400 for a change to 6000 at tick 341. This is the open question in NOTES.md.
- **A frozen sensor keeps the fast feed on for `stall_ticks`.** If the reading sticks at 4000, 6300 has been sent by the time that the run is stalled.
- **A speed ratio above `speed_ratio_guess` overfills the second run.** With a fast flow of 100, a new material's second fill to 1000 ends at 1128.
