# Reviews

## 2027-01-08, of 0c346f7
I called the library from Python, on a simulator of my own, and confirmed both bugs with tests/rig.tests. I tried about 90,000 changes of target across flows, lags, inertia, forces, sticking valves and stages of learning, and checked the runs after each. I also tried aborts and dry hoppers at any tick and then resuming, mixed targets, longer lags with every target trimmed, and a fill of 5 million readings. Net runs, runs at either end of Int, and runs given the same target at every tick all answered as plain ones did. Over 2 million random calls with extreme arguments gave no panic.

Cases use the README's pretend filler and default settings, with targets give or take 5, unless they say otherwise. Ticks are counted as in the tests.

### Bugs
**1. A lowered target that's still far off stops the feed, and the fill ends far under.**
- Input: a new material has two plain runs to 2000. A third starts to 2000, and is changed to 1700 at tick 40, when 692 has been sent.
- Right: good, at 1700. The ticket says that the run fills to the new target. There's over 1000 still to send, so none of the README's limits on a lowered target applies, and none of those allows an under. The same change at tick 32 or tick 80 lands on 1700, and a change to 1000 or 1800 at tick 40 lands on that.
- Got: the feed stops at once, all 8 top-ups are used, and the run is **under, at 1092**, and not disturbed.
- Also: each tick tried from 34 to 77 does it, and so does a net run. After five runs to 2000, a change to 1500 at tick 45 ends at 1330. With a force of 10 and a `rebound` of 200, after two runs to 3000, a change to 2200 at tick 44 ends at 1280. Without a force, the pretend filler showed no such case after runs to 3000 or 5000.

**2. Through a valve that's slow to open, a small fill that follows large ones is topped up to over.**
- Input: the valve takes 5 ticks to open (`sticking: 5`). A new material has five runs to 5000, and then one to 15.
- Right: good, with top-ups if need be. Rule 7 in NOTES.md and the README let such a fill go over only "if it follows smaller ones", and this follows only larger ones.
- Got: it settles under, and its one top-up takes it **over, to 42**.
- Also: every target from 14 to 30 is over, and with `sticking: 10`, every one from 24 to 91 (50 ends at 60). It doesn't come right with use: in 30 rounds of five fills to 5000 and one to 15, all 30 small ones were over.

### Named gaps that could hurt a user, for the owner to decide
Each of these is within a limit that README.md or NOTES.md gives. A material has had five runs to 5000, unless it's called new.
- **A plain run can call a missing bag good.** Take the bag at tick 55, with 800 in it. The run pours on until the bare scale reads 5000, and is good, though disturbed. A net run is lost at once.
- **A hand can become part of the tare.** A bag of 105 has a hand adding 30, which is lifted just after the tare. The run is good, though disturbed, and reports a net of 5000 for 5030.
- **Resuming can miss a swapped bag.** Abort a net run 30 ticks after its tare of 140, and let 600 land, giving readings all the while. Swap the bag for an empty one of 138, and resume. It's filled, and is good and not disturbed, by the other bag's tare.
- **One unnoticed lump in a first run spoils the next four.** With a new material, 1000 lands at tick 2490. The next fills to 5000 are under, at 4400, 4650, 4838 and 4978. `max_rise`, which would notice it, is off by default.
- **A small first fill can come about without the caller choosing one.** A new material's net run to 5000 runs dry at 4990, and when it's resumed it ends over, at 5030. And with a fast flow of 40, a force of 15 and a `rebound` of 600, a first run that's lowered from 1000 to 90 at tick 16 leaves the next five fills to 1000 under, from 866 to 980. Rule 7 says that a late change mustn't spoil later runs, so that limit and this rule disagree.
- **A target that's raised after the stop ends under,** at 5400 for a change to 6000 at tick 341. This is the open question in NOTES.md.
- **A frozen sensor keeps the fast feed on for `stall_ticks`.** If the reading sticks at 4000, 6300 has been sent by the time that the run is stalled.
- **A speed ratio above `speed_ratio_guess` overfills the second run.** With a fast flow of 100, a new material's second fill to 1000 ends at 1128.

## 2027-01-08, second review, of cc6a856
The code is the same as above, so those two bugs still stand. I left changes of target alone, and called the library from Python on a new simulator, which also counts what lands after a run has ended. I tried about 13,000 steady machines with other settings, coarse sensors and a different lag for each speed, most of them with mixed targets. I also tried 8,000 lasting changes of lag or flow, and 45,000 runs with a pause, a late start, a dry hopper, a knock, ringing, `disturb()` or a part-filled start, each followed by eight plain runs. Nothing panicked. On steady machines with one lag and a prompt valve, no fill after a large first one was over, with any setting that I tried. With the times scaled by 1000, a reading took under 0.1 ms.

I confirmed each bug in a Stet test as well. Cases are set up as above, and a material has had five runs to 5000 unless it's called new. A *fall* is how many ticks the product takes to land, which is 15 on the pretend filler.

### Bugs
**3. After the fall gets longer, small fills are called good while a top-up is still in the air, and really end far over.**
- Input: the fall goes from 15 to 80 for good, which is within `stall_ticks`. Then make 100 runs to 20. After each, leave the feed off and let the rest land.
- Right: at most two are over, they're classed as over, and the rest land on 20 (rules 7 and 12). They do land on 20 if three runs to 5000 come first.
- Got: the first is over, at 40. **The other 99 are good and not disturbed, at about 20, and really hold 34 or more.** The tally shows 99 good and 1 over, so nothing warns the user.
- Also: with a fall of 70 and a target of 10, all 100 are good and hold 20. With 95 and 30, they hold 52. A net run does the same, and so does a material with `rebound` set. With a `settle_ticks` of 5, a fall of 40 is enough for a target of 10.

**4. After the fall gets longer, two small targets that take turns never come right.**
- Input: the fall goes from 15 to 50 for good. Runs to 30 and to 10 take turns, beginning with 30.
- Right: the machine is steady again, so both come to be good without top-ups (rule 7). None of that rule's limits applies, and a material that began on this machine lands on 30 and 10 at once.
- Got: **all 50 fills to 30 are over,** at 60, 52, 48, 44, 44, and then 42 every time. Every fill to 10 is good at 12, and fills of both sizes get a top-up.
- Also: 50 and 15 do it with a fall of 60, and the fills to 50 stay at 70. In both cases, beginning with the smaller target comes right from the third fill.

**5. If the fast feed's lag is longer than the slow one's, a small fill makes the next large one go over.**
- Input: the fast feed's fall is 25, and the slow feed's is 15. A new material has runs to 5000, 500 and 5000.
- Right: all are good. The machine is steady, the first target is large, and both lags and the speed ratio are below their guesses. The README says that a material has a lag for each speed, and that the switch points carry over to other targets. Without the run to 500, every fill lands on 5000.
- Got: the third is **over, at 5046.** It's the same after 30 good fills to 500.
- Also: with a fast flow of 40, it ends at 5200. With falls of 28 and 5, it ends at 5360. The fill after it is good. demo/machine.stet has one fall for both speeds, so it can't show this bug or the next.

**6. A rise in the slow feed's lag alone can put three fills in a row over.**
- Input: the slow feed's fall goes from 15 to 75 for good, and the fast one's stays at 15. Runs are to 5000.
- Right: at most two in a row are over (rule 12). There's no scatter and no inertia, so neither accepted gap applies.
- Got: **5120, 5090 and 5068,** and then 5000. Falls of 80, 81 and 87 do it too, but 72, 78 and 84 don't.

### Gaps that could hurt a user, for the owner to decide
These aren't in the list above. I didn't count them as bugs, since each is within the letter of README.md and NOTES.md.
- **Good small fills hide a longer lag from the large ones.** If the fall goes to 60 while 5000 and 50 take turns, no two in a row are over. But the first 11 large fills all are, from 5748 down to 5006.
- **A short pause in a material's second run overfills the third.** If no product leaves the hopper for ticks 53 to 72, the run is good and not disturbed, and the next ends at 5154. The README warns of unnoticed lumps, but not of pauses.
- **A hopper that's refilled during the top-ups overfills, even after `disturb()`.** If it's dry for ticks 330 to 529, each empty pulse makes the next longer, and the run ends at 5030.
- **A reading that drops and stays low gives a wrong good.** If it's 300 low from tick 200 on, the run is good, though disturbed, with 5300 in the bag.
- **A plain run that's started on the last full bag counts it again,** as good and not disturbed, with nothing fed.
- **A creeping reading keeps the fast feed on over a dry hopper.** At 0.04 a tick, it's on for 121,115 ticks, and the run is good.
- **With no tolerance above the target, 41 fills in 100 were over,** given a flicker of 1, a ripple of 0.05 and 10 to spare below.
- **A restart forgets an abort.** Abort at tick 10, make a new controller from the saved material, and start a run to 200 at once. It ends at 264.
- **A sudden fourfold flow puts three fills over.** After it, fills to 1000, give or take 10, end at 1736, 1096 and 1016.
- **A strong force with almost no fall leaves every fill under,** where the README says only that each needs a top-up. With a fall of 1, a force of 20 and a `rebound` of 400, a new material's 30th fill to 5000 still ends at 4994, after all 8 top-ups.
