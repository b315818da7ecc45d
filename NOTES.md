# Notes
README.md explains the terms, and gives the limits that some of these rules refer to.

## Rules that must always hold
1. A run never goes back a phase, even if its target is raised: waiting, fast, slow, settling, topping up, done.
2. No top-up starts before the reading has settled, or once it's within tolerance or over it.
3. The feed is never on at or past the target, or once a run has ended. In a net run, it's off whenever the net is at or past the target.
4. Each finished run is classed exactly once, as under, good or over, by its settled reading and the last target that it accepted. A net run is classed by that reading less its tare.
5. If the fall is within `stall_ticks`, a run that isn't disturbed is classed by what the container holds once everything has landed, within the README's limits. A run may wait longer for that only if its product may still be in the air.
6. A run that's aborted or disturbed, or that never turned the feed on, leaves what was learned exactly as it was.
7. After an abort, the feed stays off until the reading has settled, so the aborted run's product teaches nothing.
8. A rise that first shows more than `stall_ticks` after the feed came on is never believed as a longer lag. That goes for each speed's lag, the delay and the lag for pulses. A pulse's time counts from when it came on.
9. On a steady machine, fills come to land within tolerance without top-ups, within the README's limits. That includes a scale that feels the stream, if `rebound` covers its force. Once a material has had a large first fill, large and small targets may come in any order.
10. On an otherwise steady machine, a lag that grows and stays longer puts at most two fills in a row over, within the README's limits.
11. A run whose product keeps arriving isn't aborted as stalled, whatever the reading peaked at earlier. The product has to show in the reading within `stall_ticks`, and the README gives what can hide it.
12. A feed that delivers nothing is shut off as stalled, even if the scale shakes or sways. If the run's top-ups run out first, it's under instead, and if rule 13 ends it first, it's lost.
13. A run whose container is gone, by the README's rules, is aborted as lost, and is never classed.
14. A net run never feeds, and is never classed, without a tare that settled within the range. That tare never changes, however often the container is resumed or its target is changed.
15. A change of target isn't a disturbance, and doesn't clear one. One that's refused changes nothing, and nor does giving a run the target that it already has.
16. A run whose target is lowered to well above what's been sent lands on the new target. Rule 3 outranks this, so "well above" has to cover the stream's force.
17. A run whose target is changed late may miss, but mustn't spoil the runs after it. The one exception is a new material's first run that's lowered to a small target, which counts as a small first fill.

## Other rules
- A run that begins within tolerance, or over it, feeds nothing. It's still classed once it has settled, and is topped up if by then it's under. Then only its pulses teach.
- Once the reading has settled between runs, the wait after an abort has ended, even if the reading then moves.
- A target that's too small to leave room for the slow phase skips the fast one. If the stream's force leaves a slow lag of under one tick, its size is unknown, so the target needs room for the whole `rebound` too.
- A run is classed by the last of its settled readings, and not by their mean.
- A pulse aims at the target. It ends early if the reading gets there, and is resized if the target changes, though a disturbed run's is never made longer. A run that's under gets a pulse even if the shortest one may take it over.
- If a run that's all slow is too short to show its flow, its pulses go by the highest flow that could explain it, so it may take several. They teach no pulse lag unless that's the run's own mean flow.
- A run that's all slow teaches a flow of no less than what it delivered per tick of feed.
- A fast phase that's too short to measure teaches a flow on the high side, so on such targets it takes several runs to reach its full length.
- Until the fast lag has shown, it's taken to be at most `lag_guess`. The slow phase is planned to outlast the most that it may be, and the flow's measurement after that. That lengthens fills only if the slow lag is far below `lag_guess`.
- A lag that's believed at once is believed for both speeds, and so is a longer delay. If the slow phase ended before any of it landed, the lag is taken on the long side, so the next few large fills may need top-ups.
- Otherwise, runs that finish under or over teach as good ones do. A phase or a pulse that delivered no more than the noise teaches nothing.
- Once a run is disturbed, its flow is taken to be at least the learned one, or its mean so far if none is learned, so that it errs toward stopping early. Each of its pulses is no longer than the one before would suggest in proportion. A knock that seems about to reach the target stops the feed, and the run is under if its top-ups can't make that up.
- A dip at a run's very first reading shows only as a jump, so it's a disturbance only if `max_rise` is set.
- Starting any other run gives up the container that could have been resumed. A start that's refused doesn't.
- A start that's wrong in several ways is refused for the first of these: a run in progress, a backwards range, a target that doesn't fit.
- Readings between runs belong to no run, so a bare scale then doesn't lose a container that could be resumed.
- The readings of a wait don't count toward a container's level. So what lands after an abort is in no level until a resumed run has held it for `settle_ticks`.
