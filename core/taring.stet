// A net run's wait for an empty container to come to rest on the scale.

import ./container { BadRange, Container, Order }
import ./history { is_still }
import ./packing { Packing }
import ./run { AbortReason }
import ./settings { Settings }
import ./settling { Settling }
import ./target { Target }

pub type Taring { pub readonly order: Order, wait: Settling }

// Nothing has been fed, so there's no lag to wait for.
pub fn Taring.new(order: Order) -> Taring { Taring { order, wait: Settling.new(0.0) } }

pub fn Taring.with_target(self, target: Target) -> Taring fails BadRange {
  Taring { ..self, order: @order.with_target(target) }
}

pub type Finding = waiting(Taring) | found(Container) | gave_up(AbortReason)

// A reading that has settled outside the range doesn't end the wait, since the bag may yet be
// changed.
pub fn Taring.after(self, reading: Int, settings: Settings, past: ProofOnly<Packing>) -> Finding {
  spec seen = past.after(reading)

  proved require @agrees_with(past, settings), past.ticks_left(settings) > 0
  claim match result {
    :waiting(next) => next.agrees_with(seen, settings)
      and seen.ticks_left(settings) > 0
      and not seen.is_plainly_empty(settings)
    :found(container) =>
      container.agrees_with(Packing { ..seen, tare: reading }) and seen.has_settled(settings)
    :gave_up(reason) => seen.gives_up_as(reason, settings) and not seen.is_plainly_empty(settings)
  }

  var wait = @wait
  wait.observe(reading, settings)
  has_settled = wait.has_settled(settings)
  if has_settled and Container.of(@order, reading) is some(container) { return :found(container) }
  if not wait.is_overdue(settings) { return :waiting(Taring { ..self, wait }) }
  if not has_settled { return :gave_up(:unsettled) }
  :gave_up(if reading < @order.lightest { :no_container } else { :not_empty })
}

// Whether the wait fits what the caller has seen. As in Clearing, a 0 stands for the reading
// before.
pub spec fn Taring.agrees_with(self, packing: Packing, settings: Settings) -> Bool {
  readings = packing.readings
  still = @wait.still_ticks
  @order.agrees_with(packing)
    and packing.tare is none
    and packing.levels.size == 0
    and @wait.counts_agree_with([0] + readings, 0, settings)
    and (still < settings.settle_ticks or not packing.is_in_range(readings[readings.size - 1]))
    // The count only started again because the reading moved, or had rested outside the range.
    and (still == readings.size
      or not is_still(readings, min(still + settings.settle_ticks, readings.size), settings)
      or not packing.is_in_range(readings[readings.size - still - 1]))
    and (still == readings.size or not is_still(readings, readings.size, settings))
}
