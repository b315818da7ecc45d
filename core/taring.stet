// A net run's wait for an empty container to come to rest on the scale.

import ./container { Container, Order }
import ./run { AbortReason }
import ./settings { Settings }
import ./settling { Settling }

pub type Taring { pub readonly order: Order, wait: Settling }

// Nothing has been fed, so there's no lag to wait for.
pub fn Taring.new(order: Order) -> Taring { Taring { order, wait: Settling.new(0.0) } }

pub type Finding = waiting | found(Container) | gave_up(AbortReason)

// A reading that has settled outside the range doesn't end the wait, since the bag may yet be
// changed.
pub fn Taring.observe(edit self, reading: Int, settings: Settings) -> Finding {
  @wait.observe(reading, settings)
  has_settled = @wait.has_settled(settings)
  if has_settled and Container.of(@order, reading) is some(container) { return :found(container) }
  if not @wait.is_overdue(settings) { return :waiting }
  if not has_settled { return :gave_up(:unsettled) }
  :gave_up(if reading < @order.lightest { :no_container } else { :not_empty })
}
