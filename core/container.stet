// The container that a net run fills.

import ./packing { Packing }
import ./settings { Settings }
import ./target { Target, rise }

// What a net run was asked for: a target for the contents, and the lightest and heaviest reading of
// an empty container.
pub type Order {
  pub readonly target: Target,
  pub readonly lightest: Int,
  pub readonly heaviest: Int,
}
  claim @lightest <= @heaviest
  claim Int.min_value() <= @target.value + @lightest
  claim @target.value + @heaviest <= Int.max_value()

// The lightest container is heavier than the heaviest, or the target plus some reading in that
// range wouldn't fit in a reading.
pub type BadRange = backwards | target_does_not_fit

BadRange is Shown {
  fn text(self) -> Text {
    match self {
      :backwards => "the lightest container is heavier than the heaviest"
      :target_does_not_fit => "the target plus a container wouldn't fit in a reading"
    }
  }
}

pub fn Order.new(target: Target, lightest: Int, heaviest: Int) -> Order fails BadRange {
  if lightest > heaviest { fail BadRange.backwards }
  if target.value.checked_add(lightest) is none or target.value.checked_add(heaviest) is none {
    fail BadRange.target_does_not_fit
  }

  Order { target, lightest, heaviest }
}

pub fn Order.with_target(self, target: Target) -> Order fails BadRange {
  Order.new(target, @lightest, @heaviest)
}

// A container that has been tared.
pub type Container {
  pub readonly order: Order,
  pub readonly tare: Int,
  // The highest of the tare and the levels of the runs that have ended in it.
  held: Int,
}
  claim @order.lightest <= @tare <= @order.heaviest

// This is none unless the `settled` reading is one of an empty container.
pub fn Container.of(order: Order, settled: Int) -> Container? {
  if order.lightest <= settled <= order.heaviest {
    Container { order, tare: settled, held: settled }
  } else {
    none
  }
}

pub fn Container.with_target(self, target: Target) -> Container fails BadRange {
  Container { ..self, order: @order.with_target(target) }
}

// The target as the scale will read it.
pub fn Container.gross_target(self) -> Target {
  Target { ..@order.target, value: @order.target.value + @tare }
}

pub fn Container.net(self, reading: Int) -> i128 { rise(@tare, reading) }

// Whether no container in the range could read so low.
pub fn Container.is_missing(self, reading: Int, settings: Settings) -> Bool {
  rise(reading, @order.lightest) > settings.allowed_drop()
}

// Whether a run's `first` reading is too low for this to be the container that was left.
pub fn Container.is_lighter(self, first: Int, settings: Settings) -> Bool {
  rise(first, @held) > settings.allowed_drop()
}

// The container once a run has reached this `level` in it.
pub fn Container.having_held(self, level: Int?) -> Container {
  Container { ..self, held: max(@held, level else @held) }
}

pub spec fn Order.agrees_with(self, packing: Packing) -> Bool {
  @target == packing.target and @lightest == packing.lightest and @heaviest == packing.heaviest
}

// Whether this is the container that the caller has seen.
pub spec fn Container.agrees_with(self, packing: Packing) -> Bool {
  @order.agrees_with(packing)
    and packing.tare == @tare
    and @tare <= @held
    and (every level in packing.levels { level <= @held })
    and (@held == @tare or packing.levels.has(@held))
}
