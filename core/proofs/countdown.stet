// Why a run has to end: each step lowers one part of its countdown, and leaves those above it
// alone.

pub spec data Countdown {
  // How many stages of feeding and of waiting there can still be.
  stages: Int = 0,
  // How much longer a pulse or a wait can last.
  ticks: Int = 0,
  // The rest are for the fast and slow phases, which last only while the peak or the floor rises.
  // A room is how much further one of those could rise.
  peak_room: Int = 0,
  until_first_floor: Int = 0,
  high_room: Int = 0,
  until_high_is_old: Int = 0,
  floor_room: Int = 0,
  until_floor_is_old: Int = 0,
}

pub spec fn Countdown.is_below(self, other: Countdown) -> Bool { @parts() < other.parts() }

spec fn Countdown.parts(self) -> (Int, Int, Int, Int, Int, Int, Int, Int) {
  (
    @stages,
    @ticks,
    @peak_room,
    @until_first_floor,
    @high_room,
    @until_high_is_old,
    @floor_room,
    @until_floor_is_old,
  )
}
