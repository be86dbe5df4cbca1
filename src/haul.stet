// What a batch brought one waiter, besides its findings.
import ./files { Damaged }
import ./quota { Tally }

pub data Haul {
  tallies: List<Tally> = [],  // only a list with a limit has its rows counted
  damaged: DamagedPage? = none,
}

pub data DamagedPage { page: Size, damage: Damaged }
