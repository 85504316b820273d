// The walkers whose walks the player has pinned, so that nothing changes them.
import ./person { Person }

pub type Pins = Set<Person>
