// The walkers whose walks the player has pinned, so that nothing changes them.
import ./person { Person }

pub type Pins = Set<Person>

pub fn without(take pins: Pins, person: Person) -> Pins {
  pins.swap_remove(person)
  pins
}
