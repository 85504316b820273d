// What one morning's puzzle is made of.
import ./drawn_map
import ./errand { Errand }
import ./person { Person }
import ./town { Spot, Town }
import ./tune { Tune }

pub data Resident { key person: Person, home: Spot, destination: Spot? }
  where (destination is none) == (person is :coco | :viola) and destination != home

// Viola asks for a song's opening, and plays the rest once she hears it. Each note of `chords` is
// the root of a chord for her left hand.
pub data Song { title: Text, opening: Tune, rest: Tune, chords: Tune }

// The residents are in the order of `Person.all`, which settles ties.
pub data Setting { town: Town, residents: List<Resident> }
  where residents.first()?.person == :bruno
    and residents.last()?.person == :viola
    and every later in 0..residents.size {
      every earlier in 0..later {
        Int(residents[earlier].person) < Int(residents[later].person)
      }
    }

pub data Puzzle {
  // Progress is saved under this name, so it mustn't change.
  id: Text,
  title: Text,
  story: Text,
  first_tune: Tune,
  song: Song,
  // The people between Bruno and Viola, in one line that can really be arranged.
  hint: List<Person>,
  deadline: Size,
  setting: Setting,
}

pub fn Setting.new(drawing: Str) -> Setting {
  residents = Person.all.filter_map(person => {
    home = try drawn_map.find(drawing, person.title[0])
    Resident { person, home, destination: drawn_map.find(drawing, person.name[0]) }
  })

  Setting { town: drawn_map.read_town(drawing), residents }
}

// A walker has an errand to run. The others stay where they are all morning.
pub fn Resident.is_walker(self) -> Bool {
  claim result == (@person is not (:coco | :viola))

  @destination is not none
}

// Returns none for anyone but a walker.
pub fn Resident.errand(self, deadline: Int) -> Errand? {
  Errand { from: @home.doorstep(), to: (try @destination).doorstep(), deadline }
}

// Every morning begins at seven.
pub fn clock_time(minute: Int) -> Text { "7:{minute.zero_pad(2)}" }
