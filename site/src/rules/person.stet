// The townspeople. Each has the same habit in every puzzle, so that a player gets to know them.
import ./habit { Habit }

// The order matters, since a tie between two whistlers goes to the one who's listed first.
pub table Person | title: Str | job: Str         | habit: Habit | errand: Str? {
  bruno          | "Bruno"    | "the baker"      | :faithful    | "the café"
  pip            | "Pip"      | "the paperboy"   | :drops_last  | "the newsstand"
  flora          | "Flora"    | "the florist"    | :flips       | "the flower shop"
  otto           | "Otto"     | "the clockmaker" | :drags       | "the clock shop"
  wanda          | "Wanda"    | "the librarian"  | :reverses    | "the library"
  sam            | "Sam"      | "the fisherman"  | :stammers    | "the fish market"
  lena           | "Lena"     | "the painter"    | :starts_late | "the studio"
  zara           | "Zara"     | "the courier"    | :hurries     | "the post office"
  coco           | "Coco"     | "the parrot"     | :sharpens    | none
  viola          | "Viola"    | "the pianist"    | :faithful    | none
}

pub fn Person.initial(self) -> Str { @title[..1] }

expect Set.of(Person.all.map(person => person.title[0])).size == Person.all.size
