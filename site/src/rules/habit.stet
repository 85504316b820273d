// The ways in which people mishear a tune.
import ./tune { Note, Tune }

pub table Habit | summary: Str {
  faithful      | "Keeps every note"
  drops_last    | "Drops the last note"
  flips         | "Swaps rises and falls"
  drags         | "Doubles every length"
  hurries       | "Halves every long note"
  reverses      | "Whistles it backwards"
  stammers      | "Repeats the first note"
  starts_late   | "Moves the first note last"
  sharpens      | "Goes one step higher"
}

pub fn Habit.apply(self, heard: [Note]) -> Tune {
  if heard.is_empty() { return [] }
  match self {
    :faithful => heard
    :drops_last => heard[..heard.size - 1]
    :flips => flip(heard)
    :drags => heard.map(note => Note { ..note, length: note.length * 2 })
    :hurries => heard.map(note => Note { ..note, length: (note.length + 1) / 2 })
    :reverses => heard.reversed()
    :stammers => heard[..1] + heard
    :starts_late => heard[1..] + heard[..1]
    :sharpens => heard.map(note => Note { ..note, pitch: note.pitch + 1 })
  }
}

fn flip(heard: [Note]) -> Tune {
  require heard.size > 0

  // It starts on the same note and keeps the rhythm, and each rise becomes a fall of equal size.
  claim result.size == heard.size and result[0] == heard[0]
  claim every i in 1..heard.size {
    result[i].length == heard[i].length
      and result[i].pitch - result[i - 1].pitch == heard[i - 1].pitch - heard[i].pitch
  }

  heard.map(note => Note { ..note, pitch: 2 * heard[0].pitch - note.pitch })
}
