// The ways in which people mishear a tune.
import ./tune { Note, Tune }

pub table Habit | summary: Str {
  faithful      | "Keeps every note"
  drops_last    | "Drops the last note"
  flips         | "Swaps rises and falls"
  drags         | "Doubles every length"
  hurries       | "Halves every long note"
  reverses      | "Whistles it backwards"
  stammers      | "Repeats the first note"
  starts_late   | "Moves the first note last"
  sharpens      | "Goes one step higher"
}

pub fn Habit.apply(self, heard: [Note]) -> Tune {
  claim @turns(heard, result)

  if heard.is_empty() { return [] }
  match self {
    :faithful => heard
    :drops_last => heard[..heard.size - 1]
    :flips => flip(heard)
    :drags => heard.map(note => Note { ..note, length: note.length * 2 })
    :hurries => heard.map(note => Note { ..note, length: (note.length + 1) / 2 })
    :reverses => heard.reversed()
    :stammers => heard[..1] + heard
    :starts_late => heard[1..] + heard[..1]
    :sharpens => heard.map(note => Note { ..note, pitch: note.pitch + 1 })
  }
}

fn flip(heard: [Note]) -> Tune {
  require heard.size > 0

  // It starts on the same note and keeps the rhythm, and each rise becomes a fall of equal size.
  claim result.size == heard.size and result[0] == heard[0]
  claim every i in 1..heard.size {
    result[i].length == heard[i].length
      and result[i].pitch - result[i - 1].pitch == heard[i - 1].pitch - heard[i].pitch
  }

  heard.map(note => Note { ..note, pitch: 2 * heard[0].pitch - note.pitch })
}

// What each habit means, note by note, for the prover.
pub spec fn Habit.turns(self, heard: [Note], learned: [Note]) -> Bool {
  size = heard.size
  if size == 0 { return learned.size == 0 }
  match self {
    :faithful => learned == heard
    :drops_last => learned.size == size - 1 and every i, note in learned { note == heard[i] }
    :flips => learned.size == size and every i, note in learned {
      note.length == heard[i].length
        and note.pitch - heard[0].pitch == heard[0].pitch - heard[i].pitch
    }
    :drags => learned.size == size and every i, note in learned {
      note.pitch == heard[i].pitch and note.length == 2 * heard[i].length
    }
    // Half of an odd length is rounded up, so that no note vanishes.
    :hurries => learned.size == size and every i, note in learned {
      note.pitch == heard[i].pitch and heard[i].length <= 2 * note.length <= heard[i].length + 1
    }
    :reverses => learned.size == size and every i, note in learned { note == heard[size - 1 - i] }
    :stammers => learned.size == size + 1
      and every i, note in learned { note == heard[max(i - 1, 0)] }
    :starts_late => learned.size == size and every i, note in learned {
      note == heard[if i == size - 1 { 0 } else { i + 1 }]
    }
    :sharpens => learned.size == size and every i, note in learned {
      note.pitch == heard[i].pitch + 1 and note.length == heard[i].length
    }
  }
}

// Those meanings leave nothing open: a habit can make only one thing of a tune.
pub proof fn has_one_meaning(habit: Habit, heard: [Note], one: [Note], other: [Note]) {
  require habit.turns(heard, one) and habit.turns(heard, other)
  claim one == other
}
