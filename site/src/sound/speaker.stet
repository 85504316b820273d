// The page's way to make a sound. It's a port so that tests can listen in.
import ./score { Tone }

pub port Speaker {
  // Cuts off whatever is sounding, and starts these tones. `pan` goes from -1, left, to 1, right.
  play(tones: List<Tone>, pan: F64)
  hush()
}
