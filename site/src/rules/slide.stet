// Where a pointer takes a bar. A place on a track is in hundredths of a minute from its left end.

pub const per_minute = 100

// `length` is how many minutes the bar covers, and `latest` is the last departure that fits.
pub data Bar { departure: Int, length: Int, latest: Int } where 0 <= departure <= latest

pub fn Bar.covers(self, place: Int) -> Bool {
  0 <= place - @departure * per_minute < @length * per_minute
}

// The departure after a press. One on the empty track brings the bar's middle there.
pub fn Bar.pressed_at(self, place: Int) -> Int {
  claim if @covers(place) {
    result == @departure
  } else {
    is_nearest(self, result, place - @length * per_minute / 2)
  }

  if @covers(place) { @departure } else { @nearest(place - @length * per_minute / 2) }
}

fn Bar.nearest(self, left_end: Int) -> Int {
  (left_end + per_minute / 2).floor_div(per_minute).clamp(0, @latest)
}

// This departure fits, and no other that fits would put the bar's left end nearer.
spec fn is_nearest(bar: Bar, departure: Int, left_end: Int) -> Bool {
  0 <= departure <= bar.latest and every other in 0..=bar.latest {
    (departure * per_minute - left_end).abs() <= (other * per_minute - left_end).abs()
  }
}

// `grip` is how far the pointer was from the bar's left end when it took hold.
pub type Slide { grip: Int, pointer: Int }

pub fn Slide.new(bar: Bar, pointer: Int) -> Slide {
  claim result.pointer == pointer and result.grip == pointer - bar.departure * per_minute
  claim result.is_in_step(bar)

  Slide { grip: pointer - bar.departure * per_minute, pointer }
}

// Whether the bar is where this slide has left it. Undo, a key or another tab may have moved it.
fn Slide.is_in_step(self, bar: Bar) -> Bool { bar.nearest(@pointer - @grip) == bar.departure }

// Returns the bar's new departure.
pub fn Slide.follow(edit self, bar: Bar, pointer: Int) -> Int {
  // The bar goes as far as the pointer has, move after move, unless something else moves it.
  claim @pointer == pointer and is_nearest(bar, result, pointer - @grip)
  claim if (old self).is_in_step(bar) { @grip == old @grip }
  claim @is_in_step(Bar { ..bar, departure: result })

  // Even then, it never moves against the pointer, or while that rests.
  claim if pointer >= old @pointer { result >= bar.departure }
  claim if pointer <= old @pointer { result <= bar.departure }

  if not @is_in_step(bar) { self = Slide(bar, @pointer) }
  @pointer = pointer
  bar.nearest(pointer - @grip)
}
