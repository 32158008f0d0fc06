// The timetable, which is the same on every pond. Hours count on from the first day's midnight.
pub table Beat | hour: Int | minute: Int {
  afternoon    | 17        | 0
  sunset       | 18        | 0
  opening      | 18        | 30
  first_wave   | 19        | 0
  second_wave  | 19        | 30
  third_wave   | 20        | 0
  rush         | 20        | 40
  lock         | 21        | 15
  supper       | 22        | 0
  midnight     | 24        | 0
  small_hours  | 26        | 0
  chill        | 28        | 0
  dawn         | 30        | 0
  noon         | 36        | 0
  siesta       | 39        | 30
  pollen       | 42        | 0
  reopening    | 42        | 30
  take_off     | 43        | 0
  near_leg     | 43        | 15
  middle_leg   | 43        | 30
  far_leg      | 43        | 45
  full_time    | 44        | 30
}

pub const meals: List<Beat> = [:supper, :midnight, :small_hours, :dawn, :noon, :siesta]

pub fn Beat.is_before(self, other: Beat) -> Bool { Int(self) < Int(other) }

pub fn Beat.minutes(self) -> Int { @hour * 60 + @minute }

// Full time is followed by itself, and the afternoon is preceded by itself.
pub fn Beat.next(self) -> Beat { Beat.all.get(Int(self) + 1) else self }
pub fn Beat.previous(self) -> Beat { Beat.all.get(Int(self) - 1) else self }

pub fn clock_text(minutes: Int) -> Text {
  "{(minutes / 60 % 24).zero_pad(2)}:{(minutes % 60).zero_pad(2)}"
}

expect clock_text(Beat.siesta.minutes()) == "15:30"
