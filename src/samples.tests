// What several tests share.
import ./map_file
import ./network { Network }
import ./times { Period, Time }

pub const campus_map: [u8] = embed "../campus.map"

pub fn campus() -> Network { map_file.parse(campus_map) }

pub fn set_of(words: Str) -> Set<Text> { Set.of(words.words().map(word => Text(word))) }

pub fn lost_fault_warning(valve: Str) -> Text {
  "WARNING: faulty valve {valve} isn't on the map. "
    + "Report it under any new name, then run `repaired {valve}`.\n"
}

// Returns this hour of 1 March 2027.
pub fn hour(of_day: Int) -> Time {
  Time.read("2027-03-01T{of_day.zero_pad(2)}:00") else panic("a day has that hour")
}

pub fn hours(from: Int, to: Int) -> Period { Period { from: hour(from), to: hour(to) } }
