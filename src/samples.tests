// What several tests share.
import ./map_file
import ./network { Network }

pub const campus_map: [u8] = embed "../campus.map"

pub fn campus() -> Network { map_file.parse(campus_map) }

pub fn set_of(words: Str) -> Set<Text> { Set.of(words.words().map(word => Text(word))) }
