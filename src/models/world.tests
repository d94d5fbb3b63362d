// Random maps, and where the water is in them. This is written from the spec, and uses none of the
// program.
import random

pub const pipe_count = 9  // Pipes 0 and 1 are sources.

pub data Link { a: Int, b: Int, valve: Text? }
pub data World { links: List<Link>, feeds: List<(Int, Int)> }  // Building 0 is protected.

pub fn random_world(edit rng: random.Rng) -> World {
  var links = List<Link>()
  for at in 2..pipe_count + 4 {
    a = if at < pipe_count { at } else { 2 + rng.below(pipe_count - 2) }
    links.push(Link { a, b: rng.below(a), valve: if rng.below(8) == 0 { none } else { "V{at}" } })
  }

  World { links, feeds: List.filled_by(4, _ => (rng.below(pipe_count), rng.below(pipe_count))) }
}

pub fn World.map(self) -> Text {
  var text = "source p0 p1\n"
  for pipe in 2..pipe_count { text.add("pipe p{pipe}\n") }
  for link in @links {
    kind = if link.valve is some(name) { "valve {name}" } else { "joint" }
    text.add("{kind} p{link.a} p{link.b}\n")
  }

  for at, (a, b) in @feeds {
    kind = if at == 0 { "protected" } else { "building" }
    text.add(if a == b { "{kind} b{at} p{a}\n" } else { "{kind} b{at} p{a} p{b}\n" })
  }

  text
}

pub fn World.valves(self) -> Set<Text> { Set.of(@links.filter_map(link => link.valve)) }

pub fn World.joined_to(self, starts: [Int], closed: Set<Text>) -> Set<Int> {
  var found = Set.of(starts)
  for _ in 0..pipe_count {
    for link in @links {
      if link.valve is some(name) and closed.has(name) { continue }
      if found.has(link.a) or found.has(link.b) { found.extend([link.a, link.b]) }
    }
  }

  found
}

pub fn World.is_wet(self, pipe: Int, closed: Set<Text>) -> Bool {
  @joined_to([0, 1], closed).has(pipe)
}

pub fn World.is_dry(self, building: Int, closed: Set<Text>) -> Bool {
  not @is_wet(@feeds[building].0, closed) and not @is_wet(@feeds[building].1, closed)
}

pub fn World.nearest(self, pipe: Int, working: Set<Text>) -> Set<Text> {
  zone = @joined_to([pipe], working)
  Set.of(@links.filter(link => zone.has(link.a) != zone.has(link.b)).filter_map(link => link.valve))
}
