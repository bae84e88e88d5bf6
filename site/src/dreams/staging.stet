// Where everything goes in the picture of a dream. The same words always make the same picture.
import random
import ../rules/dream { Dream }
import ../rules/motifs { Motif }

pub const width = 800
pub const height = 400

// The middle of a square, and the length of its side.
pub data Spot { x: Int, y: Int, size: Int }

pub table Sky | top: Literal | horizon: Literal | far: Literal | near: Literal {
  dusk        | "#2a2168"    | "#d9829a"        | "#684a92"    | "#352e6b"
  lagoon      | "#12285e"    | "#4fb0b0"        | "#27688a"    | "#173f63"
  ember       | "#3b1f5e"    | "#e0956f"        | "#874c7d"    | "#472a5e"
  harebell    | "#1a2070"    | "#9590e6"        | "#4e55ab"    | "#29317a"
}

pub fn sky_of(dream: Dream) -> Sky { Sky.all[seed_of(dream) % Sky.all.size] }

// Each figment has a column to itself, in the order of the line.
pub fn spot_of(dream: Dream, place: Int) -> Spot {
  column = (width - 60) / dream.figments.size
  level = if floats(dream.figments[place].motif) { 140 } else { 276 }
  Spot {
    x: 30 + column * place + column / 2,
    y: level + place % 2 * 16,
    size: min(140, column * 7 / 10),
  }
}

// The sleeper flies over something that stands on the ground, or else lies under it all.
pub fn bed_spot(dream: Dream) -> Spot {
  match dream.figments.find_where(figment => not floats(figment.motif)) {
    some(place) => Spot { x: spot_of(dream, place).x, y: 96, size: 136 }
    none => Spot { x: width / 2, y: 326, size: 136 }
  }
}

// Spots all over the sky, for stars and for faint echoes of the figments.
pub fn scatter(dream: Dream, count: Size) -> List<Spot> {
  var rng = random.stream(seed_of(dream), count)
  var spots: List<Spot> = []
  for i in 0..count {
    spots.push(Spot {
      x: (2 * i + 1) * width / (2 * count),
      y: rng.between(16, 210),
      size: rng.between(14, 28),
    })
  }

  spots
}

fn seed_of(dream: Dream) -> Int {
  dream.figments.sum(figment => figment.word.sum(letter => Int(letter)))
}

table floats(motif: Motif) -> Bool {
  :moon or :star or :sun or :cloud or :rain or :snow => true
  :kite or :bird or :moth or :bee or :fish or :whale => true
  :music or :bell or :heart or :feather or :leaf => true
  else => false
}
