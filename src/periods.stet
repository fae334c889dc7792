// Geological time. The game's clock counts ticks from the start of the Permian.

pub const ticks_per_million_years = 2

// `began` is in millions of years ago. `mark` stands for the herd's shape, and for its fossils.
pub table Period | title: Str   | began: Int | creature: Str | mark: Str | talent: Str {
  permian        | "Permian"    | 299        | "Sailback"    | "▲"       | "bask"
  triassic       | "Triassic"   | 252        | "Tusker"      | "▼"       | "dig"
  jurassic       | "Jurassic"   | 201        | "Longneck"    | "Γ"       | "wade"
  cretaceous     | "Cretaceous" | 145        | "Hornface"    | "Ψ"       | "go home"
  paleogene      | "Paleogene"  | 66         | "Domeshell"   | "●"       | "float"
}

// The Paleogene ended 23 million years ago.
pub const last_tick = (299 - 23) * ticks_per_million_years

pub type Tick = Int where 0 <= it <= last_tick

pub fn million_years_ago(tick: Tick) -> Int {
  Period.permian.began - tick / ticks_per_million_years
}

pub fn period_at(tick: Tick) -> Period {
  claim result == match tick {
    0..=93 => Period.permian
    94..=195 => Period.triassic
    196..=307 => Period.jurassic
    308..=465 => Period.cretaceous
    else => Period.paleogene
  }

  var current = Period.permian
  for period in Period.all {
    if million_years_ago(tick) <= period.began { current = period }
  }

  current
}

// The first tick that's past the period, or the last of the game.
pub fn end_of(period: Period) -> Int {
  next = Period.all.get(Int(period) + 1) else return last_tick
  (Period.permian.began - next.began) * ticks_per_million_years
}

expect end_of(:permian) == 94 and end_of(:paleogene) == last_tick
expect period_at(0) == :permian and million_years_ago(0) == 299
expect period_at(93) == :permian and period_at(94) == :triassic
expect period_at(last_tick) == :paleogene and million_years_ago(last_tick) == 23
