// Counts the beds on each coast for the geologist, and then marks the answer against the true map.
import ./fossils { Bed }
import ./geologist { Counts, Partners }
import ./pangaea { Coast, Pangaea }

pub type Verdict = rejoined | misjoined | tied | unmatched

// Both lists have an item for each coast.
pub type Survey { pub readonly counts: List<Counts>, pub readonly partners: Partners }
  // Nothing but the counts has a say in the joins.
  claim @partners == geologist.join_coasts(@counts)

pub fn Survey.new(map: Pangaea, beds: [Bed]) -> Survey {
  claim result.is_count_of(map, beds)

  counts = List.filled_by(map.coast_count(), number => count_beds(map.coast(number), beds))
  Survey { counts, partners: geologist.join_coasts(counts) }
}

fn count_beds(coast: Coast, beds: [Bed]) -> Counts {
  claim every period in 0..5 { result[period] == beds_on(coast, period, beds) }

  var counts: Counts = [0; 5]
  for bed in beds {
    if bed.plate == coast.plate and coast.spots.has(bed.spot) { counts[Int(bed.period)] += 1 }
  }

  counts
}

pub fn Survey.verdict(self, coast: Size) -> Verdict {
  require coast < @partners.size

  match @partners[coast] {
    some(partner) if partner == pangaea.coast_across(coast) => :rejoined
    some(_) => :misjoined
    none if geologist.is_tied(@counts, @partners, coast) => :tied
    none => :unmatched
  }
}

// The worse news of a rift's two coasts, where there's any.
pub fn Survey.rift_verdict(self, rift: Size) -> Verdict {
  require pangaea.coasts_of(rift)[1] < @partners.size

  [near, far] = pangaea.coasts_of(rift)
  match (@verdict(near), @verdict(far)) {
    (:misjoined, _) | (_, :misjoined) => :misjoined
    (:unmatched, other) => other
    (verdict, _) => verdict
  }
}

// A point for each coast that's joined to the other side of its own rift.
pub fn Survey.score(self) -> Int {
  claim result == range_list(0, @partners.size).count(coast => {
    @partners[coast] is some(partner) and partner / 2 == coast / 2
  })

  var points = 0
  for coast in 0..@partners.size {
    if @verdict(coast) is :rejoined { points += 1 }
  }

  points
}

// The terms that the claims use.

// Both coasts of every rift are listed, with exactly the number of beds of each period that lie on
// them.
pub spec fn Survey.is_count_of(self, map: Pangaea, beds: [Bed]) -> Bool {
  @counts.size == 2 * map.rifts.size and every number in 0..@counts.size {
    every period in 0..5 {
      @counts[number][period] == beds_on(map.rifts[number / 2].coasts[number % 2], period, beds)
    }
  }
}

spec fn beds_on(coast: Coast, period: Int, beds: [Bed]) -> Int {
  beds.count(
    bed => Int(bed.period) == period and bed.plate == coast.plate and coast.spots.has(bed.spot)
  )
}
