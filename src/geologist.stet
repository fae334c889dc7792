// The geologist, who pairs up coasts by their fossils. This module is given counts and nothing
// else, and imports nothing, so it can't see the map.

// How many beds a coast has from each of the five periods.
pub type Counts = [Size; 5]

// For each coast, the position of the coast that it's joined to.
pub type Partners = List<Size?>

// The strength of a match: how many beds on one coast pair off with a bed of the same period on the
// other.
pub fn shared_beds(a: Counts, b: Counts) -> Int {
  claim result
    == min(a[0], b[0]) + min(a[1], b[1]) + min(a[2], b[2]) + min(a[3], b[3]) + min(a[4], b[4])

  var total = 0
  for period in 0..5 { total += min(a[period], b[period]) }
  total
}

// Whether b matches a better than any other coast that's still free.
fn is_favorite(coasts: [Counts], partners: [Size?], a: Size, b: Size) -> Bool {
  require a < coasts.size, b < coasts.size, partners.size == coasts.size
  claim result == beats_free_coasts(coasts, partners, a, b)

  strength = shared_beds(coasts[a], coasts[b])
  for rival in 0..coasts.size {
    if rival == a or rival == b or partners[rival] is not none { continue }
    if shared_beds(coasts[a], coasts[rival]) >= strength { return false }
  }

  true
}

// Finds two free coasts that share a bed and are each other's favorite.
fn find_clear_match(coasts: [Counts], partners: [Size?]) -> (Size, Size)? {
  require partners.size == coasts.size
  claim if result is some((a, b)) {
    a < coasts.size and b < coasts.size and is_clear_match(coasts, partners, a, b)
  }

  claim if result is none { has_no_clear_match(coasts, partners) }

  for a in 0..coasts.size {
    for b in 0..coasts.size {
      if a == b or partners[a] is not none or partners[b] is not none { continue }
      if shared_beds(coasts[a], coasts[b]) == 0 { continue }
      if is_favorite(coasts, partners, a, b) and is_favorite(coasts, partners, b, a) {
        return (a, b)
      }
    }
  }

  none
}

// Joins clear matches until none is left. A joined coast is out of the running, which can leave a
// weaker match clear.
pub fn join_coasts(coasts: [Counts]) -> Partners {
  claim result.size == coasts.size
  claim joins_are_mutual(coasts, result)
  claim joins_beat_all_rivals(coasts, result)
  claim has_no_clear_match(coasts, result)

  var partners: Partners = List.filled(coasts.size, none)
  while find_clear_match(coasts, partners) is some((a, b)) {
    invariant joins_are_mutual(coasts, partners)
    invariant joins_beat_all_rivals(coasts, partners)

    partners[a] = b
    partners[b] = a
  }

  partners
}

// A coast that's left free although it shares beds with another free coast is held up by a tie,
// either its own or its favorite's.
pub fn is_tied(coasts: [Counts], partners: [Size?], coast: Size) -> Bool {
  require coast < coasts.size, partners.size == coasts.size
  claim result
    == (partners[coast] is none and any other in 0..coasts.size {
      other != coast and partners[other] is none and strength_of(coasts, coast, other) > 0
    })

  if partners[coast] is not none { return false }
  for other, counts in coasts {
    if other != coast and partners[other] is none and shared_beds(coasts[coast], counts) > 0 {
      return true
    }
  }

  false
}

// The terms that the claims use.

spec fn strength_of(coasts: [Counts], a: Int, b: Int) -> Int { shared_beds(coasts[a], coasts[b]) }

spec fn beats_free_coasts(coasts: [Counts], partners: [Size?], a: Int, b: Int) -> Bool {
  every rival in 0..coasts.size {
    if rival != a and rival != b and partners[rival] is none {
      strength_of(coasts, a, rival) < strength_of(coasts, a, b)
    }
  }
}

spec fn is_clear_match(coasts: [Counts], partners: [Size?], a: Int, b: Int) -> Bool {
  a != b
    and partners[a] is none
    and partners[b] is none
    and strength_of(coasts, a, b) > 0
    and beats_free_coasts(coasts, partners, a, b)
    and beats_free_coasts(coasts, partners, b, a)
}

spec fn has_no_clear_match(coasts: [Counts], partners: [Size?]) -> Bool {
  every a in 0..coasts.size {
    every b in 0..coasts.size { not is_clear_match(coasts, partners, a, b) }
  }
}

// A join is between two coasts that share a bed, and that are joined to nothing else.
spec fn joins_are_mutual(coasts: [Counts], partners: [Size?]) -> Bool {
  every a in 0..coasts.size {
    if partners[a] is some(b) {
      b < coasts.size
        and b != a
        and partners[b] is some(back)
        and back == a
        and strength_of(coasts, a, b) > 0
    }
  }
}

// Any other coast is a worse match than the partner, or has a still better partner of its own.
spec fn joins_beat_all_rivals(coasts: [Counts], partners: [Size?]) -> Bool {
  every a in 0..coasts.size {
    every rival in 0..coasts.size {
      if partners[a] is some(b) and rival != a and rival != b {
        strength_of(coasts, a, rival) < strength_of(coasts, a, b)
          or (partners[rival] is some(own)
            and strength_of(coasts, rival, own) > strength_of(coasts, a, rival))
      }
    }
  }
}

// The harm that a guess would do: if nothing tells two coasts apart, no third is joined to either.
pub proof fn never_picks_between_twins(coasts: [Counts], one: Size, twin: Size) {
  require one < coasts.size, twin < coasts.size, one != twin, coasts[one] == coasts[twin]
  claim if join_coasts(coasts)[one] is some(partner) { partner == twin }
}
