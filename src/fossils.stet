// The fossil record. A bed is kept by its spot on its plate, so drift has nothing to update.
import ./grid { Point }
import ./periods { Period }

pub data Bed { plate: Size, spot: Point, period: Period }

pub type Record { pub readonly beds: List<Bed> = [] }
  // No bed is ever moved, changed or lost.
  claim every method { keeps_beds(old @beds, @beds) }

pub spec fn keeps_beds(before: [Bed], after: [Bed]) -> Bool {
  before.size <= after.size and every at in 0..before.size { after[at] == before[at] }
}

pub fn Record.new() -> Record { Record {} }

pub fn Record.bed_at(self, plate: Size, spot: Point) -> Bed? {
  @beds.first_where(bed => bed.plate == plate and bed.spot == spot)
}

// Returns false if there's a bed on that spot already.
pub fn Record.add(edit self, bed: Bed) -> Bool {
  claim result == every other in old @beds { other.plate != bed.plate or other.spot != bed.spot }
  claim @beds == if result { old @beds + [bed] } else { old @beds }

  if @bed_at(bed.plate, bed.spot) is not none { return false }
  @beds.push(bed)
  true
}
