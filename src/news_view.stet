// Words the line of news under the map.
import ./bridges
import ./game { Game }
import ./map_view { rift_letter }
import ./pangaea { rift_of }

pub fn text(current: Game) -> Text {
  // The herd hides the ≈≈ that it stands on.
  if current.terrain.get(current.herd.leader) is some(:bridge(sinks))
      and bridges.is_awash(sinks, current.tick) {
    return "The sea is washing over the ground under the herd. Get off it!"
  }

  match current.news {
    :period_began(period) => "It's the {period.title}, and your herd are {period.creature}s."
    :broke_away(plate) =>
      "The ground splits. {current.earth.map.plates[plate].name} is breaking away!"
    :bridge_sank(rift) => "The sea has closed over rift {rift_letter(rift)}."
    :island_adrift(rift) =>
      "The sea has closed over rift {rift_letter(rift)}, but an island drifts there. Ride it!"
    :swept_ashore => "The ground sinks under the herd! It takes an age to struggle ashore."
    :bed_left(some(coast)) => "The herd leaves a bed beside rift {rift_letter(rift_of(coast))}."
    :bed_left(none) => "The herd leaves a bed inland, where no geologist will look."
    :sea_in_the_way => "Stout reptiles don't swim."
    :bed_already_here => "There's a bed here already. Move along the coast."
    :ground_wont_last => "This ground won't last. Leave your beds on a continent."
    :talent_already_used => "The {current.period().creature}s have used their talent already."
    :basked => "The herd basks in the sun, and gains ten steps that take no time."
    :dug(beds) => "The herd digs with its tusks, and leaves {beds.with_noun("bed", "beds")}."
    :ready_to_wade =>
      "The herd is ready to wade. Step into the sea, to cross up to six tiles of it."
    :waded => "The herd wades across, with its heads above the waves."
    :too_far_to_wade => "That's too far to wade: more than six tiles of sea lie ahead."
    :went_home => "The herd goes home to its first bed, and rests for five million years."
    :no_home => "The herd has no home to go to. Leave a bed first."
    :already_home => "The herd is home already: this is its first bed."
    :floated(rift) =>
      "The herd floats across rift {rift_letter(rift)}, and rests for five million years."
    :not_on_coast => "The herd can only float from a coast. Find a lettered tile."
    :rewound => "The clock turns back five million years."
    :rewound_to_start => "The clock turns back as far as it can, to the start of the game."
    :rewound_past_sinking => "The clock turns back to five million years before the ground sank."
    :nothing_to_rewind => "The clock can't go back beyond the start of the game."
    :no_rewinds_left => "You've turned the clock back three times already."
  }
}
