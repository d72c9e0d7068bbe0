// What the listener's notes add to the map.
import ../paint/outline { outline_of }
import ../paint/washes { Wash }
import ../rules/species { Species }
import ./calendar
import ./journal
import ./pencil
import ./woods

live charted = Species.all.filter(species => journal.notebook.entry(species).is_charted)

// Once a sketch has passed, the true territory is drawn in its place, as it is without reserves.
live charts = @charted.map(species => {
  territory = woods.without_reserves.brood(species).territory(woods.without_reserves.land)
  Wash { species, outline: outline_of(territory), is_charted: true }
})

live sketches = Species.all.filter(species => not @charted.has(species)).map(species => Wash {
  species,
  outline: outline_of(pencil.sketch_of(species)),
  is_charted: false,
})

pub live washes = @charts + @sketches

// The charted broods that are out this year, each with the plots where it sings.
pub live in_song = @charted
  .map(species => {
    brood = woods.with_reserves.brood(species)
    (species, brood.chorus(woods.with_reserves.land, calendar.year))
  })
  .filter(((_, spots)) => not spots.is_empty())
