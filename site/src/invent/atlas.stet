// All that's invented for a numbered county. The same number always gives the same county.
import random { Rng }
import ../rules/brood { Brood }
import ../rules/county { County }
import ../rules/land { Land, Point, middle_of, spots_around }
import ../rules/petition { Petition }
import ../rules/species { Species }
import ../rules/years { Year }
import ./broods
import ./petitions
import ./terrain { Terrain }

pub const last_county = 99

pub type CountyNumber = Int where 1 <= it <= last_county, "Choose a county from 1 to 99."

const family_names: List<Text> = [
  "Alder", "Amity", "Ansel", "Barlow", "Bell", "Calloway", "Corbin", "Dunmore", "Ellery", "Fenn",
  "Garland", "Harlan", "Hollis", "Ives", "Judd", "Keel", "Larkin", "Marrow", "Merrit", "Noll",
  "Orrin", "Pruitt", "Quill", "Rudd", "Sayre", "Tolliver", "Vance", "Whitlock", "Wren", "Yarrow",
]

const county_prefixes: List<Text> = ["", "North ", "New ", "Upper "]
const kinds_of_wood: List<Text> = ["Hollow", "Ridge", "Woods", "Knob", "Grove", "Bottoms"]

pub type Feature = wood | town | water | burn

// A name on the map, which is printed from the year `since`.
pub data Place { name: Text, at: Point, feature: Feature, since: Int = 0 }

// A wood where a brood sings, and a year when it did. The listener is only told the decade.
pub data Rumor { wood: Place, year: Year }

pub fn Rumor.decade(self) -> Int { @year / 10 * 10 }

pub data Atlas {
  number: CountyNumber,
  name: Text,
  without_reserves: County,
  river: List<Point>,
  places: List<Place>,
  rumors: List<Rumor>,
  petitions: List<Petition>,
}

pub fn Atlas.new(number: CountyNumber) -> Atlas {
  var rng = random.new(number)
  terrain = Terrain(edit rng)
  county = broods.settle(terrain.land(), edit rng)
  names = rng.sample(family_names, 10)
  var rumors = List<Rumor>()
  for i, brood in county.broods {
    at = stronghold(brood, county.land)
    wood = Place { name: "{names[i]} {kinds_of_wood[i]}", at, feature: :wood }
    rumors.push(Rumor { wood, year: brood.rhythm.years()[rng.between(1, 5)] })
  }

  var places = rumors.map(rumor => rumor.wood)
  for landmark in landmarks(terrain, names[6..]) { places.push(moved_clear_of(places, landmark)) }
  Atlas {
    number,
    name: county_name(number),
    without_reserves: county,
    river: terrain.river_course(),
    places,
    rumors,
    petitions: petitions.choose(county, edit rng),
  }
}

// No two counties have the same name.
pub fn county_name(number: CountyNumber) -> Text {
  family = family_names[(number * 7 + 27) % family_names.size]
  "{county_prefixes[number / family_names.size]}{family} County"
}

fn landmarks(terrain: Terrain, names: [Text]) -> List<Place> {
  (dam, fire, river) = (terrain.dam, terrain.fire, terrain.river_course())
  [
    Place { name: "{names[0]}ville", at: terrain.town, feature: :town },
    Place { name: "Lake {names[1]}", at: dam.at, feature: :water, since: dam.year },
    Place { name: "{names[2]} Burn", at: fire.at, feature: :burn, since: fire.year },
    Place { name: "{names[3]} River", at: river[river.size - 3], feature: :water },
  ]
}

// A name is moved up or down a little if it would be printed over another.
fn moved_clear_of(others: [Place], place: Place) -> Place {
  for south in [0.0, 1.0, -1.0, 2.0, -2.0, 3.0, -3.0] {
    at = Point { x: place.at.x, y: place.at.y + south }
    if others.all(other => (other.at.x - at.x).abs() > 9.0 or (other.at.y - at.y).abs() > 1.6) {
      return Place { ..place, at }
    }
  }

  place
}

pub fn Atlas.rumor(self, species: Species) -> read Rumor { @rumors[Int(species)] }

// A point well inside a brood's home, in woods that are never cleared.
fn stronghold(brood: Brood, land: Land) -> Point {
  points = brood.home.map(middle_of)
  size = F64(points.size)
  middle = Point { x: points.sum(p => p.x) / size, y: points.sum(p => p.y) / size }
  safe = brood.home.filter(spot => land[spot].clearing is none)
  best = safe.map(middle_of).max_by(point => {
    F64(spots_around(point, 2.5).count(spot => safe.has(spot))) - point.distance_to(middle)
  })

  best else middle
}
