// The county that the listener is in. The calendar and the viewpoint start from it, so it can't be
// in a cycle of imports with them, and what depends on her notebook is in woods.stet.
import router
import ../invent/atlas { Atlas, CountyNumber }

pub var number: CountyNumber =
  number_in(router.query("county")) else number_in(Storage.get(:local, "county")) else 1

pub live atlas = Atlas(@number)

fn number_in(text: Str?) -> CountyNumber? { CountyNumber.of(try (try text).to_int()) }

pub fn choose(chosen: CountyNumber) {
  @number = chosen
  router.replace("?county={chosen}")
  remember()
}

// This is the county that the bare address opens. If it can't be saved, a link still leads back.
pub fn remember() { _ = Storage.set(:local, "county", "{@number}") }
