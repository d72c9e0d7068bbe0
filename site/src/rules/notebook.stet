// All that the listener has found in one county.
import json { Json }
import ./duet { Pair }
import ./entry { Entry }
import ./land { Spot }
import ./reserve { Reserves, cost_of, fund }
import ./species { Species }
import ./years { Year }

// One entry for each species, in the species' order.
type Entries = List<Entry> where it.size == Species.all.size

// Takes as they're saved, where a petition is known by its brood. `Request.takes` reads them.
pub data LetterTake { pair: Pair, spot: Spot, year: Year }
pub data PetitionTake { species: Species, spot: Spot, year: Year }

LetterTake is Json
PetitionTake is Json

pub data Notebook {
  entries: Entries = List.filled(Species.all.size, Entry {}),
  letter_takes: List<LetterTake> = [],
  reserves: Reserves = [],
  petition_takes: List<PetitionTake> = [],
}

Notebook is Json {
  letter_takes as "recordings"
  petition_takes as "attempts"
}

pub fn Notebook.entry(self, species: Species) -> edit Entry { @entries[Int(species)] }

pub fn Notebook.has_heard(self, species: Species) -> Bool { not @entry(species).heard.is_empty() }

pub fn Notebook.knows_cycle(self, species: Species) -> Bool {
  claim result == (@entries[Int(species)].reckoning() == :confirmed)

  @entry(species).reckoning() == :confirmed
}

pub fn Notebook.money_left(self) -> Int {
  claim result == 200 - @reserves.sum(it => 2041 - it.year) and result >= 0

  fund - cost_of(@reserves)
}
