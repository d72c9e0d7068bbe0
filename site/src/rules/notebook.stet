// All that the listener has found in one county.
import json { Json }
import ./entry { Entry }
import ./letters { Recording }
import ./petition { Attempt }
import ./reserve { Reserves, cost_of, fund }
import ./species { Species }

// One entry for each species, in the species' order.
type Entries = List<Entry> where it.size == Species.all.size

pub data Notebook {
  entries: Entries = List.filled(Species.all.size, Entry {}),
  recordings: List<Recording> = [],
  reserves: Reserves = [],
  attempts: List<Attempt> = [],
}

Notebook is Json

pub fn Notebook.entry(self, species: Species) -> edit Entry { @entries[Int(species)] }

pub fn Notebook.has_heard(self, species: Species) -> Bool { not @entry(species).heard.is_empty() }

pub fn Notebook.knows_cycle(self, species: Species) -> Bool {
  claim result == (@entries[Int(species)].reckoning() == :confirmed)

  @entry(species).reckoning() == :confirmed
}

pub fn Notebook.money_left(self) -> Int {
  claim result == 200 - @reserves.sum(it => 2041 - it.year) and result >= 0

  fund - cost_of(@reserves)
}
