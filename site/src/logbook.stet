// The fewest strides that each bag of each country has taken in this browser, without the way
// being shown.
import json { Json }
import storage
import ./rules/bag { BagId }

data Logbook { best: Map<Text, Int> = Map() }
Logbook is Json

live logbook = storage.slot("seven-leagues.logbook", Logbook {})

pub fn best(id: BagId) -> Int? { @logbook.value.best.get(id.name()) }

pub fn record(id: BagId, score: Int) {
  key = id.name()
  @logbook.change(it => it.best[key] = min(score, it.best.get(key) else score))
}
