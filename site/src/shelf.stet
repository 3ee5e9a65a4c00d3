// The latest round of each bag in each country. Each has a key of its own and is written whole, so
// a tab never disturbs any other round, or mixes its own with another tab's.
import json
import ./rules/bag { BagKind }
import ./rules/country { CountryNumber }
import ./rules/diary { Diary }

// The rounds that the browser wouldn't store, which last only as long as the page does.
var unstored = Map<Text, Diary>()

fn key_for(country: CountryNumber, kind: BagKind) -> Text {
  "seven-leagues.round.{country}{kind.suffix}"
}

pub fn find(country: CountryNumber, kind: BagKind) -> Diary? {
  key = key_for(country, kind)
  text = Storage.get(:local, key) else return @unstored.get(key)
  json.try_decode<Diary>(text)
}

pub fn keep(country: CountryNumber, kind: BagKind, diary: Diary) {
  key = key_for(country, kind)
  _ = @unstored.swap_remove(key)
  if Storage.set(:local, key, json.encode(diary)) { return }

  // If an older copy came back, leaving would save strides or win back a record.
  throw_away(country, kind)
  @unstored[key] = diary
}

pub fn throw_away(country: CountryNumber, kind: BagKind) {
  key = key_for(country, kind)
  _ = Storage.set(:local, key, none)
  _ = @unstored.swap_remove(key)
}
