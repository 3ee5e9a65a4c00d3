// The latest round of each country. Each has a key of its own and is written whole, so a tab never
// disturbs another country's round, or mixes its own with another tab's.
import json
import ./rules/country { CountryNumber }
import ./rules/diary { Diary }

// The rounds that the browser wouldn't store, which last only as long as the page does.
var unstored = Map<Int, Diary>()

fn key_for(country: CountryNumber) -> Text { "seven-leagues.round.{country}" }

pub fn find(country: CountryNumber) -> Diary? {
  text = Storage.get(:local, key_for(country)) else return @unstored.get(country)
  json.try_decode<Diary>(text)
}

pub fn keep(country: CountryNumber, diary: Diary) {
  _ = @unstored.swap_remove(country)
  if Storage.set(:local, key_for(country), json.encode(diary)) { return }

  // If an older copy came back, leaving would save strides or win back a record.
  throw_away(country)
  @unstored[country] = diary
}

pub fn throw_away(country: CountryNumber) {
  _ = Storage.set(:local, key_for(country), none)
  _ = @unstored.swap_remove(country)
}
