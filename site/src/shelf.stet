// The latest round of each country. Each has a key of its own and is written whole, so a tab never
// disturbs another country's round, or mixes its own with another tab's.
import json
import ./rules/country { CountryNumber }
import ./rules/diary { Diary }

fn key_for(country: CountryNumber) -> Text { "seven-leagues.round.{country}" }

pub fn find(country: CountryNumber) -> Diary? {
  json.try_decode<Diary>(try Storage.get(:local, key_for(country)))
}

pub fn keep(country: CountryNumber, diary: Diary) {
  // If an older copy came back, leaving would save strides or win back a record.
  if not Storage.set(:local, key_for(country), json.encode(diary)) { throw_away(country) }
}

pub fn throw_away(country: CountryNumber) { _ = Storage.set(:local, key_for(country), none) }
