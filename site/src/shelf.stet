// The latest round of each bag in each country. Each has a key of its own and is written whole, so
// a tab never disturbs any other round, or mixes its own with another tab's.
import json
import ./rules/bag { Bag, BagId }
import ./rules/diary { Diary }

// The rounds that the browser wouldn't store, which last only as long as the page does.
var unstored = Map<Text, Diary>()

fn key_for(id: BagId) -> Text { "seven-leagues.round.{id.name()}" }

fn stored(key: Str) -> Diary? { json.try_decode<Diary>(try Storage.get(:local, key)) }

pub fn find(id: BagId) -> Diary? {
  key = key_for(id)
  diary = stored(key) else return @unstored.get(key)

  // An idle tab can't see this one's unstored round, and may have stored a choice of letter.
  if diary.moves.is_empty() { @unstored.get(key) else diary } else { diary }
}

// Replaces whatever is kept, which only a move may do.
pub fn keep(id: BagId, diary: Diary) {
  key = key_for(id)
  _ = @unstored.swap_remove(key)
  if Storage.set(:local, key, json.encode(diary)) { return }

  // If an older copy came back, leaving would save strides or win back a record.
  throw_away(id)
  @unstored[key] = diary
}

// Keeps the chosen letter and whether the way was asked for, unless another tab has played since.
pub fn keep_choices(id: BagId, bag: Frozen<Bag>, diary: Diary) {
  if not diary.is_level_with(find(id), bag) { return }

  // If storage is full, the stored strides stay, unless coming back to them would win back a
  // record.
  key = key_for(id)
  if stored(key) is some(older)
      and not older.moves.is_empty()
      and (older.was_hinted or not diary.was_hinted) {
    _ = Storage.set(:local, key, json.encode(diary))
  } else {
    keep(id, diary)
  }
}

pub fn throw_away(id: BagId) {
  key = key_for(id)
  _ = Storage.set(:local, key, none)
  _ = @unstored.swap_remove(key)
}
