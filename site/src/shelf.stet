// The latest round of each bag in each country. Each has a key of its own and is written whole, so
// a tab never disturbs any other round, or mixes its own with another tab's.
import json
import ./rules/bag { Bag, BagId }
import ./rules/diary { Diary }

// The rounds that the browser wouldn't store. Other tabs can't see them, and they last only as long
// as the page does.
var unstored = Map<BagId, Diary>()

// The round that's kept is the first of these that there is:
// 1. A stored round with moves. Any unstored one is older, since it erased what was stored then.
// 2. This page's unstored round.
// 3. A stored round with no moves, which may hold no more than an idle tab's choices.
pub fn find(id: BagId) -> Diary? {
  in_storage = stored(id)
  if in_storage is some(diary) and diary.has_moves() { return diary }
  @unstored.get(id) else return in_storage
}

// This tab's round takes the place of whatever is kept, even if another tab has played since.
pub fn keep(id: BagId, diary: Diary) {
  if store(id, diary) {
    _ = @unstored.swap_remove(id)
  } else {
    // If an older copy came back, leaving would save strides or win back a record.
    erase_stored(id)
    @unstored[id] = diary
  }
}

// Keeps the chosen letter and whether the way was asked for, unless another tab has played since.
pub fn keep_choices(id: BagId, bag: Frozen<Bag>, diary: Diary) {
  if not diary.is_level_with(find(id), bag) { return }

  // These differ only if storage is full. Then `store` leaves the older copy, and `keep` doesn't.
  if stored(id) is some(older) and may_come_back(older, diary) {
    _ = store(id, diary)
  } else {
    keep(id, diary)
  }
}

// Whether an older copy should stay if newer choices can't be stored. It should if it has strides
// to lose, unless coming back to it would win back a record.
fn may_come_back(older: Diary, newer: Diary) -> Bool {
  wins_back_a_record = newer.was_hinted and not older.was_hinted
  older.has_moves() and not wins_back_a_record
}

// This is for Start again.
pub fn throw_away(id: BagId) {
  erase_stored(id)
  _ = @unstored.swap_remove(id)
}

fn key_for(id: BagId) -> Text { "seven-leagues.round.{id.name()}" }

fn stored(id: BagId) -> Diary? { json.try_decode<Diary>(try Storage.get(:local, key_for(id))) }

// Returns false if the browser refuses.
fn store(id: BagId, diary: Diary) -> Bool { Storage.set(:local, key_for(id), json.encode(diary)) }

fn erase_stored(id: BagId) { _ = Storage.set(:local, key_for(id), none) }
