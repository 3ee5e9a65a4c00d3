// What the places are called, and what's in the mailbag.
import random { Rng }

const beginnings: List<Text> = [
  "Addle", "Bramble", "Cobble", "Dawdle", "Ember", "Fiddle", "Gander", "Hobble", "Kettle",
  "Marrow", "Nettle", "Otter", "Puddle", "Quill", "Rook", "Snore", "Thistle", "Wobble",
]

const endings: List<Text> = ["by", "combe", "ford", "ham", "stow", "thorpe", "ton", "wick"]

const rivals: List<(Text, Text)> = [
  ("Great", "Little"), ("Upper", "Nether"), ("Old", "New"), ("Long", "Short"),
  ("King's", "Queen's"), ("Much", "Less"),
]

const realms: List<Text> = ["Duchy", "Isle", "Barony", "Free State", "Kingdom", "County"]

const lands: List<Text> = [
  "Amble", "Yonder", "Overshoot", "Thereabouts", "Meander", "Roundabout", "Hither", "Longshanks",
  "Traipse", "Gallivant", "Nearmiss", "Sidelong",
]

const mail: List<Text> = [
  "A love letter for the miller",
  "The cobbler's unpaid bill",
  "Seeds for the vicar's marrows",
  "A summons for a goose",
  "The next move in a chess game",
  "An apology, eleven years late",
  "A recipe for eel pie",
  "Spectacles for the lookout",
  "A will, with a surprise in it",
  "One sock, found in a hedge",
  "A complaint about footprints",
  "An invitation to a wedding",
  "The ferryman's birthday card",
  "A parcel that hums",
  "A reminder from the library",
  "Half of a treasure map",
  "A postcard from next door",
  "A curse, returned to sender",
]

// Each pair of neighbors shares a name, as Great Puddleby and Little Puddleby do.
pub fn for_neighbors(edit rng: Rng, pairs: Size) -> List<Text> {
  stems = rng.sample(beginnings, pairs)
  suffixes = rng.sample(endings, pairs)
  var names = List<Text>()
  for i, (first, second) in rng.sample(rivals, pairs) {
    names.push("{first} {stems[i]}{suffixes[i]}")
    names.push("{second} {stems[i]}{suffixes[i]}")
  }

  names
}

pub fn for_country(edit rng: Rng) -> Text {
  "The {realms[rng.below(realms.size)]} of {lands[rng.below(lands.size)]}"
}

pub fn for_letters(edit rng: Rng, count: Size) -> List<Text> { rng.sample(mail, count) }
