// The sample's collection. Each title is a common word, and its byline gives the English.
import time { Date }
import ./books { Book, Part }
import ./edits
import ./languages { Language, Level }
import ./register { Register }

// Each row is a shelf of books that stand alone, written as "title: meaning".
const shelves: List<(Language, Level, Text)> = [
  (
    :north,
    :picture,
    "Miessi: The calf, Beaivi: The sun, Mánnu: The moon, Muohta: Snow, Njoammil: The hare, Luopmánat: Cloudberries",
  ),
  (
    :north,
    :easy,
    "Lávvu: The tent, Rievssat: The ptarmigan, Biegga: The wind, Dolla: The fire, Beana: The dog, Fanas: The boat, Násttit: Stars",
  ),
  (
    :north,
    :chapter,
    "Gumpe: The wolf, Guovža: The bear, Luossa: The salmon, Goaskin: The eagle, Ealga: The elk, Suolu: The island",
  ),
  (
    :north,
    :fluent,
    "Duoddar: The fell, Skábma: Polar night, Johka: The river, Eana: The land, Áhpi: The open sea, Ruoktu: Home, Muitu: Memory",
  ),
  (
    :inari,
    :picture,
    "Piäiváš: The sun, Njuámmil: The hare, Muotâ: Snow, Kyeli: The fish, Peenuv: The dog",
  ),
  (:inari, :easy, "Puásui: The reindeer, Tullâ: The fire, Käärbis: The boat, Lodde: The bird"),
  (:inari, :chapter, "Kuobžâ: The bear, Riemnjis: The fox, Suálui: The island"),
  (:inari, :fluent, "Jävri: The lake, Skammâ: Polar night, Juuhâ: The river"),
  (:skolt, :picture, "Peiʹvv: The sun, Njueʹmmel: The hare, Muõtt: Snow, Kueʹll: The fish"),
  (:skolt, :easy, "Puäʒʒ: The reindeer, Toll: The fire, Riʹmjj: The fox, Lådd: The bird"),
  (:skolt, :chapter, "Kueʹbǯǯ: The bear, Võõnâs: The boat"),
  (:skolt, :fluent, "Jäuʹrr: The lake"),
]

const series: List<(Language, Level, Text, Text)> = [
  (:north, :chapter, "Jahki", "Giđđa: Spring, Geassi: Summer, Čakča: Autumn, Dálvi: Winter"),
  (:inari, :easy, "Ihe", "Kiđđâ: Spring, Keesi: Summer, Čohčâ: Autumn, Tälvi: Winter"),
  (:skolt, :easy, "Eeʹǩǩ", "Ǩiđđ: Spring, Ǩieʹss: Summer, Čõhčč: Autumn, Täʹlvv: Winter"),
]

// This part has no copy left, which holds up everyone who is reading its series.
const lost_title = "Čõhčč"

const new_arrivals: List<(Language, Level, Text)> = [
  (:north, :chapter, "Guovssahas: Northern lights, Stállu: The ogre"),
  (:inari, :easy, "Kuovskâsah: Northern lights"),
  (:skolt, :easy, "Täʹsnn: The star"),
]

fn books_in(language: Language, level: Level, shelf: Str) -> List<Book> {
  shelf.split_text(", ").list().map(entry => {
    (title, meaning) = entry.cut(':')
    Book { title, byline: meaning else "", language, level }
  })
}

fn add(edit register: Register, book: Book, today: Date) {
  copies = if book.title == lost_title { 0 } else if book.part?.number == 1 { 2 } else { 1 }
  edits.add_book(edit register, book, copies, today)
}

pub fn add_backlist(edit register: Register, today: Date) {
  for (language, level, name, shelf) in series {
    for i, book in books_in(language, level, shelf) {
      add(edit register, Book { ..book, part: Part { series: name, number: i + 1 } }, today)
    }
  }

  for (language, level, shelf) in shelves {
    for book in books_in(language, level, shelf) { add(edit register, book, today) }
  }
}

pub fn add_new_arrivals(edit register: Register, today: Date) {
  for (language, level, shelf) in new_arrivals {
    for book in books_in(language, level, shelf) {
      add(edit register, Book { ..book, arrived: today }, today)
    }
  }
}
