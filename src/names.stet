// Names and trades for the townspeople.
import unicode

fn list(words: Str) -> List<Text> { words.words().map(word => Text(word)) }

// First names have at most seven letters, so that they fit in a drawing of a tower.
pub const women: List<Text> = list("""
  Laia Núria Mercè Montse Roser Carme Aina Ona Júlia Mireia Neus Berta Clara Marta Anna
  Gemma Sílvia Judit Alba Ariadna Bruna Carla Cèlia Dolors Elna Emma Estel Eulàlia Fina Gala Gina
  Glòria Helena Imma Irene Ivet Jana Joana Laura Lídia Lluïsa Lola Mar Maria Marina Martina Mariona
  Noa Olga Paula Pilar Queralt Rita Rosa Sara Teresa Tània Txell Vinyet Xènia Abril Àgata Agnès
  Amina Arlet Aurora Blanca Candela Cinta Coloma Diana Elisa Ester Eva Fàtima Flora Foix Greta Iris
  Isona Itziar Lia Llum Lucía Magalí Maite Mila Nàdia Nora Pepa Raquel Salma Sònia Tecla Violeta
  """)

pub const men: List<Text> = list("""
  Pau Jordi Quim Oriol Arnau Biel Pol Nil Roc Martí Ferran Enric Xavier Joan Josep Pere Lluís
  Ramon Jaume Miquel Andreu Adrià Albert Aleix Àlex Aniol Antoni Bernat Blai Bru Carles Cesc Dani
  David Dídac Eduard Eloi Emili Èric Ernest Esteve Feliu Fèlix Gabriel Genís Gerard Gil Guifré
  Guillem Hug Ignasi Isaac Isidre Iu Jan Jofre Lleó Llorenç Lluc Magí Manel Marc Marcel Mateu Max
  Moussa Narcís Nico Omar Ot Pep Ponç Rafel Raül Ricard Robert Roger Salva Samuel Sergi Simó Teo
  Tomàs Toni Ulisses Valentí Vicenç Víctor Youssef Zenó Bilal Damià Amadeu Cebrià
  """)

pub const families: List<Text> = list("""
  Roig Puig Ferrer Soler Vila Serra Font Bosch Pujol Rovira Mas Camps Vidal Sala Riera Prats Coll
  Amrani García Diallo
  """)

pub const trades: List<Text> = [
  "baker", "vet", "plumber", "teacher", "vintner", "nurse", "mason", "florist", "bus driver",
  "beekeeper", "pharmacist", "blacksmith", "librarian", "fishmonger", "notary", "shepherd",
  "cook", "piano tuner", "mechanic", "olive grower", "dentist", "potter", "butcher", "barber",
]

// What a name is matched by, so that it can be typed without capitals or accents.
pub fn key(name: Str) -> Text {
  var plain = ""
  for letter in unicode.nfd(unicode.lower(name)).chars {
    is_accent = 0x300 <= Int(letter) <= 0x36f
    if not is_accent { plain.push_char(letter) }
  }

  plain
}

expect key("NÚRIA") == "nuria" and key("Llorenç") == "llorenc"

test "first names are short, and can be told apart as they're typed" {
  everyone = women + men
  expect everyone.all(name => name.char_count() <= 7)
  expect Set.of(everyone.map(name => key(name))).size == everyone.size
}
