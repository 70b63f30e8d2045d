import random

const header =
  "seller,grade,loads,tonnes_per_load,price_per_load,moisture,strong_fiber,contamination\n"

fn refusal(text: Str) -> Text {
  _ = read_all(text) catch e { return "{e}" }
  "accepted"
}

test "an offer is read exactly" {
  expect read_all("{header}\"Ames, Bell\", OCC, 4, 21.337, 2450.5, 11.11, 78, 1.25\n") == [
    Offer {
      seller: "Ames, Bell",
      grade: "OCC",
      loads: 4,
      tonnes_per_load: 21.337,
      price_per_load: 2450.50,
      moisture: 11.11,
      strong_fiber: 78,
      contamination: 1.25,
    },
  ]
}

test "there may be no offers" { expect read_all(header).is_empty() }

test "two other columns may have the same name" {
  expect refusal("{header.trim()},note,note\n{line},wet,late\n") == "accepted"
}

const line = "A,OCC,1,20,900,10,50,1"

// Returns a file of one offer, with a column of 7s for each name, at its position.
fn with_columns(columns: [(Int, Str)]) -> Text {
  var names = header.trim().split(',').list(), cells = line.split(',').list()
  for (at, name) in columns {
    names.insert(at, name)
    cells.insert(at, "7")
  }

  "{names.join(",")}\n{cells.join(",")}\n"
}

test "other columns change nothing, whatever they're called and wherever they are" {
  others = ["note", " note", "", " ", "price"]
  columns = [(each(0, 4, 8), each(others)), (each(0, 5, 9), each(others))]
  expect read_all(with_columns(columns)) == read_all(with_columns([]))
}

test "another column may be of any length" {
  expect refusal("{header.trim()},note\n{line},{"x".repeat(2_000_000)}") == "accepted"
}

test "a column that's needed is refused if it's there twice" {
  name = each(header.trim().split(',').list())
  message = refusal(with_columns([(each(0, 8), each(Text(name), " {name}"))]))
  expect message == "{name}: appears twice, on line 1"
}

test refusal {
  "{header}A,OCC,1.5,20,900,10,50,1"   => "loads: must be a whole number, on line 2"
  "{header}A,OCC,-1,20,900,10,50,1"    => "loads: must be from 0 to 1,000,000, on line 2"
  "{header}A,OCC,1,0,900,10,50,1"      => "tonnes_per_load: must be above 0 and at most 1,000, on line 2"
  "{header}A,OCC,1,20,-900,10,50,1"    => "price_per_load: must be from 0 to 1,000,000,000, on line 2"
  "{header}A,OCC,1,20,900,100,50,1"    => "moisture: must be at least 0 and below 100, on line 2"
  "{header}A,OCC,1,20,900,10,50,1.005" => "contamination: must be a number with at most 2 decimal places, on line 2"
  "{header}A,OCC,1,20,900,10,99,2"     => "strong_fiber and contamination add up to over 100, on line 2"
  "{header}A,OCC,1,20"                 => "a row has a different number of cells than the header, on line 2"
  "seller,grade\nA,OCC"                => "loads: there's no column with this name, on line 1"
}

const with_terms = "{header.trim()},contracted,min_order\n"

fn terms(text: Str) -> List<(Int, Int)> {
  read_all(text).map(offer => (Int(offer.contracted else 0), Int(offer.min_order else 0)))
}

test "a contract or a minimum order may be left empty, or have no column" {
  expect terms("{with_terms}{line},1,\n{line}, ,1000000\n{line},0,0\n{line},1,1\n")
    == [(1, 0), (0, 1_000_000), (0, 0), (1, 1)]
  expect terms("{header.trim()}, min_order\n{line}, 3\n") == [(0, 3)]
  expect terms("{header}{line}\n") == [(0, 0)]
}

test "a contract or a minimum order that isn't a whole number in range is refused" {
  (cell, problem) = each(
    ("-1", "must be from 0 to 1,000,000"),
    ("1000001", "must be from 0 to 1,000,000"),
    ("0.5", "must be a whole number"),
    ("none", "must be a whole number"),
  )

  expect refusal("{with_terms}{line},,\n{line},{cell},\n") == "contracted: {problem}, on line 3"
  expect refusal("{with_terms}{line},,\n{line},,{cell}\n") == "min_order: {problem}, on line 3"
}

test "a contract that can't be kept is refused" {
  expect refusal("{with_terms}{line},2,\n") == "contracted is above loads, on line 2"
  expect refusal("{with_terms}{line},1,2\n")
    == "contracted is above 0 while min_order is above loads, on line 2"
}

test "a column of contracts or minimum orders is refused if it's there twice" {
  name = each("contracted", "min_order")
  expect refusal("{with_terms.trim()},{name}\n{line},,,\n") == "{name}: appears twice, on line 1"
}

// Spells a heading with letters in either case, and with what isn't a letter or a digit around
// them.
fn respelled(column: Str, seed: u32) -> Text {
  var rng = random.new(seed), heading = ""
  marks = [" ", "\t", "\n", "_", "-", ".", "*", "#", "\u{a0}", "\u{2013}", "\u{200b}", "\u{feff}"]
  for letter in column.replace("_", "").chars {
    if rng.below(8) == 0 { heading.add(marks[rng.below(marks.size)]) }
    heading.push_char(if rng.below(8) == 0 { unicode.upper_char(letter) } else { letter })
  }

  while rng.below(2) == 0 { heading.add(marks[rng.below(marks.size)]) }
  heading
}

test "however a column's heading is spelled, it's read or the file is refused for it" {
  names = csv.column_names<Offer>()
  cells = "A,OCC,5,20,900,10,50,1,2,3"
  right = read_all("{names.join(",")}\n{cells}\n")
  for column in names {
    for seed in 0..300 {
      headings = names.map(name => {
        if name == column { "\"{respelled(name, u32(seed))}\"" } else { Text(name) }
      })

      text = "{headings.join(",")}\n{cells}\n"
      expect refusal(text).starts_with("{column}: ") or read_all(text) == right
    }
  }
}

test "a near miss is refused even beside the right heading, or with no offers" {
  expect refusal("{with_terms.trim()},MIN-ORDER\n")
    == "min_order: must be spelled exactly this way (not 'MIN-ORDER'), on line 1"
}

test "a heading with other letters or digits is still ignored" {
  name = each("contracted_2026", "contract", "min_orders", "minimum order", "contractedé", "Loads")
  expect read_all(with_columns([(8, name)])) == read_all(with_columns([]))
}

// Unicode's White_Space characters.
const spaces = "\t\n\u{b}\u{c}\r \u{85}\u{a0}\u{1680}\u{2000}\u{2001}\u{2002}\u{2003}\u{2004}"
  + "\u{2005}\u{2006}\u{2007}\u{2008}\u{2009}\u{200a}\u{2028}\u{2029}\u{202f}\u{205f}\u{3000}"

// Each letter has all of its spellings, with the composed one first. No two letters are the same.
const letters: List<List<Text>> = [
  ["u"],
  ["U"],
  ["\u{fc}", "u\u{308}"],
  ["\u{c5}", "A\u{30a}", "\u{212b}"],
  ["\u{1ec7}", "e\u{323}\u{302}", "e\u{302}\u{323}", "\u{ea}\u{323}"],
  ["\u{d55c}", "\u{1112}\u{1161}\u{11ab}"],
  ["\u{fb01}"],
]

fn some_spaces(edit rng: random.Rng, least: Int) -> Text {
  choices = spaces.char_list()
  List.filled_by(least + rng.below(3), _ => "{choices[rng.below(choices.size)]}").join("")
}

test "a seller is read as its plain name however that's typed, and refused if it has none" {
  for seed in 0..1_000 {
    var rng = random.new(u64(seed)), words = List<Text>(), typed = ""
    for _ in 0..rng.below(4) {
      typed.add(some_spaces(edit rng, least: if words.is_empty() { 0 } else { 1 }))
      word = List.filled_by(1 + rng.below(3), _ => letters[rng.below(letters.size)])
      for spellings in word { typed.add(spellings[rng.below(spellings.size)]) }
      words.push(word.map(spellings => spellings[0]).join(""))
    }

    typed.add(some_spaces(edit rng, least: 0))
    text = "{header}\"{typed}\",OCC,1,20,900,10,50,1\n"
    if words.is_empty() {
      expect refusal(text) == "seller: can't be blank, on line 2"
    } else {
      expect read_all(text)[0].seller == words.join(" ")
    }
  }
}

test "a row of bare commas is still skipped, and a grade is left as it's typed" {
  expect read_all("{header},,,,,,,\nA,O\u{a0} CC,1,20,900,10,50,1\n").map(offer => offer.grade)
    == ["O\u{a0} CC"]
}

test "wherever ditto marks are typed, every line is read as an offer or the file is refused" {
  var accepted = 0
  for seed in 0..3_000 {
    var rng = random.new(u64(seed))
    notes = rng.below(3)
    heading = header.trim() + ",note".repeat(notes)
    typed = [heading] + List.filled(4, line + ",late".repeat(notes))
    var rows = typed.map(row => row.split(',').map(cell => Text(cell)))
    column = rng.below(rows[0].size)
    for _ in 0..rng.below(5) {
      at = if rng.below(4) == 0 { rng.below(rows[0].size) } else { column }
      rows[rng.below(rows.size)][at] = "\""
    }

    text = rows.map(row => row.join(",")).join(["\n", "\r\n"][seed % 2])
    offers = read_all(text) catch _ { continue }
    expect offers.size == 4
    accepted += 1
  }

  expect accepted >= 500
}

const swallowed = "a cell seems to hold a line of offers between two ditto marks"

test "a cell with a line break is refused from seven commas up, with the line where it begins" {
  end = each("\n", "\r\n")
  start = "{header.trim()},note,note{end}{end}{line},\"wet,{end}{end}late\""
  line_break = each("\n", "\r\n", "\r")
  expect refusal("{start},\",,,{line_break},,,\"") == "accepted"
  expect refusal("{start},\",,,{line_break},,,,\"") == "{swallowed}, on line 5"
}

test "a file's first bad figure is still reported before a later stray quote" {
  expect refusal("{header}A,OCC,x,20,900,10,50,1\nB,12\" bales,1,20,900,10,50,1\n")
    == "loads: must be a whole number, on line 2"
}
