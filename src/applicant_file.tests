import random
import ./course_file

fn catalog() -> Catalog {
  course_file.parse("""
    code,name,places,minimum_utme,utme_weight,requirements
    LAW,Law,1,0,1,English C6
    ART,Art,1,0,1,Art/English C6
    """) catch e {
    panic("{e.message}")
  }
}

const header = "id,name,utme,choices,Music,Art,English\n"

fn mistake_in(rows: Str, piece_size: Size = 1000) -> Text {
  _ = parse("{header}{rows}", catalog(), piece_size) catch e { return "{e.line}: {e.message}" }
  "none"
}

test "reads the same applicants wherever the file is cut" {
  rows = "1,\"Obi, \"\"Ada\"\"\",400, ART  LAW ,a1,, F9\r\n\n,,,,,,\n2,Ṣadé,0,,,C4,"
  applications =
    parse("{each("", "\u{feff}", "\n\n\n")}{header}{rows}", catalog(), each(1, 7, 1000))
  expect applications.subjects == ["English", "Art", "Music"]
  expect applications.applicants == [
    Applicant { id: "1", name: `Obi, "Ada"`, utme: 400, grades: [1, 0, 9], choices: [1, 0] },
    Applicant { id: "2", name: "Ṣadé", utme: 0, grades: [0, 6, 0], choices: [] },
  ]
}

test "a subject that a course names has to have a column" {
  expect parse("id,name,utme,choices,Art,Englsh\n", catalog()) fails Mistake {
    line: 1,
    message: `there's no column called "English"`,
  }
}

test "a subject can't have two columns, or it could fill two requirements" {
  expect parse(
    "id,name,utme,choices,Art,English,{each("Art", " Art ")}\n",
    catalog(),
  ) fails Mistake { line: 1, .. }
}

test mistake_in {
  ""                       => "none"
  "a1,A,1,,,,\nA1,B,1,,,," => "3: A1 is also on line 2"
  " ,A,1,,,,"              => "2: the id is blank"
  "1,A,,,,,"               => `2: utme has to be a whole number from 0 to 400, not ""`
  "1,A,401,,,,"            => `2: utme has to be a whole number from 0 to 400, not "401"`
  "1,A,1,MED,,,"           => "2: there's no course MED"
  "1,A,1,LAW ART LAW,,,"   => "2: LAW is chosen twice"
  "1,A,1,,,B4,"            => `2: "B4" in Art isn't a grade from A1 to F9`
  "1,A,1,,,"               => "2: the row has 6 cells, and the header has 7"
}

test "a mistake has the same line wherever the file is cut" {
  piece_size = each(1, 20, 1000)
  rows = "1,\"A,B\",1,,,,\n\n\n2,B,1,,,,\n"
  expect mistake_in("{rows}3,C,1,MED,,,\n4,D,1,VET,,,", piece_size) == "6: there's no course MED"
  expect mistake_in("{rows}3,\"C,1,,,,", piece_size) == "6: a quote isn't closed"
  expect mistake_in("{rows}2,C,1,,,,", piece_size) == "6: 2 is also on line 5"
  expect mistake_in("{rows}3,\"C,1,,,,\n4,D\",1,,,,\n5,E,1,MED,,,", piece_size)
    == "6: a cell that opens here has a line break in it, so look for a stray quote"
}

// Each list has one subject, as different people might type it.
const spellings: List<List<Text>> = [
  ["Further Maths", "FURTHER MATHS", "Further  maths", "Further\u{a0}Maths", "Further\tMaths"],
  ["Maths", "maths", " Maths\u{200b}"],
  ["Yorùbá", "YORÙBÁ", "Yoru\u{300}ba\u{301}"],
]

test "two headings are accepted just if they're different subjects" {
  (first, second) = (each(0..spellings.size), each(0..spellings.size))
  text = "id,name,utme,choices,\"{each(spellings[first])}\",\"{each(spellings[second])}\"\n"
  if first == second {
    expect parse(text, Catalog {}) fails Mistake { line: 1, .. }
  } else {
    expect parse(text, Catalog {}).subjects.size == 2
  }
}

fn is_one_subject(first: Str, second: Str) -> Bool {
  _ = parse_header("id,name,utme,choices,{first},{second}\n", Catalog {}) catch e {
    expect e.line == 1 and [first, second].all(name => e.message.contains(sheet.trim(name)))
    return true
  }

  false
}

test "every character that's ignored around a heading is ignored inside it" {
  for code in 0..=0x10ffff {
    char = Char.of(u32(code)) else continue
    if char is '\n' | '\r' or not sheet.trim("{char}").is_empty() { continue }
    expect is_one_subject("Further Maths", "Fur{char}therMaths")
  }
}

test "a mark that can be seen makes another subject" {
  expect not is_one_subject("Further Maths", "Further{each("-", ".", "_", "\u{301}")}Maths")
}

// Drops some spaces, and puts unseen characters anywhere, even between a letter and its accent.
fn respaced(edit rng: random.Rng, heading: Str) -> Text {
  unseen = " \t\u{a0}\u{ad}\u{34f}\u{200b}\u{3000}\u{feff}\u{e0020}".char_list()
  var chars = heading.char_list().filter(char => char != ' ' or rng.below(2) == 0)
  for _ in 0..rng.below(4) {
    chars.insert(rng.between(0, chars.size), unseen[rng.below(unseen.size)])
  }

  chars.map(char => "{char}").join("")
}

test "spacing never changes whether two headings are one subject" (seed: u32) {
  var rng = random.new(seed)
  for first, first_names in spellings {
    for second, second_names in spellings {
      names = [first_names, second_names].map(all => respaced(edit rng, all[rng.below(all.size)]))
      expect is_one_subject(names[0], names[1]) == (first == second)
    }
  }
}
