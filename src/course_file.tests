const header = "code,name,places,minimum_utme,utme_weight,requirements\n"

fn mistake_in(rows: Str) -> Text {
  _ = parse("{header}{rows}") catch e { return "{e.line}: {e.message}" }
  "none"
}

test "reads every part of a course" {
  rules = "English C6; 2 of Further Maths/History of Art B3/English D7 x3 ;any e8;"
  catalog = parse("{header}ARC, Architecture ,40,200,2,{rules}\r\n,,,,,\n")
  expect catalog.subjects == ["English", "Further Maths", "History of Art"]
  expect catalog.by_code.get("ARC") == 0
  expect catalog.courses == [
    Course {
      code: "ARC",
      name: "Architecture",
      places: 40,
      minimum_utme: 200,
      utme_weight: 2,
      requirements: [
        Requirement { alternatives: [Alternative { subject: 0, minimum: 4 }], text: "English C6" },
        Requirement {
          alternatives: [
            Alternative { subject: 1, minimum: 7 },
            Alternative { subject: 2, minimum: 7 },
            Alternative { subject: 0, minimum: 3 },
          ],
          count: 2,
          weight: 3,
          text: "2 of Further Maths/History of Art B3/English D7",
        },
        Requirement { alternatives: [Alternative { subject: none, minimum: 2 }], text: "any e8" },
      ],
    },
  ]
}

test "columns can come in any order, and others are ignored" {
  catalog =
    parse("faculty,requirements,utme_weight,minimum_utme, places ,name,code\nArts,,1,2,3,Law,L")
  expect catalog.courses == [
    Course { code: "L", name: "Law", places: 3, minimum_utme: 2, utme_weight: 1, requirements: [] },
  ]
  expect parse("code,name") fails Mistake { line: 1, message: `there's no column called "places"` }
}

test mistake_in {
  "A,a,1,0,1,\nA,b,1,0,1,"    => "3: two courses have the code A"
  "A B,a,1,0,1,"              => `2: a course's code has to be one word, not "A B"`
  ",a,1,0,1,"                 => `2: a course's code has to be one word, not ""`
  "A,a,-1,0,1,"               => `2: places has to be a whole number from 0 to 2,147,483,647, not "-1"`
  "A,a,1,401,1,"              => `2: minimum_utme has to be a whole number from 0 to 400, not "401"`
  "A,a,1,0,1,Art"             => `2: "Art" needs a minimum grade, such as C6, after its last subject`
  "A,a,1,0,1,Art C7"          => `2: "Art C7" needs a minimum grade, such as C6, after its last subject`
  "A,a,1,0,1,Art//Music C6"   => `2: a subject is missing in "Art//Music C6"`
  "A,a,1,0,1,C6"              => `2: a subject is missing in "C6"`
  "A,a,1,0,1,utme C6"         => `2: a subject can't be called "utme"`
  "A,a,1,0,1,0 of Art C6"     => `2: "0 of Art C6" asks for no subjects`
  "A,a,1,0,1,Art C6 x1.5"     => `2: a weight has to be a whole number from 0 to 2,147,483,647, not "1.5"`
  "A,a,1,0,5368709,"          => "none"
  "A,a,1,0,5368709,Art C6 x6" => "2: these weights could give a score above 2,147,483,647"
  "A,a,1,0,1,Art C6, Law C6"  => "2: the row has 7 cells, and the header has 6"
  "A,a,1,0,1"                 => "2: the row has 5 cells, and the header has 6"
  "A,a,1,0,1,\"Art"           => "2: a quote isn't closed"
}

test "extra columns are ignored even if they have the same name" {
  expect parse("note,note,{header}a,b,A,a,1,0,1,").courses.size == 1
}

test "a column that's used can't come twice" {
  expect parse("places ,{header}") fails Mistake {
    line: 1,
    message: `two columns are called "places"`,
  }
}

test "a missing column is reported on the header's line" {
  expect parse("\n\ncode,name") fails Mistake { line: 3, .. }
}
