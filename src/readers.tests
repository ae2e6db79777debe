import json
import keys
import server/scenarios
import ./scene { publisher, with_server }

with scenarios, Keys, keys.KeyChecks = scene.fake_keys()

test "staff find a reader by name, and change their address" {
  with_server(() => {
    staff = scene.add_staff()
    _ = scene.add_reader("Karim Saab")
    id = scene.add_reader("Nour Haddad")
    moved = staff.put("/readers/{id}", `{"name":"Nour Haddad","address":"Hamra"}`)
    expect moved.body == `{"id":2,"name":"Nour Haddad","address":"Hamra"}`
    expect staff.get("/readers?name=hadd").json_at("items") == "[{moved.body}]"
    expect staff.get("/readers?name=%25").int_at("items.size") == 0
    expect staff.get("/readers?name=%00").status() == 400
    expect staff.get("/readers").int_at("items.size") == 2
    expect staff.put("/readers/99", `{"name":"Nobody"}`).status() == 404
  })
}

// The names that this search finds, from every page.
fn found(search: Str, limit: Int = 100) -> List<Text> {
  path = "/readers?limit={limit}&name={search.percent_encode()}"
  var page = publisher().get(path), names = List<Text>()
  loop {
    for at in 0..page.int_at("items.size") { names.push(page.text_at("items.{at}.name")) }
    next = json.parse(page.body).at("next").opt_text() else return names
    expect page.int_at("items.size") == limit
    page = publisher().get("{path}&after={next}")
  }
}

test "a search ignores accents, vowel marks and hamzas, and names come back as they were typed" {
  with_server(() => {
    for name in ["Élie Khoury", "Elie Saab", "أحمد", "مُحَمَّد"] { _ = scene.add_reader(name) }
    for search in ["ELIE", "élie", "E\u{301}lie"] {
      expect found(search) == ["Élie Khoury", "Elie Saab"]
    }

    for search in ["احمد", "إحمد"] { expect found(search) == ["أحمد"] }
    expect found("محمد") == ["مُحَمَّد"]
    expect found("%").is_empty()
  })
}

test "a search for only marks finds everyone, ø isn't o, and details are replaced whole" {
  with_server(() => {
    for name in ["Søren", "Élie"] {
      details = json.object().text("name", name).text("address", "Hamra").finish()
      expect publisher().post("/readers", details).status() == 201
    }

    for search in ["", "\u{301}", "\u{64e}"] { expect found(search) == ["Søren", "Élie"] }
    expect found("SØREN") == ["Søren"] and found("soren").is_empty()

    expect scene.add_staff().put("/readers/2", `{"name":"Élie Khoury"}`).status() == 200
    expect publisher().get("/readers?name=khoury").json_at("items")
      == `[{"id":2,"name":"Élie Khoury","address":""}]`
  })
}

test "a search finds readers who were already in the books, however far apart they are" {
  inserts: List<Sql> = [
    """
      insert into reader (name, address)
      select case when n in (1, 1000, 1001, 3500) then 'Élie ' || n else 'Nour' end, ''
      from generate_series(1, 3500) n
      """,
  ]
  scene.with_old_books(:took_low_rates, inserts, () => {
    for limit in [1, 2, 3, 4, 100] {
      expect found("elie", limit) == ["Élie 1", "Élie 1000", "Élie 1001", "Élie 3500"]
    }
  })
}

// Each row has ways to type one letter, and no two rows are the same letter.
const spellings: List<List<Text>> = [
  ["e", "E", "é", "È", "e\u{301}", "E\u{302}", "ệ", "ê\u{323}"],
  ["c", "C", "ç", "Ç", "c\u{327}"],
  ["i", "I", "ï", "İ"],
  ["ا", "أ", "إ", "آ", "ٱ", "ا\u{654}", "ا\u{655}", "ا\u{653}", "أ\u{64e}", "ا\u{64b}"],
  ["و", "ؤ", "و\u{654}", "و\u{64f}"],
  ["ي", "ئ", "ي\u{654}", "ي\u{651}\u{650}", "ي\u{652}"],
  ["ى", "ى\u{670}"],
  ["ه"],
  ["ة", "ة\u{64c}"],
  ["ء"],
  ["и", "И"],
  ["й", "Й", "и\u{306}"],
  ["%"],
  ["_"],
  ["\\"],
]

test "each way to type a letter finds every other, and no other letter" {
  with_server(() => {
    for name in spellings.flat_map(ways => copy ways) { _ = scene.add_reader(name) }
    for ways in spellings {
      for search in ways { expect found(search) == ways }
    }
  })
}

// These choose one of three letters, so that names often match, and a way to type it.
type Letter = Int where 0 <= it <= 2
type Word = List<(Letter, u8)> where 1 <= it.size <= 3
type Words = List<Word> where it.size <= 8
type Limit = Int where 1 <= it <= 3

fn typed(word: Word) -> Text {
  word
    .map(((letter, way)) => {
      ways = spellings[[0, 3, 5][letter]]
      ways[way % ways.size]
    })
    .join("")
}

fn letters(word: Word) -> Text { word.map(((letter, _)) => "{letter}").join("") }

test "a search's pages have just the names that hold its letters" (
  names: Words,
  search: Word,
  limit: Limit,
) {
  set_time_limit(5m)
  with_server(() => {
    for name in names { _ = scene.add_reader(typed(name)) }
    wanted = names.filter(name => letters(name).contains(letters(search)))
    expect found(typed(search), limit) == wanted.map(name => typed(name))
  })
}
