// Which addresses are taken for one home, so that it can't count as its own neighbor.
import sql
import unicode
import server/db { Db }
import server/test_db
import ../main { with_server }
import ../model { Model }
import ./helpers/districts { kept_from }
import ./helpers/requests {
  add_account, add_area, add_household, add_resident, admin, complain, erase, household_json,
  retained_lines, set_required,
}
import ./helpers/stored { expect_refused_by }

with main

test "a household that would be counted wrongly is refused" {
  with_server(() => {
    lia = add_account("Lia", :liaison)
    road = add_area(lia, "Road")
    for address in ["1 Pit Road", "\u{e9}cole"] { _ = add_household(lia, address, road) }
    path = "/households/{add_household(lia, "2 Pit Road", road)}"

    for (body, status) in [
      (household_json("1 PIT ROAD", road), 409),
      (household_json("1 Pit Road ", road), 409),
      (household_json("1  Pit Road", road), 409),
      (household_json("\t1\u{a0}Pit\nRoad", road), 409),
      (household_json("1, Pit Road.", road), 409),
      (household_json("\u{ff11} Pit Ro\u{200b}ad", road), 409),
      (household_json("E\u{301}COLE", road), 409),
      (household_json("", road), 400),
      (household_json(" ", road), 400),
      (household_json(" ", none), 400),
      (household_json("\u{3000}.\u{feff}\u{3164}", road), 400),
      (household_json("3 Pit Road", 99), 400),
      (household_json("3 Pit Road", road, since: "2027-03-02"), 400),
      (household_json("3 Pit Road", road, since: "0000-01-01"), 400),
      (`{"address":"3 Pit Road","since":"2020-01-01"}`, 400),
    ] {
      expect lia.post("/households", body).status() == status
      expect lia.put(path, body).status() == status
    }
  })
}

test "different homes are accepted, and each address is kept as it was typed" {
  with_server(() => {
    lia = add_account("Lia", :liaison)
    addresses: List<Text> = [
      " 12  Pit Road",
      "1/2 Pit Road",
      "1-2 Pit Road",
      "1, 2 Pit Road",
      "12a Pit Road",
      "矿山路",
      "\u{fdfa}".repeat(300),  // No character has a longer key.
    ]

    for area in [add_area(lia, "East"), add_area(lia, "West")] {
      for address in addresses {
        path = "/households/{add_household(lia, address, area)}"
        expect lia.get(path).text_at("address") == address
        expect lia.put(path, household_json(address.trim(), area)).status() == 204
      }
    }
  })
}

test "a lone home that's typed again doesn't get its road named" {
  (first, again) = each(
    ("12a Pit Road", "12 a Pit Road"),
    ("Hilltop Farm", "Hill Top Farm"),
    ("1/2 Pit Road", "1 / 2 Pit Road"),
    ("矿山路1号", "矿山路 1 号"),
    ("Hauptstraße 1", "HAUPTSTRASSE 1"),
    ("1 O'Brien Road", "1 O\u{2019}Brien Road"),
    ("5-7 Pit Road", "5\u{2013}7 Pit Road"),
  )

  with_server(() => {
    expect set_required(2) == 204
    road = add_area(admin(), "Road")
    _ = add_household(admin(), first, road)
    status = admin().post("/households", household_json(again, road)).status()

    ann = add_resident(admin(), "Annabel", add_household(admin(), "Lodge", road))
    _ = complain(admin(), ann, "2027-02-03")
    expect erase(admin(), ann) == 204
    expect (status, retained_lines()) == (409, ["null 2027-Q1 blasting"])
  })
}

test "a home whose apostrophe or dash is typed another way doesn't get its road named" {
  with_server(() => {
    road = add_area(admin(), "Road")
    homes = List.filled_by(5, i => add_household(admin(), "{i + 1} O'Brien Rd", road))
    for apostrophe in "\u{b4}`\u{201b}\u{2032}\u{2bb}".chars {
      body = household_json("1 O{apostrophe}Brien Rd", road)
      for reply in [
        admin().post("/households", body),
        admin().put("/households/{homes[1]}", body),
      ] {
        expect reply.status() == 409 and reply.contains("address_taken")
      }
    }

    expect kept_from(homes[0]) == "null 2026-Q2"

    _ = add_household(admin(), "1-3 Ash", road)
    for dash in "\u{2015}\u{2043}".chars {
      refusal = admin().post("/households", household_json("1{dash}3 Ash", road))
      expect refusal.status() == 409 and refusal.contains("address_taken")
    }

    expect admin().post("/households", household_json("13 Ash", road)).status() == 201
  })
}

// ## Nested areas

test "a home that's entered again under its hamlet doesn't get the hamlet named" {
  with_server(() => {
    hamlet = add_area(admin(), "Hamlet")
    lane = add_area(admin(), "Mill Lane", hamlet)
    homes = List.filled_by(5, i => add_household(admin(), "{i + 1} Mill Lane", lane))
    status = admin().post("/households", household_json("1 Mill Lane", hamlet)).status()
    expect (status, kept_from(homes[0])) == (409, "null 2026-Q2")
  })
}

// This tries every two of the model's areas, and outside the district, in both orders.
test "an address is taken in its own area, in those around it and in those within it" {
  (district, areas) = (Model {}, [none, some(1), 2, 3, 4, 5])
  first = each(areas)
  with_server(() => {
    for parent in district.parents { _ = add_area(admin(), "Area", parent) }
    home = add_household(admin(), "1 Mill Lane", first)
    other = add_household(admin(), "Inn", 5)

    for second in areas {
      body = household_json("1 MILL LANE", second)
      if district.overlap(first, second) {
        for reply in [admin().post("/households", body), admin().put("/households/{other}", body)] {
          expect reply.status() == 409 and reply.contains("address_taken")
        }

        slips: List<Sql> = [
          "insert into household values (default, '1 MILL LANE', {second}, '2020-01-01')",
          "update household set address = '1 MILL LANE', area_id = {second} where address = 'Inn'",
        ]

        rule = if first is not none and first == second {
          "household_by_"
        } else {
          "address_is_free"
        }

        for slip in slips { expect_refused_by(rule, [copy slip]) }
      } else {
        expect admin()
            .delete("/households/{add_household(admin(), "1 MILL LANE", second)}")
            .status()
          == 204
        for sent in [body, household_json("Inn", 5)] {
          expect admin().put("/households/{other}", sent).status() == 204
        }
      }
    }

    // A household's address isn't taken by itself.
    for area in areas {
      expect admin().put("/households/{home}", household_json("1 Mill Lane", area)).status() == 204
    }
  })
}

test "an address is refused in a hamlet and its valley, but not in the next lane" {
  with_server(() => {
    valley = add_area(admin(), "Valley")
    hamlet = add_area(admin(), "Hamlet", valley)
    (mill, pit) = (add_area(admin(), "Mill Lane", hamlet), add_area(admin(), "Pit Lane", hamlet))
    path = "/households/{add_household(admin(), "Inn", pit)}"

    entries: List<(Text, Int?, Int)> = [
      ("1 Mill Lane", mill, 201),
      ("1 MILL LANE", hamlet, 409),
      ("1 MILL LANE", valley, 409),
      ("1 MILL LANE", pit, 201),
      ("Rose Cottage", valley, 201),
      ("Rose Cottage", pit, 409),
      ("9 Far Road", none, 201),
      ("9 Far Road", none, 409),
    ]

    for (address, area, status) in entries {
      body = household_json(address, area)
      expect admin().post("/households", body).status() == status
      if status == 409 { expect admin().put(path, body).status() == 409 }
    }
  })
}

// ## Spellings

// This takes them from Stet's Unicode tables, which the database's list shares nothing with.
test "no kind of space or invisible character makes a new address" {
  var spellings = List<Text>()
  for code in 0..=0x10_ffff {
    c = Char.of(u32(code)) else continue
    if c.is_space() { spellings.push("{c}1{c}{c}Pit{c}Road{c}") }
    if unicode.is_default_ignorable(c) { spellings.push("{c}1 {c} P{c}it Road") }
  }

  with_server(() => {
    with db.Pool = db.new_pool(), Db = test_db.of_scene() {
      expect db.all<Text>("select distinct address_key(unnest({spellings}::text[]))")
        == ["1pitroad"]
    }
  })
}

// Returns the pairs of spellings that the database takes for two homes.
fn told_apart(pairs: [(Text, Text)]) -> List<List<Text?>> {
  test_db.rows("""
    select a, b from unnest({pairs.map(pair => pair.0)}::text[], {pairs.map(pair => pair.1)}::text[])
      as pair (a, b)
    where address_key(a) <> address_key(b)
    """)
}

test "a space makes a new address only if it splits a number" {
  kinds: List<Text> = ["1", "2", "a", "\u{df}", "路", "/", "-", "#", "'"]
  var same = List<(Text, Text)>(), different = List<(Text, Text)>()
  for left in kinds {
    for right in kinds {
      pair = ("Lot {left}{right} Road", "Lot {left} {right} Road")
      if "{left}{right}".parse_digits(10) is none { same.push(pair) } else { different.push(pair) }
    }
  }

  with_server(() => {
    expect told_apart(same) == []
    expect told_apart(different).size == different.size
  })
}

// The capitals are from Stet's Unicode tables, and the blocks are those of Latin, Greek, Cyrillic
// and Armenian. Newer scripts depend on the age of the database's locale.
test "no letter's capital or small form makes a new address" {
  var pairs = List<(Text, Text)>()
  for (first, last) in [(0x41, 0x58f), (0x1e00, 0x1fff)] {
    for code in first..=last {
      address = "1 {Char.of(u32(code)) else continue} Road"
      pairs.push((copy address, unicode.upper(address)))
      pairs.push((copy address, unicode.lower(address)))
    }
  }

  with_server(() => { expect told_apart(pairs) == [] })
}

// Each list starts with the plain one.
const apostrophes: Str = "'`\u{b4}\u{2bb}\u{2bc}\u{2018}\u{2019}\u{201b}\u{2032}"

const dashes: Str = "-\u{2010}\u{2012}\u{2013}\u{2014}\u{2015}\u{2043}\u{2212}"

// Returns the shapes, their normal forms, and every other character that has one of those forms.
fn every_form_of(shapes: Str) -> List<Text> {
  normal = shapes.char_list().map(c => unicode.nfkc("{c}"))
  var forms = copy normal
  for code in 0..=0xffff {
    form = "{Char.of(u32(code)) else continue}"
    if normal.has(unicode.nfkc(form)) { forms.push_unique(form) }
  }

  forms
}

test "no apostrophe or dash makes a new address, in any Unicode form and wherever it stands" {
  var pairs = List<(Text, Text)>()
  for shapes in [apostrophes, dashes] {
    for form in every_form_of(shapes) {
      for address in [
        "1 O_Brien Rd",
        "_t Hoekje",
        "The Jones_",
        "1_2 Ash",
        "1 _ 2",
        "Caf\u{e9}_s __",
      ] {
        pairs.push((address.replace("_", shapes[..1]), address.replace("_", form)))
      }
    }
  }

  with_server(() => {
    expect told_apart(pairs) == []
    expect told_apart([("1 O'Brien", "1 \u{d3}Brien"), ("1 O'Brien", "1 O-Brien")]).size == 2
  })
}

// ## Blank addresses

test "an address that's only an apostrophe or a dash is blank" {
  forms = every_form_of(apostrophes) + every_form_of(dashes)
  with_server(() => {
    road = add_area(admin(), "Road")
    for form in forms {
      for area in [some(road), none] {
        refusal = admin().post("/households", household_json(form, area))
        expect refusal.status() == 400 and refusal.contains("blank_address")
      }
    }
  })
}

test "the database counts no address that the API calls blank" {
  with_server(() => {
    road = add_area(admin(), "Road")
    for byte in u8(0x20)..0x7f {
      address = "{Char(byte)}".repeat(2)
      if byte.is_letter() or byte.is_digit() { continue }
      expect admin().post("/households", household_json(address, road)).status() == 400
      expect_refused_by("counted_home_has_address", [
        "insert into household values (default, {address}, {road}, '2020-01-01')",
      ])
    }
  })
}
