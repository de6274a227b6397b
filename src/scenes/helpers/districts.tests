// The districts that scenes start from, and what an erasure keeps in one.
import server/scenarios { TestClient }
import ./requests {
  Details, Quarter, add_account, add_area, add_household, add_resident, admin, complain, erase,
  household_json, report, retained_lines, send_complaint, set_required,
}

pub fn add_annabel() -> Text {
  add_resident(admin(), "Annabel", add_household(admin(), "Farm", none))
}

// An area, and one of the households that are entered directly in it.
pub data Road { id: Int, home: Text }

pub fn add_road(parent_id: Int?, homes: Int, since: Str = "2020-01-01") -> Road {
  id = add_area(admin(), "Road", parent_id)
  added = List.filled_by(homes, number => {
    admin().post("/households", household_json("{number} Road {id}", id, since)).text_at("id")
  })

  Road { id, home: added[0] }
}

// Two households are required. Annabel and Boris share the only house on a track, which is in a
// village with two more households.
pub data Village {
  lia: TestClient,
  track: Int,
  village: Int,
  farm: Text,
  ann: Text,
  bo: Text,
  others: List<Text>,
}

pub fn set_up_village() -> Village {
  expect set_required(2) == 204
  lia = add_account("Lia", :liaison)
  village = add_area(lia, "Village", add_area(lia, "Valley"))
  track = add_area(lia, "Track", village)
  farm = add_household(lia, "Hilltop Farm", track)
  (ann, bo) = (add_resident(lia, "Annabel", farm), add_resident(lia, "Boris", farm))
  others = ["Cyrus", "Delia"].map(name => {
    add_resident(lia, name, add_household(lia, "{name}'s cottage", village))
  })

  Village { lia, track, village, farm, ann, bo, others }
}

pub const night_train = Details { day: "2026-05-02", cause: :rail, time: "23:10" }

// What the report says while that's the only complaint.
pub const one_rail = Quarter { label: "2026-Q2", by_cause: [(:rail, 1)] }

// Annabel lives at 1 Ridge Track, and Boris at 2 Main St. She has one complaint, which is `id`, of
// the `night_train`.
pub data Lees { ridge: Int, town: Int, hers: Text, his: Text, ann: Text, bo: Text, id: Text }

pub fn set_up_lees() -> Lees {
  (ridge, town) = (add_area(admin(), "Ridge"), add_area(admin(), "Town"))
  hers = add_household(admin(), "1 Ridge Track", ridge)
  his = add_household(admin(), "2 Main St", town)
  (ann, bo) = (add_resident(admin(), "Annabel", hers), add_resident(admin(), "Boris", his))
  id = send_complaint(admin(), ann, night_train).text_at("id")
  Lees { ridge, town, hers, his, ann, bo, id }
}

// A lane has 8 homes. Annabel and residents of six others have complained on 2026-02-03. Boris is
// one of those, and `his` and `other` are complaints.
pub data Lane { id: Int, ann: Text, bo: Text, his: Text, other: Text }

pub fn set_up_lane(parent_id: Int? = none) -> Lane {
  id = add_area(admin(), "Lane", parent_id)
  homes = List.filled_by(8, number => add_household(admin(), "{number} Lane", id))
  names: List<Text> = ["Annabel", "Boris", "Cyrus", "Delia", "Evelyn", "Fay", "Flo"]
  people = List.filled_by(7, i => add_resident(admin(), names[i], homes[i]))
  logged = people.map(person => complain(admin(), person, "2026-02-03"))
  Lane { id, ann: people[0], bo: people[1], his: logged[1], other: logged[2] }
}

// ## What an erasure keeps

// A resident complains on each day and is erased, and this returns the areas and the periods that
// are kept. A housemate stays, so the register is the same afterwards.
pub fn all_kept_from(household_id: Str, days: [Str]) -> List<Text> {
  _ = add_resident(admin(), "Boris", household_id)
  ann = add_resident(admin(), "Annabel", household_id)
  for day in days { _ = complain(admin(), ann, day) }
  (before, totals) = (retained_lines(), report())
  expect erase(admin(), ann) == 204
  expect report() == totals

  var added = retained_lines()
  for line in before {
    _ = added.remove(added.find(line) else panic("an older one has changed"))
  }

  expect added.size == days.size
  added.map(line => copy line.trim_suffix(" blasting"))
}

pub fn kept_from(household_id: Str, day: Str = "2026-05-10") -> Text {
  all_kept_from(household_id, [day])[0]
}
