// The districts that scenes start from, and what an erasure keeps in one. `set_up_area` builds
// every area of them.
import server/scenarios { TestClient }
import ./requests {
  Details, Quarter, add_account, add_area, add_household, add_resident, admin, complain, erase,
  report, retained_lines, send_complaint, set_required,
}

// `homes` are the households that are entered directly in it.
pub data Area { id: Int, homes: List<Text>, residents: List<Text> }

// Returns any one of them, for a test that doesn't mind which.
pub fn Area.home(self) -> Text { @homes[0] }

// The first name is a resident of the first home, and so on. The other homes have none.
pub fn set_up_area(
  parent_id: Int?,
  homes: Int,
  names: [Str] = [],
  since: Str = "2020-01-01",
) -> Area {
  id = add_area(admin(), "Area", parent_id)
  added = List.filled_by(homes, i => add_household(admin(), "House {i} of {id}", id, since))
  residents = List.filled_by(names.size, i => add_resident(admin(), names[i], added[i]))
  Area { id, homes: added, residents }
}

// She lives alone, outside the district.
pub fn add_annabel() -> Text {
  add_resident(admin(), "Annabel", add_household(admin(), "Farm", none))
}

// ## A village, for erasing someone

// Two households are required. Annabel and Boris share a farm, which is the only home on a track.
// That's in a village, where the two `others` have a cottage each, and that's in a valley.
pub data Village {
  lia: TestClient,
  valley: Int,
  village: Int,
  track: Int,
  farm: Text,
  cottages: List<Text>,
  ann: Text,
  bo: Text,
  others: List<Text>,
}

pub fn set_up_village() -> Village {
  expect set_required(2) == 204
  valley = set_up_area(none, 0)
  village = set_up_area(valley.id, 2, ["Cyrus", "Delia"])
  track = set_up_area(village.id, 1, ["Annabel"])
  Village {
    lia: add_account("Lia", :liaison),
    valley: valley.id,
    village: village.id,
    track: track.id,
    farm: track.home(),
    cottages: village.homes,
    ann: track.residents[0],
    bo: add_resident(admin(), "Boris", track.home()),
    others: village.residents,
  }
}

// ## Two Lees, for giving a complaint away

pub const night_train = Details { day: "2026-05-02", cause: :rail, time: "23:10" }

// What the report says while that's the only complaint.
pub const one_rail = Quarter { label: "2026-Q2", by_cause: [(:rail, 1)] }

// Annabel has the only home on a ridge, and Boris the only one in a town. `id` is her complaint of
// the `night_train`.
pub data Lees {
  ridge: Int,
  town: Int,
  ann_home: Text,
  bo_home: Text,
  ann: Text,
  bo: Text,
  id: Text,
}

pub fn set_up_lees() -> Lees {
  (ridge, town) = (set_up_area(none, 1, ["Annabel"]), set_up_area(none, 1, ["Boris"]))
  Lees {
    ridge: ridge.id,
    town: town.id,
    ann_home: ridge.home(),
    bo_home: town.home(),
    ann: ridge.residents[0],
    bo: town.residents[0],
    id: send_complaint(admin(), ridge.residents[0], night_train).text_at("id"),
  }
}

// ## A lane, for a day that's only just shared

// A lane has 8 homes. Annabel has complained on 2026-02-03, and so have residents of six others,
// which is the fewest that will keep her day. Boris and Cyrus are two of those.
pub data Lane {
  lane: Int,
  ann_home: Text,
  bo_home: Text,
  cy_home: Text,
  ann: Text,
  bo: Text,
  cy: Text,
  bo_complaint: Text,
  cy_complaint: Text,
}

pub fn set_up_lane(parent_id: Int? = none) -> Lane {
  Area { id, homes, residents } =
    set_up_area(parent_id, 8, ["Annabel", "Boris", "Cyrus", "Delia", "Evelyn", "Fay", "Flo"])

  logged = residents.map(resident => complain(admin(), resident, "2026-02-03"))
  Lane {
    lane: id,
    ann_home: homes[0],
    bo_home: homes[1],
    cy_home: homes[2],
    ann: residents[0],
    bo: residents[1],
    cy: residents[2],
    bo_complaint: logged[1],
    cy_complaint: logged[2],
  }
}

// ## What an erasure keeps

// A resident complains on each day and is erased, and this returns the areas and the periods that
// are kept. A housemate stays, so the register is the same afterwards.
pub fn all_kept_from(household_id: Str, days: [Str]) -> List<Text> {
  _ = add_resident(admin(), "Boris", household_id)
  ann = add_resident(admin(), "Annabel", household_id)
  for day in days { _ = complain(admin(), ann, day) }
  (before, totals) = (retained_lines(), report())
  expect erase(admin(), ann) == 204
  expect report() == totals

  var added = retained_lines()
  for line in before {
    _ = added.remove(added.find(line) else panic("an older one has changed"))
  }

  expect added.size == days.size
  added.map(line => copy line.trim_suffix(" blasting"))
}

pub fn kept_from(household_id: Str, day: Str = "2026-05-10") -> Text {
  all_kept_from(household_id, [day])[0]
}
