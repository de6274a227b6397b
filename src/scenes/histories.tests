// Plays drawn histories on the server and on the plain model in model.tests, and compares the two.
import random
import server/scenarios { TestClient }
import ../causes { Cause }
import ../main { with_server }
import ../model { House, Model, Named }
import ./helpers/requests {
  Details, add_account, add_area, add_household, add_resident, admin, close, complain, correct,
  erase, former_authors, give, history_lines, household_json, origin_of, report, resident_json,
  retained_lines, set_required, withdraw,
}

with main

// The server's ids for the model's houses and people, which it knows by position.
data Twins {
  lia: TestClient,
  model: Model = Model {},
  houses: List<Text> = [],
  people: List<Text> = [],
}

const some_days: [Str; 5] = ["2026-12-31", "2027-01-01", "2027-01-01", "2027-01-02", "2027-02-28"]

fn any_house(edit rng: random.Rng) -> House {
  area = rng.below(6)
  House {
    area: if area == 0 { none } else { area },
    since: ["2020-01-01", "2026-12-31", "2027-01-01", "2027-01-02", "2027-02-01"][rng.below(5)],
  }
}

fn Twins.add_house(edit self, edit rng: random.Rng) {
  house = any_house(edit rng)
  @houses.push(add_household(@lia, "House {@houses.size}", house.area, house.since))
  @model.houses.push(house)
}

fn Twins.remove_house(edit self, house: Int) {
  status = @model.remove_house(house)
  expect @lia.delete("/households/{@houses[house]}").status() == status
}

fn Twins.compare_complaint(self, named: Named) {
  area = named.area.map(id => "{id}") else "null"
  expect origin_of(named.id) == "{@people[named.person]} {@houses[named.house]} {area}"
  expect history_lines(named.id) == named.history.map(each => "{each.day} {each.cause} A slip")
  expect former_authors(named.id) == named.history.map(each => copy @people[each.person])
}

fn Twins.compare(edit self) {
  @model.settle()
  expect retained_lines() == @model.retained_lines()
  expect report() == @model.report()
  expect @lia.get("/households").int_at("items.size")
    == @model.houses.count(each => not each.is_gone)
  expect @lia.get("/complaints").int_at("items.size") == @model.named.size
}

fn Twins.take_step(edit self, edit rng: random.Rng) {
  (person, house) = (rng.below(@people.size), rng.below(@houses.size))
  home = @model.house_of[person] else return
  is_gone = @model.houses[house].is_gone
  match rng.below(24) {
    0..=2 => {
      before = report()
      expect erase(@lia, @people[person]) == 204
      expect report() == before
      @model.erase(person)
    }
    3 | 4 => {
      moved = any_house(edit rng)
      body = household_json("House {house}", moved.area, moved.since)
      expect @lia.put("/households/{@houses[house]}", body).status()
        == if is_gone { 404 } else { 204 }
      if not is_gone { @model.houses[house] = moved }
    }
    5 => {
      body = resident_json("Someone", @houses[house])
      expect @lia.put("/residents/{@people[person]}", body).status()
        == if is_gone { 400 } else { 204 }
      if not is_gone { @model.house_of[person] = house }
    }
    6 => {
      @model.set_required(2 + rng.below(2))
      expect set_required(@model.required) == 204
    }
    7..=9 => @remove_house(house)
    10 => @add_house(edit rng)
    else => {
      (day, cause) = (some_days[rng.below(5)], Cause.all[rng.below(2)])
      id = complain(@lia, @people[person], day, cause)
      area = @model.houses[home].area
      @model.named.push(Named { id, person, house: home, area, day, cause: cause.name })
      return
    }
  }

  @compare()
}

// Corrects or withdraws a complaint, or closes a quarter.
fn Twins.put_right(edit self, edit rng: random.Rng) {
  if @model.named.is_empty() { return }
  at = rng.below(@model.named.size)
  id = @model.named[at].id
  match rng.below(16) {
    0 => {
      quarter = ["2026-Q3", "2026-Q4", "2026-Q4", "2027-Q1"][rng.below(4)]
      expect close(quarter).status() == @model.close(quarter, today: "2027-03-01")
    }
    1..=4 => expect withdraw(@lia, id).status() == @model.withdraw(at)
    else => {
      (day, cause) = (some_days[rng.below(5)], Cause.all[rng.below(2)])
      expect correct(@lia, id, day, cause).status() == @model.correct(at, none, day, cause.name)
    }
  }

  @compare_complaint(@model.named[at])
  @compare()
}

// Names anyone in a correction, even someone who's been erased. Most change nothing else.
fn Twins.change_hands(edit self, edit rng: random.Rng) {
  if @model.named.is_empty() { return }
  (at, person) = (rng.below(@model.named.size), rng.below(@people.size))
  Named { id, day, cause, .. } = copy @model.named[at]
  new_day = if rng.below(4) == 0 { some_days[rng.below(5)] } else { day }
  details = Details { day: new_day, cause: Cause.from_name(cause) else panic("it was logged") }

  before = report()
  expect give(admin(), id, @people[person], details, "A slip").status()
    == @model.correct(at, person, new_day, cause)
  if new_day == day { expect report() == before }
  @compare_complaint(@model.named[at])
  @compare()
}

// Most complaints in a thin district have no location, and more of a dense one's name an area.
table Density | homes: Int {
  thin        | 9
  dense       | 22
}

// Plays a history in which people complain, move and are erased, and households come and go. After
// each of those steps, `between` may take one of its own.
fn expect_agreement(between: fn(edit Twins, edit random.Rng)) {
  (density, seed) = (each(Density.all), each(0..12))
  var rng = random.new(seed)
  with_server(() => {
    expect set_required(2) == 204
    var twins = Twins { lia: add_account("Lia", :liaison) }
    for parent in twins.model.parents { _ = add_area(twins.lia, "Area", parent) }
    for _ in 0..density.homes { twins.add_house(edit rng) }

    // Everyone starts in the first few homes, so that many have housemates.
    for _ in 0..12 {
      house = rng.below(Density.thin.homes)
      twins.people.push(add_resident(twins.lia, "Someone", twins.houses[house]))
      twins.model.house_of.push(house)
    }

    for _ in 0..120 {
      twins.take_step(edit rng)
      between(edit twins, edit rng)
    }

    expect not twins.model.kept.is_empty()
    for named in twins.model.named { twins.compare_complaint(named) }

    // Last, every household that can go does, so that areas thin out one home at a time.
    for house in 0..twins.houses.size {
      twins.remove_house(house)
      twins.compare()
    }
  })
}

// Corrections widen most days and months, so these histories are the ones that keep the most.
test "the server agrees with a plain model while no complaint is put right" {
  set_time_limit(5m)
  expect_agreement((_, _) => {})
}

test "the server agrees with a plain model through corrections, withdrawals and closings" {
  set_time_limit(5m)
  expect_agreement((twins, rng) => {
    if rng.below(3) == 0 { twins.put_right(edit rng) }
  })
}

test "the server agrees with a plain model when complaints also change hands" {
  set_time_limit(5m)
  expect_agreement((twins, rng) => {
    if rng.below(3) == 0 { twins.put_right(edit rng) }
    if rng.below(3) == 0 { twins.change_hands(edit rng) }
  })
}
