// Chooses the area that an erased resident's complaint names. A populous area isn't enough: if
// every other home's complaint would name its road, one that names the village is the lone farm's.
// So the households are put in groups, and all of a group's complaints name the same area.
import time { Date }
import uuid { Uuid }
import ./census { Census, Home, Place }
import ./periods { Period }

// The areas that have a group, as made for the quarter of `day`. A household is in the group of the
// smallest of them around it, and is a member that counts if it had arrived by that quarter's end.
pub data Groups { day: Date, areas: Set<Int> = Set() }

// They mustn't depend on where the erased resident lives, or they could give that away.
pub fn Groups.new(census: Census, day: Date) -> Groups {
  entries =
    census.homes.map(home => Entry { place: home.place, had_arrived: home.had_arrived(day) })
  var groups = Groups { day }
  _ = groups.form(none, entries, census.required)
  groups
}

// A household, with only the areas of its place that are within the one being formed.
data Entry { place: [Int], had_arrived: Bool }

// A household that arrived after the quarter needs a group too, but adds nothing to the size.
data Pool { is_empty: Bool = true, size: Int = 0 }

fn Pool.add(edit self, other: Pool) {
  @is_empty = @is_empty and other.is_empty
  @size += other.size
}

data Group { area: Int, size: Int }

// What an area leaves to the one around it: the households that it passes on, and its outermost
// groups.
data Leftover { passed_on: Pool = Pool {}, outermost: List<Group> = [] }

// Forms the groups within an area, and then its own. None stands for the whole district.
fn Groups.form(edit self, area_id: Int?, entries: [Entry], required: Int) -> Leftover {
  var pool = Pool {}, outermost = List<Group>()
  for inner, theirs in entries.group_by(entry => entry.place.last()) {
    if inner is none {
      pool.add(Pool { is_empty: false, size: theirs.count(entry => entry.had_arrived) })
    } else {
      within = theirs.map(entry => Entry { ..entry, place: entry.place[..entry.place.size - 1] })

      // allow(may-not-terminate): the places get shorter, and areas nest at most 10 deep.
      leftover = @form(inner, within, required)
      pool.add(leftover.passed_on)
      outermost += leftover.outermost
    }
  }

  if pool.is_empty { return Leftover { outermost } }
  if pool.size <= required {
    // Areas are numbered in the order that they were added.
    taken = outermost.min_by(group => (group.size, group.area))
      else return Leftover { passed_on: pool }

    @areas.swap_remove(taken.area)
    pool.size += taken.size
  }

  // The district's group has no area to name.
  area = area_id else return Leftover {}
  @areas.add(area)
  Leftover { outermost: [Group { area, size: pool.size }] }
}

// Returns the smallest area of `place` whose group has enough households that aren't in `own`.
pub fn Groups.area_to_name(self, census: Census, place: Place, own: [Uuid]) -> Int? {
  claim (result is none) == every area in place { not @hides(census, area, own) }
  claim if result is some(named) {
    any i in 0..place.size {
      place[i] == named
        and @hides(census, named, own)
        and every smaller in place[..i] { not @hides(census, smaller, own) }
    }
  }

  // The harm: an area that points to a few homes.
  claim if result is some(named) { census.others_in(named, @day, own) >= census.required }

  for area in place {
    if not @areas.has(area) { continue }
    members = census.homes.count(home => @is_member(home, area))
    others = census.homes.count(home => @is_member(home, area) and not own.has(home.household_id))

    // Every group has that many members. Asking here keeps `form` out of the proofs.
    if members > census.required and others >= census.required { return area }
  }

  none
}

pub fn Groups.is_member(self, home: Home, area: Int) -> Bool {
  claim result
    == (home.had_arrived(@day) and @areas.has(area) and any i in 0..home.place.size {
      home.place[i] == area and every smaller in home.place[..i] { not @areas.has(smaller) }
    })

  // The first test rules out most homes, and costs less than the second.
  home.place.has(area)
    and home.place.first_where(around => @areas.has(around)) == area
    and home.had_arrived(@day)
}

// Whether more than the required number in a group had arrived by the end of the period, and enough
// of those aren't in `own`. With no area, it's the district's group.
pub fn Groups.had_arrived(
  self,
  census: Census,
  area_id: Int?,
  period: Period,
  own: [Uuid],
) -> Bool {
  claim result == @hides_during(census, area_id, period, own)

  var arrived = 0, others = 0
  for home in census.homes {
    if not @is_in_group(home, area_id) or period.ends_before(home.since) { continue }

    arrived += 1
    if not own.has(home.household_id) { others += 1 }
    if arrived > census.required and others >= census.required { return true }
  }

  false
}

pub fn Groups.is_in_group(self, home: Home, area_id: Int?) -> Bool {
  claim if area_id is none {
    result == (home.had_arrived(@day) and every area in home.place { not @areas.has(area) })
  }

  if area_id is some(area) { return @is_member(home, area) }
  not home.place.any(area => @areas.has(area)) and home.had_arrived(@day)
}

pub spec fn Groups.hides_during(
  self,
  census: Census,
  area_id: Int?,
  period: Period,
  own: [Uuid],
) -> Bool {
  census.required < census.homes.count(home => {
    @is_in_group(home, area_id) and (home.since <= period.first_day or period.covers(home.since))
  })
    and census.required <= census.homes.count(home => {
      @is_in_group(home, area_id)
        and (home.since <= period.first_day or period.covers(home.since))
        and not own.has(home.household_id)
    })
}

pub spec fn Groups.hides(self, census: Census, area: Int, own: [Uuid]) -> Bool {
  census.homes.count(home => @is_member(home, area)) > census.required
    and census.homes.count(home => @is_member(home, area) and not own.has(home.household_id))
      >= census.required
}
