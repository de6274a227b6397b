// Puts the households in groups, so that all of a group's complaints can name the same area. A
// populous area isn't enough: if every other home's complaint would name its road, one that names
// the village is the lone farm's.
import time { Date }
import ./census { Census, Home }

// The areas that have a group, as made for the quarter of `day`. A household is in the group of the
// smallest of them around it, or in the district's if there's none.
pub data Groups { day: Date, areas: Set<Int> = Set() }

// They mustn't depend on where the erased resident lives, or they could give that away.
pub fn Groups.new(census: Census, day: Date) -> Groups {
  entries = census.homes.map(home => Entry {
    place: home.place,
    is_counted: home.arrived_by_quarter_of(day),
  })

  var groups = Groups { day }
  _ = groups.form(none, entries, census.required)
  groups
}

// A household, with only the areas of its place that are within the one being formed.
data Entry { place: [Int], is_counted: Bool }

// A household that arrived after the quarter needs a group too, but adds nothing to the size.
data Pool { is_empty: Bool = true, size: Int = 0 }

fn Pool.add(edit self, other: Pool) {
  @is_empty = @is_empty and other.is_empty
  @size += other.size
}

data Group { area: Int, size: Int }

// What an area leaves to the one around it: the households that it passes on, and its outermost
// groups.
data Leftover { passed_on: Pool = Pool {}, outermost: List<Group> = [] }

// Forms the groups within an area, and then its own. None stands for the whole district.
fn Groups.form(edit self, area_id: Int?, entries: [Entry], required: Int) -> Leftover {
  var pool = Pool {}, outermost = List<Group>()
  for inner, theirs in entries.group_by(entry => entry.place.last()) {
    if inner is none {
      pool.add(Pool { is_empty: false, size: theirs.count(entry => entry.is_counted) })
    } else {
      within = theirs.map(entry => Entry { ..entry, place: entry.place[..entry.place.size - 1] })

      // allow(may-not-terminate): the places get shorter, and areas nest at most 10 deep.
      leftover = @form(inner, within, required)
      pool.add(leftover.passed_on)
      outermost += leftover.outermost
    }
  }

  if pool.is_empty { return Leftover { outermost } }
  if pool.size <= required {
    // Areas are numbered in the order that they were added.
    taken = outermost.min_by(group => (group.size, group.area))
      else return Leftover { passed_on: pool }

    @areas.swap_remove(taken.area)
    pool.size += taken.size
  }

  // The district's group has no area to name.
  area = area_id else return Leftover {}
  @areas.add(area)
  Leftover { outermost: [Group { area, size: pool.size }] }
}

// Whether the home is in the area's group, and had arrived by the end of the groups' quarter. With
// no area, it's the district's group.
pub fn Groups.counts_toward(self, home: Home, area_id: Int?) -> Bool {
  claim result
    == (home.arrived_by_quarter_of(@day) and match area_id {
      some(area) => @areas.has(area) and any i in 0..home.place.size {
        home.place[i] == area and every smaller in home.place[..i] { not @areas.has(smaller) }
      }
      none => every area in home.place { not @areas.has(area) }
    })

  // This test rules out most homes, and costs less than the next.
  if area_id is some(area) and not home.place.has(area) { return false }
  home.place.first_where(around => @areas.has(around)) == area_id
    and home.arrived_by_quarter_of(@day)
}
