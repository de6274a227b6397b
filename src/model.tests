// A slow, plain district, written from the rules in README.md. It shares no code with the server,
// and its dates are just text.
import json

pub data House { area: Int?, since: Text, is_gone: Bool = false }

pub data Version { person: Int, day: Text, cause: Text }

// `history` has the versions that have been replaced.
pub data Named {
  id: Text,
  person: Int,
  house: Int,
  area: Int?,
  day: Text,
  cause: Text,
  is_withdrawn: Bool = false,
  history: List<Version> = [],
}

pub data Kept { area: Int?, period: Text, quarter: Text, cause: Text }

pub data Model {
  // Area 1 is a valley, with a village (2) and a track (4). The village has a lane (3). Area 5 is
  // on its own.
  parents: List<Int?> = [none, 1, 2, 1, none],
  required: Int = 2,
  houses: List<House> = [],
  house_of: List<Int?> = [],  // It's none for a person who's been erased.
  named: List<Named> = [],
  kept: List<Kept> = [],
  at_closing: Map<Text, List<Text>> = Map(),  // Each closed quarter has a cause for each complaint.
  withdrawn: List<Text> = [],                 // It has a quarter for each withdrawal.
}

pub fn quarter_of(day: Str) -> Text {
  number = match day[5..7] {
    "01" | "02" | "03" => 1
    "04" | "05" | "06" => 2
    "07" | "08" | "09" => 3
    else => 4
  }

  "{day[..4]}-Q{number}"
}

fn Model.is_within(self, inner: Int?, outer: Int) -> Bool {
  area = inner else return false
  area == outer or @is_within(@parents[area - 1], outer)
}

// Whether households in these two areas can't have the same address.
pub fn Model.overlap(self, a: Int?, b: Int?) -> Bool {
  if a is some(first) and b is some(second) {
    return @is_within(first, second) or @is_within(second, first)
  }

  a == b
}

fn House.counts_in(self, quarter: Str) -> Bool { not @is_gone and quarter_of(@since) <= quarter }

fn Model.counted(self, houses: [Int], quarter: Str) -> List<Int> {
  houses.filter(house => @houses[house].counts_in(quarter))
}

// Returns the houses that count toward each group, by its area. The whole district is 0, and an
// area always has a higher number than those around it.
fn Model.groups(self, quarter: Str) -> Map<Int, List<Int>> {
  var pools = List.filled(@parents.size + 1, List<Int>()), groups = Map<Int, List<Int>>()
  for number, house in @houses {
    if not house.is_gone { pools[house.area else 0].push(number) }
  }

  for area in reverse 0..pools.size {
    pool = pools[area]
    inside = groups.keys().filter(inner => area == 0 or @is_within(inner, area))
    outermost = inside.filter(inner => inside.count(outer => @is_within(inner, outer)) == 1)
    if @counted(pool, quarter).size > @required {
      groups[area] = @counted(pool, quarter)
    } else if pool.is_empty() {
      continue
    } else if outermost.sorted().sorted_by(inner => groups[inner].size).first() is some(giver) {
      groups[area] = groups[giver] + @counted(pool, quarter)
      _ = groups.swap_remove(giver)
    } else if area != 0 {
      pools[@parents[area - 1] else 0] += pool
    }
  }

  groups
}

pub fn Model.area_at_erasure(self, start: Int?, quarter: Str, own: [Int]) -> Int? {
  area = try start
  if @groups(quarter).get(area) is some(group)
      and group.count(house => not own.has(house)) >= @required {
    return area
  }

  @area_at_erasure(@parents[area - 1], quarter, own)
}

fn Model.widened(self, start: Int?, quarter: Str) -> Int? {
  area = try start
  living = @houses.count(house => house.counts_in(quarter) and @is_within(house.area, area))
  if living >= @required { area } else { @widened(@parents[area - 1], quarter) }
}

// Returns the houses with a complaint that counts, from the area and in the day or the month.
fn Model.who_complained(self, area: Int?, period: Str) -> List<Int> {
  var houses = List<Int>()
  for other in @named {
    if other.is_withdrawn or not other.day.starts_with(period) { continue }
    if area is some(outer) and not @is_within(other.area, outer) { continue }
    houses.push_unique(other.house)
  }

  houses
}

// Call this once the resident's own complaints have gone. `grouped` is the groups' quarter.
fn Model.is_shared(self, area: Int?, period: Str, grouped: Str, own: [Int]) -> Bool {
  // `period` is a day or a month, so as much of `since` is compared.
  group = @groups(grouped).get(area else 0) else return false
  arrived = group.filter(house => @houses[house].since[..period.size] <= period)
  [@who_complained(area, period), arrived].all(houses => {
    houses.size > @required and houses.count(house => not own.has(house)) >= @required
  })
}

pub fn Model.erase(edit self, person: Int) {
  theirs = @named.filter(complaint => complaint.person == person)
  own = theirs.map(complaint => complaint.house) + [@house_of[person] else panic("they're here")]
  @named.retain(complaint => complaint.person != person)
  counted = theirs.filter(complaint => not complaint.is_withdrawn)
  for complaint in counted {
    grouped = counted.map(each => quarter_of(each.day)).sorted()[0]
    quarter = quarter_of(complaint.day)
    area = @area_at_erasure(complaint.area, grouped, own)
    var period = copy quarter
    if @is_shared(area, complaint.day[..7], grouped, own) { period = complaint.day[..7] }
    if @is_shared(area, complaint.day, grouped, own) { period = complaint.day }
    @kept.push(Kept { area, period, quarter, cause: complaint.cause })
  }

  for edit complaint in @named {
    complaint.history.retain(version => version.person != person)
  }

  @house_of[person] = none
  for house in own { _ = @remove_house(house) }
}

// A kept day or month widens if any house that had complained then no longer has. No day starts
// with a quarter's name, so nobody shares one of those.
fn Model.replace(edit self, at: Int, take new: Named) {
  before = @kept.map(kept => @who_complained(kept.area, kept.period))
  @named[at] = new
  for i, houses in before {
    after = @who_complained(@kept[i].area, @kept[i].period)
    if houses.any(house => not after.has(house)) { @kept[i].period = @kept[i].quarter }
  }
}

// These four return the status that the server should give.

pub fn Model.correct(edit self, at: Int, person: Int?, day: Str, cause: Str) -> Int {
  former = @named[at]
  changes_hands = person is some(other) and other != former.person and @house_of[other] is not none
  if former.is_withdrawn and not (changes_hands and former.day == day and former.cause == cause) {
    return 409
  }

  history =
    former.history + [Version { person: former.person, day: former.day, cause: former.cause }]
  if person is some(taker) and taker != former.person {
    house = @house_of[taker] else return 400
    area = @houses[house].area
    @replace(at, Named { ..former, person: taker, house, area, day, cause, history })
  } else if former.day != day or former.cause != cause {
    @replace(at, Named { ..former, day, cause, history })
  }

  204
}

pub fn Model.withdraw(edit self, at: Int) -> Int {
  if @named[at].is_withdrawn { return 409 }
  @withdrawn.push(quarter_of(@named[at].day))
  @replace(at, Named { ..@named[at], is_withdrawn: true })
  204
}

pub fn Model.close(edit self, quarter: Str, today: Str) -> Int {
  if quarter >= quarter_of(today) or @at_closing.has(quarter) { return 409 }
  @at_closing[quarter] = @causes_in(quarter)
  204
}

pub fn Model.remove_house(edit self, house: Int) -> Int {
  if @houses[house].is_gone { return 404 }
  if @house_of.has(house) or @named.any(complaint => complaint.house == house) { return 409 }
  @houses[house].is_gone = true
  204
}

pub fn Model.set_required(edit self, required: Int) {
  if required > @required {
    @kept = @kept.map(kept => Kept { ..kept, period: kept.quarter })
  }

  @required = required
}

// Call this after every change.
pub fn Model.settle(edit self) {
  @kept = @kept.map(kept => Kept { ..kept, area: @widened(kept.area, kept.quarter) })
}

pub fn Model.retained_lines(self) -> List<Text> {
  @kept.map(kept => "{kept.area.map(id => "{id}") else "null"} {kept.period} {kept.cause}").sorted()
}

// Returns a cause for each complaint that counts.
fn Model.causes_in(self, quarter: Str) -> List<Text> {
  named = @named.filter(each => not each.is_withdrawn and quarter_of(each.day) == quarter)
  named.map(each => each.cause)
    + @kept.filter(each => each.quarter == quarter).map(each => each.cause)
}

// Counts each cause in `added`, less those in `taken`.
fn net_counts(added: [Text], taken: [Text]) -> Map<Text, Int> {
  var counts = Map<Text, Int>()
  for cause in (added + taken).sorted() {
    net = added.count(each => each == cause) - taken.count(each => each == cause)
    if net != 0 { counts[cause] = net }
  }

  counts
}

// It's made from quarters and causes alone.
pub fn Model.report(self) -> Text {
  counted = @named.filter(named => not named.is_withdrawn).map(named => quarter_of(named.day))
    + @kept.map(kept => kept.quarter)
  quarters = Set.of(counted + @withdrawn + @at_closing.keys()).keys().sorted()

  lines = quarters.map(quarter => {
    causes = @causes_in(quarter)
    reported = @at_closing.get(quarter) else causes
    json.object()
      .put("quarter", quarter)
      .put("closed", @at_closing.has(quarter))
      .put("total", reported.size)
      .put("by_cause", net_counts(reported, []))
      .put("adjustments", net_counts(causes, reported))
      .put("withdrawn", @withdrawn.count(each => each == quarter))
      .finish()
  })

  "[{lines.join(",")}]"
}
