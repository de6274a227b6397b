// Reads the register of areas and households, for the code that decides what a complaint may name.
import sql { Row }
import server/db { Tx }
import server/row
import ./access { Liaison }
import ./census { Census, Home, Place, Required }

pub data AreaPlace is Row { area_id: Int, place: Place }

// Each area's place, for a statement to join on `area_id`. A row with no area joins nothing, so
// give that one an empty place.
pub fn places(liaison: Liaison) -> sql.Rows<AreaPlace> {
  """
    select area_id, array_agg(outer_id order by steps) as place
    from {access.nesting(liaison)} group by area_id
    """
}

// The place is empty for no area, and for an id that isn't an area's.
pub fn place_of(liaison: Liaison, edit tx: Tx, area_id: Int?) -> Place {
  id = area_id else return []
  tx.one<AreaPlace>("select * from {places(liaison)} where area_id = {id}")?.place else []
}

pub fn take_census(liaison: Liaison, edit tx: Tx) -> Census {
  required =
    row.required(tx.one<Required>("select required_households from {access.policy(liaison)}"))

  homes = tx.all<Home>("""
    select household.id as household_id, household.since, coalesce(place, '\{}') as place
    from {access.households(liaison)} left join {places(liaison)} using (area_id)
    """)

  Census { required, homes }
}
