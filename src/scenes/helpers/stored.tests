// Reads and writes the scene's database directly, as no route does.
import error
import sql
import server/db { Db }
import server/test_db

// ## Reading

// Returns the values of a query that has one column, and no nulls.
pub fn column(query: Sql) -> List<Text> {
  test_db.rows(query).map(values => values[0] else panic("the query gives no null"))
}

// Returns every row of every table as text, including the library's, and those that are added
// later.
pub fn whole_database() -> Text {
  tables = column("""
    select query_to_xml('select * from ' || quote_ident(tablename), false, false, '')::text
    from pg_tables where schemaname = 'public' order by tablename
    """)

  tables.join("\n")
}

// Returns a line for each row of each table. It leaves out a retained complaint's random id, and
// how often db_rules has checked an area.
pub fn every_row() -> List<Text> {
  rows = column("""
    select tablename || ' ' || unnest(xpath('//line/text()', query_to_xml(
      format('select to_jsonb(t) - %L as line from %I t',
        case tablename when 'retained' then 'id' when 'st_rule_turns' then 'turns' else '' end,
        tablename),
      false, false, '')))::text
    from pg_tables where schemaname = 'public'
    """)

  rows.sorted()
}

// Postgres keeps samples of each column's values for its planner. It takes them by itself once some
// fifty rows have changed, as `analyze` does here. This returns the columns whose samples match.
pub fn sampled_with(pattern: Str) -> List<List<Text?>> {
  test_db.rows("""
    select tablename::text, attname::text from pg_stats
    where schemaname = 'public' and concat(most_common_vals, histogram_bounds) ~* {pattern}
    """)
}

// ## Writing

// Sends the statements as one transaction, as a later route with a slip in it might.
pub fn commit(statements: [Sql]) {
  with db.Pool = db.new_pool(), Db = test_db.of_scene() {
    db.transaction(tx => {
      for statement in statements { tx.execute(db.unchecked(statement)) }
    })
  }
}

// It names the rule, so that a typing mistake or another rule can't pass for it.
pub fn expect_refused_by(rule: Str, statements: [Sql]) {
  commit(statements) catch error.Error(refusal) {
    expect "{refusal.detail()}".contains(rule)
    return
  }

  panic("it was committed")
}
