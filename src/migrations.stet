// The steps that have made the database, oldest first. Each list has all the steps of one release.
// For the rules that are in force today, read database.stet. Here, a step that's marked "History"
// has left nothing that still acts, and one that's marked "Partly history" says what has gone.
//
// Never edit a step that has shipped. To change a table, add a list at the end, name it in
// database.stet, and mark the steps that it replaces.
import server/db
import server/db_rules
import server/idempotency_sql

pub const first_release: List<db.Step> = [
  db.app_id("87e09b5b196105ba"),
  idempotency_sql.create_table,
  db.step(
    "create_account",
    """
      create table account (
        id bigserial primary key,
        name text not null,
        role text not null,
        token_hash bytea not null unique)
      """,
  ),
  // `nesting` pairs each area with itself, and with each one around it.
  db.step(
    "create_area",
    """
      create table area (
        id bigserial primary key,
        name text not null,
        parent_id bigint references area);
      create table nesting (
        area_id bigint not null references area,
        outer_id bigint not null references area,
        steps bigint not null,
        primary key (area_id, outer_id));
      create index nesting_by_outer on nesting (outer_id)
      """,
  ),
  // Personal records have random ids. A gap in a sequence would say when an erased one was made.
  db.step(
    "create_household",
    """
      create table household (
        id uuid primary key default gen_random_uuid(),
        address text not null,
        area_id bigint references area,
        since date not null);
      create unique index household_by_address on household (area_id, lower(address))
      """,
  ),
  db.step(
    "create_resident",
    """
      create table resident (
        id uuid primary key default gen_random_uuid(),
        household_id uuid not null references household,
        name text not null,
        contact text,
        notes text);
      create index resident_by_household on resident (household_id)
      """,
  ),
  db.step(
    "create_complaint",
    """
      create table equipment (id bigserial primary key, name text not null unique);
      create table complaint (
        id uuid primary key default gen_random_uuid(),
        resident_id uuid not null references resident,
        household_id uuid not null references household,
        area_id bigint references area,
        day date not null,
        time time not null,
        cause text not null,
        equipment_id bigint references equipment,
        notes text);
      create index complaint_by_time on complaint (day, time, id);
      create index complaint_by_resident on complaint (resident_id, day, time, id);
      create index complaint_by_household on complaint (household_id, day, time, id)
      """,
  ),
  db.step(
    "create_follow_ups",
    """
      create table callback (
        id uuid primary key default gen_random_uuid(),
        complaint_id uuid not null references complaint on delete cascade,
        day date not null,
        time time not null,
        outcome text not null,
        notes text);
      create index callback_by_complaint on callback (complaint_id, day, time, id);
      create table reading (
        id uuid primary key default gen_random_uuid(),
        complaint_id uuid not null references complaint on delete cascade,
        day date not null,
        time time not null,
        decibels numeric(4, 1) not null,
        notes text);
      create index reading_by_complaint on reading (complaint_id, day, time, id)
      """,
  ),
  // Partly history: total_adds_up_without_trace drops complaint's foreign key to the totals.
  db.step(
    "create_total",
    """
      create table total (
        quarter date not null,
        cause text not null,
        complaints bigint not null,
        primary key (quarter, cause));
      alter table complaint add column quarter date not null
        generated always as (date_trunc('quarter', day::timestamp)::date) stored;
      insert into total select quarter, cause, count(*) from complaint group by quarter, cause;
      alter table complaint add foreign key (quarter, cause) references total
        deferrable initially deferred;
      create index complaint_by_quarter on complaint (quarter, cause)
      """,
  ),
  // History: this is dropped, since a correction can lower a total.
  db_rules.on_update(
    "total_never_falls",
    "total",
    "new.complaints >= old.complaints and new.quarter = old.quarter and new.cause = old.cause",
  ),
  // History: this is dropped, since a total that counts nothing is deleted.
  db_rules.on_delete("total_stays", "total", "false"),
  db.step(
    "create_policy",
    """
      create table policy (
        is_only_row boolean primary key default true check (is_only_row),
        required_households bigint not null check (required_households >= 2));
      insert into policy (required_households) values (5)
      """,
  ),
  db.step(
    "create_retained",
    """
      create table retained (
        id uuid primary key default gen_random_uuid(),
        area_id bigint references area,
        grain text not null check (grain in ('day', 'month', 'quarter')),
        first_day date not null check (first_day = date_trunc(grain, first_day::timestamp)),
        cause text not null,
        quarter date not null
          generated always as (date_trunc('quarter', first_day::timestamp)::date) stored,
        foreign key (quarter, cause) references total);
      create index retained_by_time on retained (first_day, id);
      create index retained_by_quarter on retained (quarter, cause);
      create index retained_by_area on retained (area_id, quarter)
      """,
  ),
  // History: total_adds_up_without_trace replaces this.
  db_rules.always(
    "total_adds_up",
    "total",
    """
      complaints =
        (select count(*) from complaint
          where complaint.quarter = total.quarter and complaint.cause = total.cause)
        + (select count(*) from retained
          where retained.quarter = total.quarter and retained.cause = total.cause)
      """,
  ),
  // An area's oldest retained complaint has the fewest households to hide among.
  db_rules.always(
    "named_area_is_populous",
    "area",
    """
      not exists (select 1 from retained where retained.area_id = area.id)
      or (select required_households from policy) <= (
        select count(*) from nesting join household on household.area_id = nesting.area_id
        where nesting.outer_id = area.id and household.since < interval '3 months'
          + (select min(quarter) from retained where retained.area_id = area.id))
      """,
  ),
]

// The database starts to keep the rules of erasure for itself.
pub const rules_release = first_release + [
  // This function is now called address_words, and today's address_key starts from it. It drops the
  // characters that can't be seen, evens out capitals and Unicode's forms, and puts one space
  // between words.
  db.step(
    "create_address_key",
    """
      create function address_key(address text) returns text immutable strict
      return btrim(regexp_replace(
        lower(upper(normalize(regexp_replace(address,
          '[\\u0001-\\u0008\\u000e-\\u001f\\u007f-\\u0084\\u0086-\\u009f\\u00ad\\u034f\\u061c'
            || '\\u115f\\u1160\\u17b4\\u17b5\\u180b-\\u180f\\u200b-\\u200f\\u202a-\\u202e'
            || '\\u2060-\\u206f\\u3164\\ufe00-\\ufe0f\\ufeff\\uffa0\\ufff0-\\ufff8'
            || '\\U0001bca0-\\U0001bca3\\U0001d173-\\U0001d17a\\U000e0000-\\U000e0fff]',
          '', 'g'), nfkc))),
        '[ .,\\u0009-\\u000d\\u0085\\u1680\\u2028\\u2029]+', ' ', 'g'))
      """,
  ).ignorable(),
  // History: this repairs the register once, and later steps replace its index and its check. They
  // were one step, so that an older build couldn't add a household between them. Of a home's
  // entries, the one that arrived last stays, since it hides the least.
  db.step(
    "count_each_home_once",
    """
      lock table household in access exclusive mode;
      create table miscounted as
        select id, kept_id, is_blank from (
          select id, address_key(address) = '' as is_blank, first_value(id) over (
            partition by area_id, address_key(address) order by since desc, id) as kept_id
          from household where area_id is not null) entry
        where is_blank or id <> kept_id;

      update household set area_id = null where id in (select id from miscounted where is_blank);
      update resident set household_id = kept_id from miscounted
        where miscounted.id = household_id and not is_blank;
      update complaint set household_id = kept_id from miscounted
        where miscounted.id = household_id and not is_blank;
      delete from household where id in (select id from miscounted where not is_blank);

      with arrival as (
        select outer_id, date_trunc('quarter', since::timestamp) as quarter,
          row_number() over (partition by outer_id order by since) as nth
        from nesting join household using (area_id)),
      populous as (select * from arrival where nth = (select required_households from policy))
      update retained set area_id = (
        select outer_id from nesting join populous using (outer_id)
        where nesting.area_id = retained.area_id and populous.quarter <= retained.quarter
        order by steps limit 1)
      where area_id is not null and not exists (
        select 1 from populous
        where outer_id = retained.area_id and populous.quarter <= retained.quarter);
      update retained set grain = 'quarter', first_day = quarter
        where grain <> 'quarter' and exists (select 1 from miscounted);
      drop table miscounted;

      set constraints all immediate;
      create unique index household_by_key on household (area_id, md5(address_key(address)));
      alter table household add constraint counted_home_has_address
        check (area_id is null or address_key(address) <> '')
      """,
  ).ignorable(),
  // The database notes for itself whose households an erasure touches. The note is a setting that
  // ends with the transaction, so it's never stored.
  db.step(
    "note_own_households",
    """
      create function note_own_household() returns trigger language plpgsql as $$
      declare own text := coalesce(current_setting('erasure.own_households', true), '');
      begin
        if strpos(own, old.household_id::text) = 0 then
          perform set_config('erasure.own_households', own || ' ' || old.household_id, true);
        end if;
        return null;
      end $$;
      create trigger note_own_household after delete on resident
        for each row execute function note_own_household();
      create trigger note_own_household after delete on complaint
        for each row execute function note_own_household()
      """,
  ).ignorable(),
  // This is a plain trigger, since db_rules can't read a setting. It fails with their code, so a
  // slip is a 500 and not a 400. Rows in a run with the same description are counted only once.
  // Partly history: the trigger stays, and kept_time_points_to_no_home has today's function.
  db.step(
    "kept_time_is_shared",
    """
      create function kept_time_is_shared() returns trigger language plpgsql as $$
      declare
        own text := coalesce(current_setting('erasure.own_households', true), '');
        description text := row(new.area_id, new.grain, new.first_day)::text;
        day_after date := new.first_day + ('1 ' || new.grain)::interval;
      begin
        if description = current_setting('erasure.last_shared', true) then return null; end if;
        if (select required_households from policy) <= (
          select count(distinct household_id) from complaint
          where day >= new.first_day and day < day_after and strpos(own, household_id::text) = 0
            and (new.area_id is null
              or area_id in (select area_id from nesting where outer_id = new.area_id)))
        then
          perform set_config('erasure.last_shared', description, true);
          return null;
        end if;
        raise 'kept_time_is_shared' using errcode = '23R01', constraint = 'kept_time_is_shared';
      end $$;
      create constraint trigger kept_time_is_shared after insert on retained
        deferrable initially deferred for each row when (new.grain <> 'quarter')
        execute function kept_time_is_shared()
      """,
  ).ignorable(),
  // That can't be counted again later, so these two keep what was counted from going stale.
  db_rules.on_update(
    "retained_only_widens",
    "retained",
    """
      new.id = old.id and new.cause = old.cause
      and (new.grain in (old.grain, 'quarter') or old.grain = 'day')
      and new.first_day = date_trunc(new.grain, old.first_day::timestamp)
      and (new.area_id is null
        or exists (select 1 from nesting where area_id = old.area_id and outer_id = new.area_id))
      """,
  ).ignorable(),
  db_rules.on_update(
    "higher_number_widens_times",
    "policy",
    """
      new.required_households <= old.required_households
      or not exists (select 1 from retained where grain <> 'quarter')
      """,
  ).ignorable(),
  // A retained complaint has nowhere to keep more, even in a column that's added later. Its cause
  // has to be a total's, so that can't carry words either.
  db.step(
    "retained_has_nothing_more",
    """
      alter table retained add constraint retained_has_nothing_more check (
        jsonb_strip_nulls(to_jsonb(retained))
          - array['id', 'area_id', 'grain', 'first_day', 'quarter', 'cause'] = '\{}')
      """,
  ).ignorable(),
  db.step(
    "cause_is_listed",
    """
      alter table total add constraint cause_is_listed check (cause in ('alarms', 'blasting',
        'conveyors', 'crushing', 'digging', 'drilling', 'haulage', 'other', 'rail', 'unknown'))
      """,
  ).ignorable(),
  // History: this is dropped, since a complaint can be corrected.
  db_rules.on_update("complaint_is_final", "complaint", "false").ignorable(),
  // Foreign keys take these with their complaint, so they can't be moved to another.
  db_rules.on_update("callback_is_final", "callback", "false").ignorable(),
  db_rules.on_update("reading_is_final", "reading", "false").ignorable(),
  // The rules on deleting personal records are plain triggers. For a rule that looks up a row by
  // its id, db_rules keeps a counter in st_rule_turns, which would outlast the erasure.
  db.step(
    "address_goes_with_last_resident",
    """
      create function refuse_lone_address() returns trigger language plpgsql as $$
      begin
        if exists (select 1 from household where id = old.household_id)
          and not exists (select 1 from resident where household_id = old.household_id)
          and not exists (select 1 from complaint where household_id = old.household_id)
        then raise using message = tg_name, errcode = '23R01', constraint = tg_name;
        end if;
        return null;
      end $$;
      create constraint trigger address_goes_with_last_resident after delete on resident
        deferrable initially deferred for each row execute function refuse_lone_address()
      """,
  ).ignorable(),
  // Partly history: the triggers stay, and version_names_its_resident has today's function.
  db.step(
    "records_go_only_by_erasure",
    """
      create function refuse_if_parent_stays() returns trigger language plpgsql as $$
      begin
        if tg_table_name = 'complaint' then perform from resident where id = old.resident_id;
        else perform from complaint where id = old.complaint_id;
        end if;
        if found then raise using message = tg_name, errcode = '23R01', constraint = tg_name;
        end if;
        return null;
      end $$;
      create constraint trigger complaint_stays_with_author after delete on complaint
        deferrable initially deferred for each row execute function refuse_if_parent_stays();
      create constraint trigger callback_stays_with_complaint after delete on callback
        deferrable initially deferred for each row execute function refuse_if_parent_stays();
      create constraint trigger reading_stays_with_complaint after delete on reading
        deferrable initially deferred for each row execute function refuse_if_parent_stays()
      """,
  ).ignorable(),
  // With total_adds_up, this leaves one set of totals for any complaints' quarters and causes.
  // Otherwise a row that counts nothing could carry a day to an auditor.
  db.step(
    "total_counts_something",
    "alter table total add constraint total_counts_something check (complaints > 0)",
  ).ignorable(),
]

// Nothing of an erased resident stays in Postgres's statistics or in the order of rows.
pub const statistics_release = rules_release + [
  // Postgres samples each column's values into pg_statistic, where they'd outlast an erasure.
  // These steps turn that off. Giving a column the type that it already has rewrites nothing, and
  // is the only way that a table's owner can drop the samples that have been taken.
  db.step(
    "no_samples_of_household",
    """
      alter table household alter address type text,
        alter id set statistics 0, alter address set statistics 0,
        alter area_id set statistics 0, alter since set statistics 0;
      alter index household_by_address alter 2 set statistics 0;
      alter index household_by_key alter 2 set statistics 0
      """,
  ).ignorable(),
  db.step(
    "no_samples_of_resident",
    """
      alter table resident alter name type text, alter contact type text, alter notes type text,
        alter id set statistics 0, alter household_id set statistics 0,
        alter name set statistics 0, alter contact set statistics 0, alter notes set statistics 0
      """,
  ).ignorable(),
  db.step(
    "no_samples_of_complaint",
    """
      alter table complaint alter time type time, alter notes type text,
        alter id set statistics 0, alter resident_id set statistics 0,
        alter household_id set statistics 0, alter area_id set statistics 0,
        alter day set statistics 0, alter time set statistics 0,
        alter equipment_id set statistics 0, alter notes set statistics 0
      """,
  ).ignorable(),
  db.step(
    "no_samples_of_callback",
    """
      alter table callback alter day type date, alter time type time,
        alter outcome type text, alter notes type text,
        alter id set statistics 0, alter complaint_id set statistics 0,
        alter day set statistics 0, alter time set statistics 0,
        alter outcome set statistics 0, alter notes set statistics 0
      """,
  ).ignorable(),
  db.step(
    "no_samples_of_reading",
    """
      alter table reading alter day type date, alter time type time,
        alter decibels type numeric(4, 1), alter notes type text,
        alter id set statistics 0, alter complaint_id set statistics 0,
        alter day set statistics 0, alter time set statistics 0,
        alter decibels set statistics 0, alter notes set statistics 0
      """,
  ).ignorable(),
  db.step(
    "no_samples_of_retained",
    """
      alter table retained alter id set statistics 0, alter area_id set statistics 0,
        alter grain set statistics 0, alter first_day set statistics 0
      """,
  ).ignorable(),
  // History, but for renaming the first key to address_words: count_repunctuated_homes_once
  // replaces this key, its index and its check. The repair is as in count_each_home_once.
  db.step(
    "count_respelled_homes_once",
    """
      lock table household, resident, complaint in access exclusive mode;
      drop index household_by_key;
      alter table household drop constraint counted_home_has_address;
      alter function address_key rename to address_words;
      create function address_key(address text) returns text immutable strict
      return regexp_replace(
        translate(
          replace(replace(lower(upper(normalize(address_words(address), nfkd))),
            U&'\\00df', 'ss'), U&'i\\0307', 'i'),
          U&'\\a7cb\\a7dc' || U&'\\2018\\2019\\02bc' || U&'\\2010\\2012\\2013\\2014\\2212',
          U&'\\0264\\019b' || repeat('''', 3) || repeat('-', 5)),
        '(?<![0-9]) | (?![0-9])', '', 'g');

      create table miscounted as
        select id, kept_id, is_blank from (
          select id, address_key(address) !~ '[^[:punct:]]' as is_blank, first_value(id) over (
            partition by area_id, address_key(address) order by since desc, id) as kept_id
          from household where area_id is not null) entry
        where is_blank or id <> kept_id;

      update household set area_id = null where id in (select id from miscounted where is_blank);
      update resident set household_id = kept_id from miscounted
        where miscounted.id = household_id and not is_blank;
      alter table complaint disable trigger user;
      update complaint set household_id = kept_id from miscounted
        where miscounted.id = household_id and not is_blank;
      alter table complaint enable trigger user;
      delete from household where id in (select id from miscounted where not is_blank);

      with arrival as (
        select outer_id, date_trunc('quarter', since::timestamp) as quarter,
          row_number() over (partition by outer_id order by since) as nth
        from nesting join household using (area_id)),
      populous as (select * from arrival where nth = (select required_households from policy))
      update retained set area_id = (
        select outer_id from nesting join populous using (outer_id)
        where nesting.area_id = retained.area_id and populous.quarter <= retained.quarter
        order by steps limit 1)
      where area_id is not null and not exists (
        select 1 from populous
        where outer_id = retained.area_id and populous.quarter <= retained.quarter);
      update retained set grain = 'quarter', first_day = quarter
        where grain <> 'quarter' and exists (select 1 from miscounted);
      drop table miscounted;

      set constraints all immediate;
      create unique index household_by_key on household (area_id, md5(address_key(address)));
      alter index household_by_key alter 2 set statistics 0;
      alter table household add constraint counted_home_has_address
        check (area_id is null or address_key(address) ~ '[^[:punct:]]')
      """,
  ).ignorable(),
  // History: this runs once. Earlier erasures saved complaints in the order of their real days. An
  // update stores a row anew, and the ids are random.
  db.step(
    "shuffle_retained",
    """
      do $$ declare next_id uuid; begin
        for next_id in select id from retained order by id loop
          update retained set id = id where id = next_id;
        end loop;
      end $$
      """,
  ).ignorable(),
]

// A callback says whom it was with, and an address is taken in nested areas too.
pub const callbacks_release = statistics_release + [
  // Partly history: the column stays, but callback_names_its_resident fills in its nulls, which
  // stood for the complaint's author. version_names_its_resident has today's function.
  db.step(
    "callback_goes_with_either_resident",
    """
      alter table callback add column resident_id uuid references resident on delete cascade;
      alter table callback alter resident_id set statistics 0;
      create index callback_by_resident on callback (resident_id);
      create or replace function refuse_if_parent_stays() returns trigger language plpgsql as $$
      begin
        if tg_table_name = 'complaint' then perform from resident where id = old.resident_id;
        elsif tg_table_name = 'callback' then perform from complaint where id = old.complaint_id
          and (old.resident_id is null
            or exists (select 1 from resident where id = old.resident_id));
        else perform from complaint where id = old.complaint_id;
        end if;
        if found then raise using message = tg_name, errcode = '23R01', constraint = tg_name;
        end if;
        return null;
      end $$
      """,
  ).ignorable(),
  // No unique index can span nested areas, and db_rules can't call address_key.
  // This checks only the rows that are written, so pairs that are already stored stay.
  // Partly history: count_repunctuated_homes_once makes the index again.
  db.step(
    "address_is_free",
    """
      create index household_by_key_alone on household (md5(address_key(address)));
      alter index household_by_key_alone alter 1 set statistics 0;
      create function refuse_taken_address() returns trigger language plpgsql as $$
      begin
        if exists (
          select 1 from household
          where md5(address_key(address)) = md5(address_key(new.address)) and id <> new.id
            and (area_id is null and new.area_id is null
              or area_id in (select outer_id from nesting where area_id = new.area_id)
              or area_id in (select area_id from nesting where outer_id = new.area_id)))
        then raise using message = tg_name, errcode = '23R01', constraint = tg_name;
        end if;
        return null;
      end $$;
      create trigger address_is_free after insert or update of address, area_id on household
        for each row execute function refuse_taken_address()
      """,
  ).ignorable(),
]

// A complaint can be corrected or withdrawn, and a quarter can be closed.
pub const corrections_release = callbacks_release + [
  // An older build would take a withdrawn complaint for one that counts. Withdrawals are counted
  // by quarter alone, so that the cause of one goes with its author.
  db.step(
    "create_withdrawals",
    """
      alter table complaint add column withdrawn_reason text;
      alter table complaint alter withdrawn_reason set statistics 0;
      create table withdrawn_total (
        quarter date primary key check (quarter = date_trunc('quarter', quarter::timestamp)),
        complaints bigint not null check (complaints > 0))
      """,
  ).block_rollback(),
  // A correction or a withdrawal lowers a total, and deletes one that counts nothing. So this
  // replaces the rules that totals never fall, and complaint's foreign key to them.
  db.step(
    "erasure_keeps_report",
    """
      create function refuse_in_erasure() returns trigger language plpgsql as $$
      begin
        if current_setting('erasure.own_households', true) <> ''
        then raise using message = tg_name, errcode = '23R01', constraint = tg_name;
        end if;
        return null;
      end $$;
      create constraint trigger erasure_keeps_report after insert or update or delete on total
        deferrable initially deferred for each row execute function refuse_in_erasure();
      create constraint trigger erasure_keeps_report after insert or update on withdrawn_total
        deferrable initially deferred for each row execute function refuse_in_erasure()
      """,
  ).ignorable(),
  db_rules.on_delete("retained_stays", "retained", "false").ignorable(),
  // This is a plain trigger, since db_rules keeps a counter for each quarter and cause that it
  // has checked. That would be a trace of an erased complaint's earlier version. It runs at the
  // commit, when nothing changes any more, so each quarter and cause is counted only once.
  db.step(
    "total_adds_up_without_trace",
    """
      create function check_total(its_quarter date, its_cause text) returns void
      language plpgsql strict as $$
      declare
        checked text := coalesce(current_setting('total.checked', true), '');
        description text := row(its_quarter, its_cause)::text;
      begin
        if strpos(checked, description) > 0 then return; end if;
        if coalesce(
            (select complaints from total where quarter = its_quarter and cause = its_cause), 0)
          <> (select count(*) from complaint
              where quarter = its_quarter and cause = its_cause and withdrawn_reason is null)
            + (select count(*) from retained where quarter = its_quarter and cause = its_cause)
        then raise 'total_adds_up' using errcode = '23R01', constraint = 'total_adds_up';
        end if;
        perform set_config('total.checked', checked || description, true);
      end $$;
      create function total_adds_up() returns trigger language plpgsql as $$
      begin
        if tg_op = 'TRUNCATE'
        then raise 'total_adds_up' using errcode = '23R01', constraint = 'total_adds_up';
        end if;
        perform check_total(old.quarter, old.cause), check_total(new.quarter, new.cause);
        return null;
      end $$;
      create constraint trigger total_adds_up after insert or update or delete on complaint
        deferrable initially deferred for each row execute function total_adds_up();
      create constraint trigger total_adds_up after insert or update or delete on total
        deferrable initially deferred for each row execute function total_adds_up();
      create constraint trigger total_adds_up after insert on retained
        deferrable initially deferred for each row execute function total_adds_up();
      create trigger total_adds_up_at_truncate before truncate on complaint
        execute function total_adds_up();
      alter table complaint drop constraint complaint_quarter_cause_fkey
      """,
  ).ignorable(),
  // History: these end three rules of the first release.
  db_rules.drop("total_adds_up").ignorable(),
  db_rules.drop("total_never_falls").ignorable(),
  db_rules.drop("total_stays").ignorable(),
  // This drops those counters, and the samples of quarters and causes, which could be traces too.
  db.step(
    "no_trace_of_former_totals",
    """
      alter table complaint alter quarter type date, alter cause type text,
        alter quarter set statistics 0, alter cause set statistics 0;
      alter table total alter quarter type date, alter cause type text,
        alter complaints type bigint,
        alter quarter set statistics 0, alter cause set statistics 0,
        alter complaints set statistics 0;
      do $$ begin
        if to_regclass('st_rule_turns') is not null then delete from st_rule_turns; end if;
      end $$
      """,
  ).ignorable(),
  db_rules.on_update(
    "withdrawn_total_never_falls",
    "withdrawn_total",
    "new.complaints >= old.complaints and new.quarter = old.quarter",
  ).ignorable(),
  db_rules.on_delete("withdrawn_total_stays", "withdrawn_total", "false").ignorable(),
  // History: complaint_changes_hands replaces this with a trigger of the same name.
  db_rules.on_update(
    "complaint_keeps_its_origin",
    "complaint",
    """
      new.id = old.id and new.resident_id = old.resident_id
      and new.household_id = old.household_id and new.area_id is not distinct from old.area_id
      """,
  ).ignorable(),
  // History: withdrawn_only_changes_hands replaces this.
  db_rules.on_update("withdrawal_is_final", "complaint", "old.withdrawn_reason is null")
    .ignorable(),
  // History: this ends a rule that allowed no corrections.
  db_rules.drop("complaint_is_final").ignorable(),
  db.step(
    "withdrawn_takes_no_follow_up",
    """
      create function refuse_if_withdrawn() returns trigger language plpgsql as $$
      begin
        if (select withdrawn_reason from complaint where id = new.complaint_id) is not null
        then raise using message = tg_name, errcode = '23R01', constraint = tg_name;
        end if;
        return null;
      end $$;
      create trigger withdrawn_takes_no_follow_up after insert on callback
        for each row execute function refuse_if_withdrawn();
      create trigger withdrawn_takes_no_follow_up after insert on reading
        for each row execute function refuse_if_withdrawn()
      """,
  ).ignorable(),
  // History: kept_time_points_to_no_home replaces this.
  db.step(
    "withdrawn_shares_no_time",
    """
      create or replace function kept_time_is_shared() returns trigger language plpgsql as $$
      declare
        own text := coalesce(current_setting('erasure.own_households', true), '');
        description text := row(new.area_id, new.grain, new.first_day)::text;
        day_after date := new.first_day + ('1 ' || new.grain)::interval;
      begin
        if description = current_setting('erasure.last_shared', true) then return null; end if;
        if (select required_households from policy) <= (
          select count(distinct household_id) from complaint
          where day >= new.first_day and day < day_after and strpos(own, household_id::text) = 0
            and withdrawn_reason is null
            and (new.area_id is null
              or area_id in (select area_id from nesting where outer_id = new.area_id)))
        then
          perform set_config('erasure.last_shared', description, true);
          return null;
        end if;
        raise 'kept_time_is_shared' using errcode = '23R01', constraint = 'kept_time_is_shared';
      end $$
      """,
  ).ignorable(),
  // Each retained day or month that a complaint was in still has one from that household.
  // Partly history: the function stays, and withdrawn_is_no_cover has today's trigger.
  db.step(
    "kept_time_keeps_its_cover",
    """
      create function refuse_lost_cover() returns trigger language plpgsql as $$
      begin
        if exists (
          select 1 from (
            select distinct area_id, grain, first_day from retained
            where grain = 'day' and first_day = old.day
              or grain = 'month' and first_day = date_trunc('month', old.day::timestamp)::date
          ) kept
          where (kept.area_id is null
              or kept.area_id in (select outer_id from nesting where area_id = old.area_id))
            and not exists (
              select 1 from complaint
              where household_id = old.household_id and withdrawn_reason is null
                and day >= kept.first_day
                and day < kept.first_day + ('1 ' || kept.grain)::interval
                and (kept.area_id is null
                  or area_id in (select area_id from nesting where outer_id = kept.area_id))))
        then raise using message = tg_name, errcode = '23R01', constraint = tg_name;
        end if;
        return null;
      end $$;
      create constraint trigger kept_time_keeps_its_cover after update on complaint
        deferrable initially deferred for each row
        when (new.day <> old.day or new.withdrawn_reason is not null)
        execute function refuse_lost_cover()
      """,
  ).ignorable(),
  // Each complaint numbers its own versions. A gap in one sequence would show an erased one.
  db.step(
    "create_version",
    """
      create table complaint_version (
        complaint_id uuid not null references complaint on delete cascade,
        number bigint not null,
        day date not null,
        time time not null,
        cause text not null,
        equipment_id bigint references equipment,
        notes text,
        reason text not null,
        replaced_at timestamptz not null,
        primary key (complaint_id, number));
      alter table complaint_version alter complaint_id set statistics 0,
        alter number set statistics 0, alter day set statistics 0, alter time set statistics 0,
        alter cause set statistics 0, alter equipment_id set statistics 0,
        alter notes set statistics 0, alter reason set statistics 0,
        alter replaced_at set statistics 0;
      create constraint trigger version_stays_with_complaint after delete on complaint_version
        deferrable initially deferred for each row execute function refuse_if_parent_stays()
      """,
  ).ignorable(),
  db_rules.on_update("version_is_final", "complaint_version", "false").ignorable(),
  // History: complaint_changes_hands replaces both the function and the trigger.
  db.step(
    "correction_keeps_version",
    """
      create function refuse_lost_version() returns trigger language plpgsql as $$
      begin
        if not exists (
          select 1 from complaint_version
          where complaint_id = old.id
            and number = (select max(number) from complaint_version where complaint_id = old.id)
            and (day, time, cause, equipment_id, notes)
              is not distinct from (old.day, old.time, old.cause, old.equipment_id, old.notes))
        then raise using message = tg_name, errcode = '23R01', constraint = tg_name;
        end if;
        return null;
      end $$;
      create constraint trigger correction_keeps_version after update on complaint
        deferrable initially deferred for each row
        when ((old.day, old.time, old.cause, old.equipment_id, old.notes)
          is distinct from (new.day, new.time, new.cause, new.equipment_id, new.notes))
        execute function refuse_lost_version()
      """,
  ).ignorable(),
  // A quarter's counts at closing are one row, so nothing can be added to them later. An older
  // build would report the quarter as if it were open.
  db.step(
    "create_closing",
    """
      create table closing (
        quarter date primary key check (quarter = date_trunc('quarter', quarter::timestamp)),
        by_cause json not null)
      """,
  ).block_rollback(),
  // With db_rules, this too would leave a counter for each quarter that has ever had a total.
  db.step(
    "closing_has_the_totals",
    """
      create function refuse_other_counts() returns trigger language plpgsql as $$
      begin
        if new.by_cause::jsonb <> (select coalesce(jsonb_object_agg(cause, complaints), '\{}')
          from total where quarter = new.quarter)
        then raise using message = tg_name, errcode = '23R01', constraint = tg_name;
        end if;
        return null;
      end $$;
      create constraint trigger closing_has_the_totals after insert on closing
        deferrable initially deferred for each row execute function refuse_other_counts()
      """,
  ).ignorable(),
  db_rules.on_update("closing_is_final", "closing", "false").ignorable(),
  db_rules.on_delete("closing_stays", "closing", "false").ignorable(),
]

// A complaint can be given to another resident.
pub const changing_hands_release = corrections_release + [
  // A complaint's author can change, so a null can no longer stand for them. An older build would
  // still write one.
  db.step(
    "callback_names_its_resident",
    """
      alter table callback disable trigger user;
      update callback set resident_id = complaint.resident_id from complaint
        where complaint.id = complaint_id and callback.resident_id is null;
      alter table callback enable trigger user;
      alter table callback alter resident_id set not null
      """,
  ).block_rollback(),
  // A version goes with whoever it was under, as well as with its complaint. An older build would
  // not say who that was.
  db.step(
    "version_names_its_resident",
    """
      alter table complaint_version add column resident_id uuid;
      alter table complaint_version disable trigger user;
      update complaint_version set resident_id = complaint.resident_id from complaint
        where complaint.id = complaint_id;
      alter table complaint_version enable trigger user;
      alter table complaint_version alter resident_id set not null,
        alter resident_id set statistics 0,
        add foreign key (resident_id) references resident on delete cascade;
      create index version_by_resident on complaint_version (resident_id);
      create or replace function refuse_if_parent_stays() returns trigger language plpgsql as $$
      begin
        if tg_table_name = 'complaint' then perform from resident where id = old.resident_id;
        elsif tg_table_name = 'reading' then perform from complaint where id = old.complaint_id;
        else perform from complaint where id = old.complaint_id
          and exists (select 1 from resident where id = old.resident_id);
        end if;
        if found then raise using message = tg_name, errcode = '23R01', constraint = tg_name;
        end if;
        return null;
      end $$
      """,
  ).block_rollback(),
  // These rules now allow for a change of resident. The first becomes a plain trigger, since it
  // looks the resident up.
  // Partly history: withdrawn_is_no_cover replaces the last trigger.
  db.step(
    "complaint_changes_hands",
    """
      create function refuse_other_origin() returns trigger language plpgsql as $$
      begin
        if new.id <> old.id or new.resident_id = old.resident_id or not exists (
          select 1 from resident join household on household.id = household_id
          where resident.id = new.resident_id and household_id = new.household_id
            and area_id is not distinct from new.area_id)
        then raise using message = tg_name, errcode = '23R01', constraint = tg_name;
        end if;
        return null;
      end $$;
      create trigger complaint_keeps_its_origin after update on complaint for each row
        when ((old.id, old.resident_id, old.household_id, old.area_id)
          is distinct from (new.id, new.resident_id, new.household_id, new.area_id))
        execute function refuse_other_origin();

      create or replace function refuse_lost_version() returns trigger language plpgsql as $$
      begin
        if not exists (
          select 1 from complaint_version
          where complaint_id = old.id
            and number = (select max(number) from complaint_version where complaint_id = old.id)
            and (resident_id, day, time, cause, equipment_id, notes) is not distinct from
              (old.resident_id, old.day, old.time, old.cause, old.equipment_id, old.notes))
        then raise using message = tg_name, errcode = '23R01', constraint = tg_name;
        end if;
        return null;
      end $$;
      drop trigger correction_keeps_version on complaint;
      create constraint trigger correction_keeps_version after update on complaint
        deferrable initially deferred for each row
        when ((old.resident_id, old.day, old.time, old.cause, old.equipment_id, old.notes)
          is distinct from
            (new.resident_id, new.day, new.time, new.cause, new.equipment_id, new.notes))
        execute function refuse_lost_version();

      drop trigger kept_time_keeps_its_cover on complaint;
      create constraint trigger kept_time_keeps_its_cover after update on complaint
        deferrable initially deferred for each row
        when (new.day <> old.day or new.resident_id <> old.resident_id
          or new.withdrawn_reason is not null)
        execute function refuse_lost_cover()
      """,
  ).ignorable(),
  // History: this ends the rule from db_rules, and leaves the trigger above.
  db_rules.drop("complaint_keeps_its_origin").ignorable(),
]

// A kept day needs one more household, and a withdrawn complaint can change hands.
pub const elimination_release = changing_hands_release + [
  // It runs at the commit, when the erased resident's own complaints have gone. An older build
  // would keep days that this refuses, and so couldn't erase their authors.
  db.step(
    "kept_time_points_to_no_home",
    """
      create or replace function kept_time_is_shared() returns trigger language plpgsql as $$
      declare
        own text := coalesce(current_setting('erasure.own_households', true), '');
        description text := row(new.area_id, new.grain, new.first_day)::text;
        day_after date := new.first_day + ('1 ' || new.grain)::interval;
        required bigint;
      begin
        if description = current_setting('erasure.last_shared', true) then return null; end if;
        select required_households into required from policy;
        if (
          select count(*) > required
            and count(*) filter (where strpos(own, household_id::text) = 0) >= required
          from (
            select distinct household_id from complaint
            where day >= new.first_day and day < day_after and withdrawn_reason is null
              and (new.area_id is null
                or area_id in (select area_id from nesting where outer_id = new.area_id))
          ) sharing)
        then
          perform set_config('erasure.last_shared', description, true);
          return null;
        end if;
        raise 'kept_time_is_shared' using errcode = '23R01', constraint = 'kept_time_is_shared';
      end $$
      """,
  ).block_rollback(),
  // A withdrawn complaint may change hands. It was nobody's cover, so that takes none away.
  db_rules.on_update(
    "withdrawn_only_changes_hands",
    "complaint",
    """
      old.withdrawn_reason is null or new.resident_id <> old.resident_id
        and (new.day, new.time, new.cause, new.equipment_id, new.notes, new.withdrawn_reason)
          is not distinct from
            (old.day, old.time, old.cause, old.equipment_id, old.notes, old.withdrawn_reason)
      """,
  ).ignorable(),
  // History: this ends the rule that the one above replaces.
  db_rules.drop("withdrawal_is_final").ignorable(),
  db.step(
    "withdrawn_is_no_cover",
    """
      drop trigger kept_time_keeps_its_cover on complaint;
      create constraint trigger kept_time_keeps_its_cover after update on complaint
        deferrable initially deferred for each row
        when (old.withdrawn_reason is null and (new.day <> old.day
          or new.resident_id <> old.resident_id or new.withdrawn_reason is not null))
        execute function refuse_lost_cover()
      """,
  ).ignorable(),
  // This has today's address_key. It evens out the capitals that a locale may not, such as SS for
  // ß, and the shapes of an apostrophe and a dash. It keeps a space only between two digits.
  // Normalizing turns U+00B4 into a space and an accent, so that's replaced before spaces are. The
  // repair is as in count_each_home_once.
  db.step(
    "count_repunctuated_homes_once",
    """
      lock table household, resident, complaint in access exclusive mode;
      drop index household_by_key, household_by_key_alone;
      alter table household drop constraint counted_home_has_address,
        disable trigger address_is_free;
      create or replace function address_key(address text) returns text immutable strict
      return regexp_replace(
        translate(
          replace(replace(lower(upper(normalize(
            address_words(replace(normalize(address, nfkc), U&' \\0301', '''')), nfkd))),
            U&'\\00df', 'ss'), U&'i\\0307', 'i'),
          U&'\\a7cb\\a7dc' || U&'\\0060\\02bb\\02bc\\2018\\2019\\201b\\2032'
            || U&'\\2010\\2012\\2013\\2014\\2015\\2043\\2212',
          U&'\\0264\\019b' || repeat('''', 7) || repeat('-', 7)),
        '(?<![0-9]) | (?![0-9])', '', 'g');

      create table miscounted as
        select id, kept_id, is_blank from (
          select id, address_key(address) !~ '[^[:punct:]]' as is_blank, first_value(id) over (
            partition by area_id, address_key(address) order by since desc, id) as kept_id
          from household where area_id is not null) entry
        where is_blank or id <> kept_id;

      update household set area_id = null where id in (select id from miscounted where is_blank);
      update resident set household_id = kept_id from miscounted
        where miscounted.id = household_id and not is_blank;
      alter table complaint disable trigger user;
      update complaint set household_id = kept_id from miscounted
        where miscounted.id = household_id and not is_blank;
      alter table complaint enable trigger user;
      delete from household where id in (select id from miscounted where not is_blank);

      with arrival as (
        select outer_id, date_trunc('quarter', since::timestamp) as quarter,
          row_number() over (partition by outer_id order by since) as nth
        from nesting join household using (area_id)),
      populous as (select * from arrival where nth = (select required_households from policy))
      update retained set area_id = (
        select outer_id from nesting join populous using (outer_id)
        where nesting.area_id = retained.area_id and populous.quarter <= retained.quarter
        order by steps limit 1)
      where area_id is not null and not exists (
        select 1 from populous
        where outer_id = retained.area_id and populous.quarter <= retained.quarter);
      update retained set grain = 'quarter', first_day = quarter
        where grain <> 'quarter' and exists (select 1 from miscounted);
      drop table miscounted;

      set constraints all immediate;
      create unique index household_by_key on household (area_id, md5(address_key(address)));
      alter index household_by_key alter 2 set statistics 0;
      create index household_by_key_alone on household (md5(address_key(address)));
      alter index household_by_key_alone alter 1 set statistics 0;
      alter table household enable trigger address_is_free,
        add constraint counted_home_has_address
          check (area_id is null or address_key(address) ~ '[^[:punct:]]')
      """,
  ).ignorable(),
]
