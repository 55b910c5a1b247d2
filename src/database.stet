// The tables. `stet test` checks every statement in the program against them.
import server/db
import server/idempotency_sql

pub type Migrations {}

// At startup the server runs any of these that it hasn't run before. To change a table, add a step
// at the end, and never edit one that has run. For a rule that spans rows, such as a total, add a
// step from server/db_rules (`stet doc SQL-RULES.checked`).
pub Migrations is db.Schema {
  steps = [
    // Another app has another id, so neither starts on the other's database. Only change it if you
    // copy this project to begin a new app.
    db.app_id("18ef1c1ed95cacc4"),
    idempotency_sql.create_table,
    db.step(
      "create_team",
      """
        create table team (
          id bigserial primary key,
          name text not null unique,
          role text not null check (role in ('app', 'feature', 'platform')),
          token_hash bytea unique);
        insert into team (name, role) values ('platform', 'platform')
        """,
    ),
    db.step(
      "create_screen",
      """
        create table screen (
          name text primary key,
          team_id bigint not null references team,
          is_private boolean not null,
          requires text[] not null,
          parents text[] not null,
          constraint home_is_open check (
            name <> 'home' or (not is_private and cardinality(requires) = 0)));
        insert into screen values ('home', 1, false, array[]::text[], array[]::text[])
        """,
    ),
    db.step(
      "create_lookup",
      """
        create table lookup (
          name text primary key,
          team_id bigint not null references team,
          needs text[] not null check (cardinality(needs) > 0),
          gives text not null)
        """,
    ),
    // A link has no foreign key to its screen, since a stranded one outlives that.
    db.step(
      "create_link",
      """
        create table link (
          name text primary key,
          team_id bigint not null references team,
          screen text not null,
          parameters text[] not null)
        """,
    ),
    // A screen only changes by its one open proposal, so no proposal overwrites a newer change.
    db.step(
      "create_proposal",
      """
        create table proposal (
          id bigserial primary key,
          screen text not null check (screen <> 'home'),
          team_id bigint not null references team,
          change jsonb not null,
          status text not null default 'open' check (status in ('open', 'applied', 'withdrawn')));
        create unique index one_open_per_screen on proposal (screen) where status = 'open';
        create index proposal_by_status on proposal (status, id)
        """,
    ),
    // A sequence never gives a number twice. Adding a bigserial would rewrite the table, and an
    // older build that's checking a change could then find no links in it.
    db.step(
      "add_link_id",
      """
        alter table link add column id bigint unique;
        create sequence link_id_seq owned by link.id;
        update link set id = nextval('link_id_seq');
        alter table link alter id set default nextval('link_id_seq'), alter id set not null
        """,
    ),
    db.step(
      "index_applied_proposals",
      """
        create index concurrently if not exists applied_by_screen on proposal (screen, id)
        where status = 'applied'
        """,
    ),
    // An older build would have a signed-out visitor's app run private lookups.
    db.step(
      "add_lookup_is_private",
      "alter table lookup add column is_private boolean not null default false",
    ).block_rollback(),
    // A lookup has its own column, so that a proposal for it has no bearing on a screen of that
    // name.
    db.step(
      "add_proposal_lookup",
      """
        alter table proposal add column lookup text, alter screen drop not null,
          add constraint has_one_subject check ((screen is null) <> (lookup is null));
        create unique index one_open_per_lookup on proposal (lookup) where status = 'open'
        """,
    ),
    // A stored token for this team would outlast a change of ADMIN_TOKEN.
    db.step(
      "end_platform_token",
      """
        update team set token_hash = null where name = 'platform';
        alter table team add constraint platform_has_no_token
          check (name <> 'platform' or token_hash is null)
        """,
    ),
    // Nothing recorded when the lookups so far were registered, so they rank by the bytes of their
    // names. As with links' ids, a bigserial would rewrite the table.
    db.step(
      "add_lookup_rank",
      """
        alter table lookup add column rank bigint unique;
        create sequence lookup_rank_seq owned by lookup.rank;
        update lookup set rank = named.rank
        from (select name, row_number() over (order by name collate "C") as rank from lookup) named
        where named.name = lookup.name;
        select setval('lookup_rank_seq', count(*) + 1, false) from lookup;
        alter table lookup alter rank set default nextval('lookup_rank_seq'),
          alter rank set not null
        """,
    ),
    // The id is the one that the link had, so a name's highest is its last.
    db.step(
      "create_deleted_link",
      """
        create table deleted_link (
          name text not null,
          id bigint not null,
          team_id bigint not null references team,
          primary key (name, id))
        """,
    ),
  ]
}
