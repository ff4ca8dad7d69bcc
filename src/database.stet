// The tables.
import server/api_keys_sql
import server/db
import server/db_group
import server/idempotency_sql
import server/jobs_sql
import server/members_sql
import server/session_sql

pub type Migrations {}

// At startup the server runs any of these that it hasn't run before. To change a table, add a step
// at the end, and never edit one that has run.
pub Migrations is db.Schema {
  steps = [
    db.app_id("463145b78d74eb8f"),
    idempotency_sql.create_table,
    session_sql.create_table,
    members_sql.create_table,
    api_keys_sql.create_table,
    db.step(
      "create_host",
      "create table host (id bigserial primary key, name text not null unique)",
    ),

    // A volume names its one active path, and a command in flight refers to that. So the database
    // too refuses a move while anything is in flight on the old path.
    db.step(
      "create_volume",
      """
        create table volume (
          id bigserial primary key,
          name text not null unique,
          active_path text not null,
          pinned_path text,
          last_command_id bigint not null default 0,
          decays_at timestamptz,
          unique (id, active_path));
        create index volume_by_decay on volume (decays_at, id) where decays_at is not null;

        create table path (
          volume_id bigint not null references volume,
          controller text collate "C" not null,
          score bigint not null default 0 check (score >= 0),
          primary key (volume_id, controller));
        alter table volume
          add foreign key (id, active_path) references path deferrable initially deferred,
          add foreign key (id, pinned_path) references path;

        create table attachment (
          volume_id bigint not null references volume,
          host_id bigint not null references host,
          primary key (volume_id, host_id));

        create table command (
          volume_id bigint not null,
          id bigint not null,
          host_id bigint not null,
          operation jsonb not null,
          position bigint not null,
          attempts bigint not null,
          in_flight_on text,
          primary key (volume_id, id),
          foreign key (volume_id, host_id) references attachment,
          constraint in_flight_on_active_path foreign key (volume_id, in_flight_on)
            references volume (id, active_path) deferrable initially deferred)
        """,
    ),
    db_group.create_table,
    jobs_sql.create_calls_table,

    // The check stops a build that doesn't know of this column from handing out a cleared barrier.
    db.step(
      "add_command_is_cleared",
      """
        alter table command
          add column is_cleared boolean not null default false,
          add constraint cleared_is_not_in_flight check (not is_cleared or in_flight_on is null)
        """,
    ),
    db.step(
      "add_host_keys_made",
      "alter table host add column keys_made bigint not null default 0",
    ),
    db.step("create_removed_admin", "create table removed_admin (name_key text primary key)"),
    db.step(
      "add_path_is_disabled",
      "alter table path add column is_disabled boolean not null default false",
    ),
    db.step(
      "add_path_marks",
      """
        alter table path add column marks jsonb not null default '\{"down_for":[],"streaks":[]\}'
        """,
    ),
  ]
}
