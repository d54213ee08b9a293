// The tables, and the rules that the database itself checks before each commit.
import server/db
import server/idempotency_sql

pub type Migrations {}

// At startup the server runs any of these that it hasn't run before. To change a table, add a step
// at the end, and never edit one that has run.
pub Migrations is db.Schema {
  steps = [
    // Another app has another id, so neither starts on the other's database. Only change it if you
    // copy this project to begin a new app.
    db.app_id("feb2a1dcc0547ba7"),
    idempotency_sql.create_table,
    db.step(
      "create_account",
      """
        create table account (
          id bigserial primary key,
          name text not null,
          role text not null,
          token_hash bytea unique);
        insert into account (name, role) values ('Lab manager', 'manager')
        """,
    ),
    db.step(
      "create_picture_set",
      """
        create table picture_set (
          id bigserial primary key,
          name text not null,
          name_key text not null unique)
        """,
    ),
    db.step(
      "create_study",
      """
        create table study (
          id bigserial primary key,
          researcher_id bigint not null references account,
          name text not null,
          places_per_order bigint not null check (places_per_order > 0));
        create index study_by_researcher on study (researcher_id, id);
        create table study_set (
          study_id bigint not null references study,
          picture_set_id bigint not null references picture_set,
          must_be_unfamiliar boolean not null,
          primary key (study_id, picture_set_id));
        create table task_order (
          study_id bigint not null references study,
          name text not null,
          position bigint not null,
          primary key (study_id, name))
        """,
    ),
    // A volunteer is one person, who has several sign-ups once their repeats have been merged.
    db.step(
      "create_volunteer",
      """
        create table volunteer (id bigserial primary key);
        create table sign_up (
          id bigserial primary key,
          volunteer_id bigint not null references volunteer,
          name text not null,
          address text not null,
          address_key text not null unique);
        create index sign_up_by_volunteer on sign_up (volunteer_id)
        """,
    ),
  ]
}
