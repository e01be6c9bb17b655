// The tables.
import server/db
import server/db_rules
import server/idempotency_sql

pub type Migrations {}

// At startup the server runs any of these that it hasn't run before. To change a table, add a step
// at the end, and never edit one that has run.
pub Migrations is db.Schema {
  steps = [
    // Another app has another id, so neither starts on the other's database. Only change it if you
    // copy this project to begin a new app.
    db.app_id("1ef755d3988240f0"),
    idempotency_sql.create_table,
    db.step(
      "create_account",
      """
        create table account (
          id bigserial primary key,
          name text not null,
          role text not null check (role in ('member', 'chair', 'clerk')),
          token_hash bytea unique);
        insert into account (name, role) values ('admin', 'clerk')
        """,
    ),
    db.step(
      "create_meeting",
      """
        create table meeting (
          id bigserial primary key,
          title text not null,
          amendment_order text not null,
          changed_at timestamptz not null default now())
        """,
    ),
    db.step(
      "create_proposal",
      """
        create table proposal (
          meeting_id bigint not null references meeting,
          number bigint not null check (number >= 1),
          parent bigint check (parent < number),
          title text not null,
          mover bigint not null references account,
          depends_on bigint[] not null,
          conflicts_with bigint[] not null,
          primary key (meeting_id, number),
          foreign key (meeting_id, parent) references proposal);
        create table clause_change (
          meeting_id bigint not null,
          proposal bigint not null,
          clause text not null,
          action text not null check (action in ('add', 'replace', 'remove')),
          text text check ((text is null) = (action = 'remove')),
          primary key (meeting_id, proposal, clause),
          foreign key (meeting_id, proposal) references proposal)
        """,
    ),
    db.step(
      "create_fate",
      """
        create table minute (
          meeting_id bigint not null references meeting,
          step bigint not null check (step >= 1),
          recorded_by bigint not null references account,
          at timestamptz not null,
          primary key (meeting_id, step));
        create table fate (
          meeting_id bigint not null,
          proposal bigint not null,
          step bigint not null,
          status text not null check (status in ('carried', 'rejected', 'withdrawn', 'fell')),
          because bigint check ((because is not null) = (status = 'fell')),
          needed bigint,
          own bigint,
          rival bigint check ((rival is null) = (own is null)),
          primary key (meeting_id, proposal),
          foreign key (meeting_id, proposal) references proposal,
          foreign key (meeting_id, step) references minute,
          foreign key (meeting_id, because) references fate deferrable initially deferred)
        """,
    ),
    db.step(
      "add_question",
      "alter table meeting add question bigint, add foreign key (id, question) references proposal",
    ),
    db.step(
      "add_tally",
      "alter table minute add in_favor bigint, add against bigint, add abstained bigint",
    ),

    // The record is only ever added to.
    db_rules.on_update("proposal_is_final", "proposal", "false"),
    db_rules.on_delete("proposal_is_kept", "proposal", "false"),
    db_rules.on_update("clause_change_is_final", "clause_change", "false"),
    db_rules.on_delete("clause_change_is_kept", "clause_change", "false"),
    db_rules.on_update("minute_is_final", "minute", "false"),
    db_rules.on_delete("minute_is_kept", "minute", "false"),
    db_rules.on_update("fate_is_final", "fate", "false"),
    db_rules.on_delete("fate_is_kept", "fate", "false"),

    // A late row would reword a proposal, and loading couldn't tell.
    db_rules.on_insert(
      "clause_change_is_in_time",
      "clause_change",
      """
        not exists (select from fate where meeting_id = new.meeting_id and proposal = new.proposal)
        and not exists (select from meeting where id = new.meeting_id and question is not null)
        """,
    ),

    // No request can revoke the first clerk's token, so it mustn't have one besides ADMIN_TOKEN.
    db.step(
      "admin_has_no_stored_token",
      """
        update account set token_hash = null where id = 1;
        alter table account add constraint admin_has_no_stored_token
          check (id <> 1 or token_hash is null)
        """,
    ).ignorable(),

    // A proposal has no row until its question is taken back, so it starts at its first putting.
    db.step(
      "create_taken_back",
      """
        create table taken_back (
          meeting_id bigint not null,
          proposal bigint not null,
          times bigint not null check (times >= 1),
          primary key (meeting_id, proposal),
          foreign key (meeting_id, proposal) references proposal)
        """,
    ),

    // An older build would count the spared changes, and so could show the wrong text.
    db.step(
      "add_spared",
      """
        alter table fate
          add spared text[] not null default array[]::text[] check (status = 'carried' or cardinality(spared) = 0),
          add clause text check (clause is null or own is not null)
        """,
    ).block_rollback(),

    // This works out what each amendment that's already carried has spared. Until now, a clause's
    // words before such a vote came from the last proposal above it to name the clause, and its
    // words afterwards from the last of its parts to do so. A removal's text is null.
    db_rules.drop("fate_is_final"),
    db.step(
      "fill_spared",
      """
        with recursive
          carried as (
            select meeting_id, number, parent from proposal join fate using (meeting_id)
            where fate.proposal = number and status = 'carried' and parent is not null),
          part (meeting_id, whole, number) as (
            select meeting_id, number, number from carried
            union all
            select part.meeting_id, whole, carried.number from part
            join carried on carried.meeting_id = part.meeting_id and carried.parent = part.number),
          above (meeting_id, whole, number) as (
            select meeting_id, number, parent from carried
            union all
            select meeting_id, whole, parent from above join proposal using (meeting_id, number)
            where parent is not null),
          words_after as (
            select distinct on (meeting_id, whole, clause) meeting_id, whole, clause, text
            from part join clause_change using (meeting_id) where proposal = number
            order by meeting_id, whole, clause, number desc),
          words_before as (
            select distinct on (meeting_id, whole, clause) meeting_id, whole, clause, clause_change.text
            from words_after join above using (meeting_id, whole)
            join clause_change using (meeting_id, clause) where proposal = number
            order by meeting_id, whole, clause, number desc),
          unaltered as (
            select meeting_id, whole, array_agg(clause) as clauses
            from words_after left join words_before using (meeting_id, whole, clause)
            where words_after.text is not distinct from words_before.text
            group by meeting_id, whole)
        update fate set spared = clauses from unaltered
        where fate.meeting_id = unaltered.meeting_id and fate.proposal = whole
        """,
    ),
    db_rules.on_update("fate_is_final_again", "fate", "false"),

    // An older build would count an annulled result, and show the public a motion that's open.
    db.step(
      "create_annulment",
      """
        create table annulment (
          meeting_id bigint not null,
          step bigint not null,
          reason text not null,
          recorded_by bigint not null references account,
          at timestamptz not null,
          primary key (meeting_id, step),
          foreign key (meeting_id, step) references minute)
        """,
    ).block_rollback(),
    db_rules.on_update("annulment_is_final", "annulment", "false"),
    db_rules.on_delete("annulment_is_kept", "annulment", "false"),

    // A proposal can now have a fate in several steps, but only in one that stands.
    db.step(
      "key_fate_by_step",
      """
        alter table fate
          drop constraint fate_meeting_id_because_fkey,
          drop constraint fate_pkey,
          add constraint fate_pkey primary key (meeting_id, proposal, step);
        alter table fate add constraint fate_meeting_id_because_fkey
          foreign key (meeting_id, because, step) references fate deferrable initially deferred
        """,
    ),
    db_rules.on_insert(
      "fate_stands_alone",
      "fate",
      """
        not exists (select from annulment where meeting_id = new.meeting_id and step = new.step)
        and not exists (
          select from fate
          where meeting_id = new.meeting_id and proposal = new.proposal and step <> new.step
            and step not in (select step from annulment where meeting_id = new.meeting_id))
        """,
    ),

    // An older build would show the public a motion that's withheld.
    db.step(
      "add_marked",
      "alter table meeting add marked bigint[] not null default array[]::bigint[]",
    ).block_rollback(),

    // An older build would show the public an amendment that's withheld.
    db.step(
      "mark_amendments",
      "comment on column meeting.marked is 'The marked proposals, which may be amendments'",
    ).block_rollback(),
  ]
}
