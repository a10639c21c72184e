// The tables.
import server/db
import server/db_rules
import server/idempotency_sql

pub type Migrations {}

// At startup the server runs any of these that it hasn't run before. To change a table, add a step
// at the end, and never edit one that has run.
pub Migrations is db.Schema {
  steps = [
    db.app_id("6ddfd1923030bc2c"),
    idempotency_sql.create_table,
    db.step(
      "create_account",
      """
        create table account (
          id bigserial primary key,
          name text not null,
          role text not null,
          token_hash bytea unique);
        insert into account (name, role) values ('admin', 'manager')
        """,
    ),
    db.step(
      "create_job",
      """
        create table job (
          id bigserial primary key,
          customer_id bigint not null references account,
          device text not null,
          complaint text not null,
          opened_at timestamptz not null default now());
        create index job_by_customer on job (customer_id, id)
        """,
    ),
    db.step(
      "create_estimate",
      """
        create table step (
          job_id bigint not null references job,
          number bigint not null,
          name text not null,
          kind text not null,
          cents bigint not null,
          primary key (job_id, number));
        create table repair (
          job_id bigint not null references job,
          number bigint not null,
          title text not null,
          finding text,
          steps bigint[] not null,
          depends_on bigint[] not null,
          part text,
          part_cents bigint not null,
          primary key (job_id, number))
        """,
    ),
    db.step(
      "add_consent",
      """
        alter table job
          add approved_cents bigint,
          add ceiling_cents bigint,
          add constraint approved_within_ceiling check (approved_cents <= ceiling_cents);
        alter table repair
          add status text not null default 'proposed',
          add is_supplement boolean not null default false
        """,
    ),
    db.step(
      "create_decision",
      """
        create table decision (
          id bigserial primary key,
          job_id bigint not null references job,
          approve bigint[] not null,
          decline bigint[] not null,
          total_cents bigint not null,
          ceiling_cents bigint,
          decided_at timestamptz not null default now());
        create index decision_by_job on decision (job_id, id)
        """,
    ),
    db_rules.on_update("decision_is_final", "decision", "false"),
    db_rules.always(
      "approved_total_is_on_record",
      "job",
      """
        approved_cents is not distinct from
          (select total_cents from decision where job_id = job.id order by decision.id desc limit 1)
        """,
    ),
    db.step(
      "add_work",
      """
        alter table step
          add stage text not null default 'idle',
          add billed_for bigint[] not null default '\{}',
          add is_covered boolean not null default false;
        alter table repair add is_part_missing boolean not null default false
        """,
    ),
    db.step(
      "add_invoice",
      """
        alter table job
          add invoiced_cents bigint,
          add constraint invoice_within_approval
            check (invoiced_cents between 0 and coalesce(approved_cents, 0))
        """,
    ),
    db_rules.on_update(
      "invoice_is_final",
      "job",
      "old.invoiced_cents is null or new.invoiced_cents is not distinct from old.invoiced_cents",
    ),
    db.step(
      "create_payment",
      """
        alter table job
          add paid_cents bigint not null default 0,
          add constraint paid_within_invoice
            check (paid_cents between 0 and coalesce(invoiced_cents, 0));
        create table payment (
          id bigserial primary key,
          job_id bigint not null references job,
          cents bigint not null check (cents > 0),
          taken_by bigint not null references account,
          taken_at timestamptz not null default now());
        create index payment_by_job on payment (job_id, id)
        """,
    ),
    // counted_payments_add_up takes the place of this rule, below.
    db_rules.always(
      "payments_add_up",
      "job",
      "paid_cents = (select coalesce(sum(cents), 0) from payment where job_id = job.id)",
    ),
    // The index keeps the board quick however many jobs have been settled.
    db.step(
      "add_board",
      """
        alter table job add awaiting text[] not null default '\{estimate}';
        create index job_unsettled on job (id) where cardinality(awaiting) > 0
        """,
    ),
    db.step(
      "add_step_was_closed",
      "alter table step add was_closed boolean not null default false",
    ),
    // board_matches_job_2 takes the place of this rule, below.
    db_rules.always(
      "board_matches_job",
      "job",
      """
        awaiting = case
          when paid_cents < invoiced_cents then array['payment']
          when paid_cents = invoiced_cents then array[]::text[]
          when not exists (select 1 from repair where job_id = job.id) then array['estimate']
          else coalesce(nullif(array_remove(array[
            case when exists (
              select 1 from repair where job_id = job.id and status = 'proposed'
                and not depends_on && array(
                  select refused.number from repair refused
                  where refused.job_id = job.id and refused.status in ('declined', 'withdrawn'))
            ) then 'consent' end,
            case when exists (
              select 1 from repair where job_id = job.id and status = 'approved' and is_part_missing
            ) then 'parts' end,
            case when (exists (
              select 1 from repair
              where job_id = job.id and status = 'approved' and not is_part_missing
                and depends_on <@ array(
                  select agreed.number from repair agreed
                  where agreed.job_id = job.id and agreed.status in ('approved', 'finished'))
            ) or exists (
              select 1 from step where job_id = job.id and (stage = 'due' or (stage = 'open'
                and number not in (
                  select unnest(waiting.steps) from repair waiting
                  where waiting.job_id = job.id and waiting.status = 'approved')))
            )) then 'work' end
          ], null), array[]::text[]), array['invoice'])
        end
        """,
    ).ignorable(),
    // Only ADMIN_TOKEN signs in as the first account, so changing that setting ends every way in.
    db.step(
      "admin_has_no_stored_token",
      """
        update account set token_hash = null where id = 1;
        alter table account
          add constraint admin_has_no_stored_token check (id <> 1 or token_hash is null)
        """,
    ).ignorable(),
    // Payments that were saved before this have no key.
    db.step("add_payment_key", "alter table payment add key_hash bytea"),
    db.step(
      "one_payment_per_key",
      "create unique index concurrently if not exists payment_by_key on payment (job_id, key_hash)",
    ),
    // A repair isn't work while a prerequisite's part is missing. Such a job still awaits parts.
    db_rules.drop("board_matches_job"),
    db.step(
      "work_needs_prerequisite_parts",
      """
        update job set awaiting = array_remove(awaiting, 'work')
        where awaiting @> array['parts', 'work']
          and not exists (
            select 1 from repair
            where job_id = job.id and status = 'approved' and not is_part_missing
              and depends_on <@ array(
                select agreed.number from repair agreed
                where agreed.job_id = job.id and agreed.status in ('approved', 'finished')
                  and not agreed.is_part_missing))
          and not exists (
            select 1 from step where job_id = job.id and (stage = 'due' or (stage = 'open'
              and number not in (
                select unnest(waiting.steps) from repair waiting
                where waiting.job_id = job.id and waiting.status = 'approved'))))
        """,
    ),
    // board_matches_job_3 takes the place of this rule, below.
    db_rules.always(
      "board_matches_job_2",
      "job",
      """
        awaiting = case
          when paid_cents < invoiced_cents then array['payment']
          when paid_cents = invoiced_cents then array[]::text[]
          when not exists (select 1 from repair where job_id = job.id) then array['estimate']
          else coalesce(nullif(array_remove(array[
            case when exists (
              select 1 from repair where job_id = job.id and status = 'proposed'
                and not depends_on && array(
                  select refused.number from repair refused
                  where refused.job_id = job.id and refused.status in ('declined', 'withdrawn'))
            ) then 'consent' end,
            case when exists (
              select 1 from repair where job_id = job.id and status = 'approved' and is_part_missing
            ) then 'parts' end,
            case when (exists (
              select 1 from repair
              where job_id = job.id and status = 'approved' and not is_part_missing
                and depends_on <@ array(
                  select agreed.number from repair agreed
                  where agreed.job_id = job.id and agreed.status in ('approved', 'finished')
                    and not agreed.is_part_missing)
            ) or exists (
              select 1 from step where job_id = job.id and (stage = 'due' or (stage = 'open'
                and number not in (
                  select unnest(waiting.steps) from repair waiting
                  where waiting.job_id = job.id and waiting.status = 'approved')))
            )) then 'work' end
          ], null), array[]::text[]), array['invoice'])
        end
        """,
    ).block_rollback(),
    db.step("add_return_fee", "alter table repair add return_fee_cents bigint not null default 0"),
    db.step(
      "add_part_records",
      """
        alter table repair
          add is_part_ordered boolean not null default false,
          add is_part_fitted boolean not null default false
        """,
    ),
    db.step("add_decision_stop", "alter table decision add stop bigint[] not null default '\{}'"),
    // A repair that depends on a stopped one doesn't await consent. No saved job has one yet.
    db_rules.drop("board_matches_job_2"),
    // board_matches_job_4 takes the place of this rule, below.
    db_rules.always(
      "board_matches_job_3",
      "job",
      """
        awaiting = case
          when paid_cents < invoiced_cents then array['payment']
          when paid_cents = invoiced_cents then array[]::text[]
          when not exists (select 1 from repair where job_id = job.id) then array['estimate']
          else coalesce(nullif(array_remove(array[
            case when exists (
              select 1 from repair where job_id = job.id and status = 'proposed'
                and not depends_on && array(
                  select refused.number from repair refused
                  where refused.job_id = job.id
                    and refused.status in ('declined', 'withdrawn', 'stopped'))
            ) then 'consent' end,
            case when exists (
              select 1 from repair where job_id = job.id and status = 'approved' and is_part_missing
            ) then 'parts' end,
            case when (exists (
              select 1 from repair
              where job_id = job.id and status = 'approved' and not is_part_missing
                and depends_on <@ array(
                  select agreed.number from repair agreed
                  where agreed.job_id = job.id and agreed.status in ('approved', 'finished')
                    and not agreed.is_part_missing)
            ) or exists (
              select 1 from step where job_id = job.id and (stage = 'due' or (stage = 'open'
                and number not in (
                  select unnest(waiting.steps) from repair waiting
                  where waiting.job_id = job.id and waiting.status = 'approved')))
            )) then 'work' end
          ], null), array[]::text[]), array['invoice'])
        end
        """,
    ).block_rollback(),
    // Decisions and the invoice don't name their customer, so the job has to go on naming them.
    db_rules.on_update(
      "customer_stays_once_bound",
      "job",
      """
        new.customer_id = old.customer_id
          or (new.approved_cents is null and new.invoiced_cents is null)
        """,
    ).ignorable(),
    // Who shared a charge wasn't recorded before this. An older build would go on leaving it out.
    db.step(
      "add_step_used_by",
      """
        alter table step add used_by bigint[] not null default '\{}';
        update step set used_by = billed_for where cardinality(billed_for) > 0
        """,
    ).block_rollback(),
    // An older build would show a voided payment as if it counted.
    db.step(
      "add_payment_is_voided",
      "alter table payment add is_voided boolean not null default false",
    ).block_rollback(),
    db_rules.drop("payments_add_up"),
    db_rules.always(
      "counted_payments_add_up",
      "job",
      """
        paid_cents =
          (select coalesce(sum(cents), 0) from payment where job_id = job.id and not is_voided)
        """,
    ),
    // A part isn't awaited until its repair may start. Such a job still awaits consent.
    db_rules.drop("board_matches_job_3"),
    db.step(
      "parts_need_a_repair_that_may_start",
      """
        update job set awaiting = array_remove(awaiting, 'parts')
        where awaiting @> array['parts']
          and not exists (
            select 1 from repair where job_id = job.id and status = 'approved' and is_part_missing
              and depends_on <@ array(
                select agreed.number from repair agreed
                where agreed.job_id = job.id and agreed.status in ('approved', 'finished')))
        """,
    ),
    // This is `board.awaited_by` again, so that no write can leave a job on the wrong lists. An
    // older build's writes would break it.
    db_rules.always(
      "board_matches_job_4",
      "job",
      """
        awaiting = case
          when paid_cents < invoiced_cents then array['payment']
          when paid_cents = invoiced_cents then array[]::text[]
          when not exists (select 1 from repair where job_id = job.id) then array['estimate']
          else coalesce(nullif(array_remove(array[
            case when exists (
              select 1 from repair where job_id = job.id and status = 'proposed'
                and not depends_on && array(
                  select refused.number from repair refused
                  where refused.job_id = job.id
                    and refused.status in ('declined', 'withdrawn', 'stopped'))
            ) then 'consent' end,
            case when exists (
              select 1 from repair where job_id = job.id and status = 'approved' and is_part_missing
                and depends_on <@ array(
                  select agreed.number from repair agreed
                  where agreed.job_id = job.id and agreed.status in ('approved', 'finished'))
            ) then 'parts' end,
            case when (exists (
              select 1 from repair
              where job_id = job.id and status = 'approved' and not is_part_missing
                and depends_on <@ array(
                  select agreed.number from repair agreed
                  where agreed.job_id = job.id and agreed.status in ('approved', 'finished')
                    and not agreed.is_part_missing)
            ) or exists (
              select 1 from step where job_id = job.id and (stage = 'due' or (stage = 'open'
                and number not in (
                  select unnest(waiting.steps) from repair waiting
                  where waiting.job_id = job.id and waiting.status = 'approved')))
            )) then 'work' end
          ], null), array[]::text[]), array['invoice'])
        end
        """,
    ).block_rollback(),
  ]
}
