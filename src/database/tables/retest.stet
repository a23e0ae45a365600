// An assayer's new figures for a bar, with its compartment's and the vault's pure totals.
//
// The default of `last_report_id` is the latest report of any move, which says what came first even
// if their times are the same. It's null for a retest from before that column was added, which has
// only its time to go by.
//
// Columns:
//   id                     bigint not null
//   bar_id                 bigint not null references bar
//   compartment_id         bigint not null references compartment
//   assayer_id             bigint not null references account
//   tested_at              timestamptz not null
//   gross_before_mg        bigint not null
//   gross_after_mg         bigint not null
//   fineness_before_ppm    bigint not null
//   fineness_after_ppm     bigint not null
//   pure_before_mg         bigint not null
//   pure_after_mg          bigint not null
//   change_mg              bigint not null  -- Generated.
//   compartment_before_mg  bigint not null
//   compartment_after_mg   bigint not null  -- Generated.
//   vault_before_mg        bigint not null
//   vault_after_mg         bigint not null  -- Generated.
//   owner_id               bigint not null references depositor
//   last_report_id         bigint references confirmation
part of database

const retest_is_kept = db_rules.on_delete("retest_is_kept", "retest", "false")
const retest_is_final = db_rules.on_update("retest_is_final", "retest", "false")

const retest_is_made_now = db_rules.on_insert(
  "retest_is_made_now",
  "retest",
  "new.tested_at = (select clock from vault where clock >= now())",
)

const only_assayers_retest = db_rules.on_insert(
  "only_assayers_retest",
  "retest",
  "exists (select 1 from account where id = new.assayer_id and role = 'assayer')",
)

const retest_names_the_last_report = db_rules.on_insert(
  "retest_names_the_last_report",
  "retest",
  "new.last_report_id = (select max(id) from confirmation)",
)

const retest_has_its_entry = db_rules.on_insert(
  "retest_has_its_entry",
  "retest",
  "exists (select 1 from entry where retest_id = new.id)",
)

// It ends one holding with the old figures, and begins one with the new.
const retest_changes_one_holding = db_rules.always(
  "retest_changes_one_holding",
  "retest",
  """
    array(select row(bar_id, compartment_id, gross_mg, fineness_ppm, pure_mg, until)
      from holding where ended_by_retest = retest.id)
    = array[row(
      bar_id, compartment_id, gross_before_mg, fineness_before_ppm, pure_before_mg, tested_at)]
    and array(select row(bar_id, compartment_id, gross_mg, fineness_ppm, pure_mg, since)
      from holding where begun_by_retest = retest.id)
    = array[row(
      bar_id, compartment_id, gross_after_mg, fineness_after_ppm, pure_after_mg, tested_at)]
    """,
)

// The rule above stops a retest from gaining holdings later, so this is checked just once.
const retest_keeps_the_owner = db_rules.on_insert(
  "retest_keeps_the_owner",
  "retest",
  """
    new.owner_id = all (array(select owner_id from holding where ended_by_retest = new.id))
      and new.owner_id = all (array(select owner_id from holding where begun_by_retest = new.id))
    """,
)

// The totals that a retest records are the sums of the holdings.
const retest_adds_up = db.step(
  "retest_adds_up",
  """
    create function retest_adds_up() returns trigger
    language plpgsql set search_path from current as $$
    begin
      if (
        select (sum(pure_mg), sum(pure_mg) filter (where compartment_id = new.compartment_id))
          is distinct from (new.vault_after_mg, new.compartment_after_mg)
        from holding where until is null)
      then
        raise check_violation using constraint = 'retest_adds_up';
      end if;
      return null;
    end $$;

    create constraint trigger retest_adds_up after insert on retest
      initially deferred for each row execute function retest_adds_up()
    """,
)
