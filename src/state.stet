// The stored data, and the rules that every change to it has to pass.
import server/saved_state { Tx }
import server/store
import ./closure { Tolerance }
import ./parcel_name { namesake_key, parcel_key }
import ./person { Duty, Person }
import ./survey { Stamp, Survey }

pub const admin_role = 1

pub data SurveyIndexes {
  parcel: store.Index<Text>,
  stage: store.Index<Text>,
  replaced: store.Index<Text>,
}

pub SurveyIndexes is store.Indexes<Text, Survey> {
  fn add_keys(edit self, _id: Text, survey: Survey) {
    @parcel.add(namesake_key(survey.parcel))
    @stage.add(survey.stage().name)

    // Several surveys may cite the same one, but only one of them can be sealed.
    if survey.seal is not none and survey.replaces is some(cited) { @replaced.add_unique(cited) }
  }
}

pub type State {
  pub tolerance: Tolerance = 10_000,
  pub people: store.Table<Text, Person> = store.Table(),  // by member id
  // The admin who handed out each person's latest code. Earlier builds didn't record that.
  pub inviters: store.Table<Text, Text> = store.Table(),
  pub surveys: store.Table<Text, Survey, store.InMemory, SurveyIndexes> = store.Table(),
  pub in_force: store.Table<Text, Text> = store.Table(),  // the last sealed survey, by parcel key
  // Each survey as it has ever been, by id and revision.
  pub revisions: store.Table<(Text, Int), Survey> = store.Table(),
}

pub State is store.Tables

pub const database = saved_state.Database<State>.new()

pub fn State.save(edit self, id: Str, survey: Survey) {
  require not @revisions.has((id, survey.revision))

  @surveys.put(id, survey)
  @revisions.insert((id, survey.revision), survey)
  if survey.seal is not none { @in_force.put(parcel_key(survey.parcel), id) }
}

// Whether the survey cites the one that's in force for its parcel, or neither exists.
pub fn State.has_right_citation(self, survey: Survey) -> Bool {
  @in_force.get(parcel_key(survey.parcel)) == survey.replaces
}

pub fn State.has_sealed_namesake(self, parcel: Str) -> Bool {
  for row in @surveys.all_with_key(it => it.parcel, namesake_key(parcel)) {
    if row.value().seal is not none { return true }
  }

  false
}

pub fn State.replacement_of(self, id: Str) -> Text? {
  @surveys.find(it => it.replaced, id).map(found => found.0)
}

// Whether the stamp, if any, has this change's sender and time, and they have one of the duties.
// It doesn't ask src/access.stet, so that a slip there can't get past the rules too.
fn State.is_own_stamp(self, tx: Tx, stamp: Stamp?, duties: [Duty]) -> Bool {
  by = stamp else return true
  sender = @people.get(tx.user_id) else return false
  by.person == tx.user_id and by.at == tx.now and duties.any(duty => sender.duties.has(duty))
}

pub State is saved_state.Stored {
  keeps_members = true

  // In these rules, `old_row` is none if the row was added, and `new_row` is none if it was
  // removed. `old_survey` and `new_survey` are the surveys in those rows. A change that breaks
  // several rules is logged under the first.
  fn rules(before: State, after: State, edit tx: Tx) {
    // A new table won't compile until it's listed here, as a reminder to give it rules.
    State { tolerance: _, people: _, inviters: _, surveys: _, in_force: _, revisions: _ } = after

    // The rules on people stay here. Unless this function has a `proved require` of its own, those
    // of the functions that it calls aren't passed on for each route to prove.
    by_admin = after.people.all_changes(before.people, (_, _, _) => tx.role >= admin_role)
    tx.guard_rule("only the admin gives duties", by_admin)

    by_inviter =
      after.inviters.all_changes(before.inviters, (_, _, new_row) => new_row == tx.user_id)
    kept_by_inviter = tx.keeps_rule("an invitation is recorded as its sender's", by_inviter)
    proved require kept_by_inviter

    rules_on_seals(before, after, edit tx)
    rules_on_citations(before, after, edit tx)
    rules_on_history(before, after, edit tx)
    rules_on_stamps(before, after, edit tx)
    rules_on_verdicts(before, after, edit tx)
    rules_on_names(before, after, edit tx)
  }
}

// Who seals, what they seal, and that it stays so.
fn rules_on_seals(before: State, after: State, edit tx: Tx) {
  seals_are_final =
    after.surveys.all_old_rows(before.surveys, old_survey => old_survey.seal is none)
  kept_seals_are_final = tx.keeps_rule("a sealed survey never changes", seals_are_final)
  proved require kept_seals_are_final

  by_surveyor = after.surveys.all_changes(before.surveys, (_, _, new_row) => {
    seal = new_row?.seal else return true
    before.is_own_stamp(tx, seal.by, [:surveyor])
      and before.people.get(tx.user_id)?.license == seal.license
  })

  kept_by_surveyor =
    tx.keeps_rule("a surveyor seals in their own name, under their own license", by_surveyor)
  proved require kept_by_surveyor

  seals_what_was_checked = after.surveys.all_changes(before.surveys, (_, old_row, new_row) => {
    new_survey = new_row else return true
    new_survey.seal is none
      or (old_row is some(old_survey) and new_survey.is_sealed_copy_of(old_survey))
  })

  kept_seals_what_was_checked =
    tx.keeps_rule("what's sealed is just what was checked", seals_what_was_checked)
  proved require kept_seals_what_was_checked
}

// Which of a parcel's sealed surveys is in force.
fn rules_on_citations(before: State, after: State, edit tx: Tx) {
  cites_the_last = after.surveys.all_changes(before.surveys, (id, _, new_row) => {
    new_survey = new_row else return true
    new_survey.seal is none
      or (before.has_right_citation(new_survey)
        and after.in_force.get(parcel_key(new_survey.parcel)) == id)
  })

  kept_cites_the_last = tx.keeps_rule(
    "a newly sealed survey cites the one in force, and takes its place",
    cites_the_last,
  )
  proved require kept_cites_the_last

  only_replaced = after.in_force.all_changes(before.in_force, (parcel, old_row, new_row) => {
    id = new_row else return false
    new_survey = after.surveys.get(id) else return false
    new_survey.seal is not none
      and new_survey.replaces == old_row
      and parcel_key(new_survey.parcel) == parcel
  })

  kept_only_replaced =
    tx.keeps_rule("a survey stays in force until a sealed one cites it", only_replaced)
  proved require kept_only_replaced
}

// Nothing is lost, and nothing is made up.
fn rules_on_history(before: State, after: State, edit tx: Tx) {
  none_removed = after.surveys.all_changes(before.surveys, (_, _, new_row) => new_row is not none)
  kept_none_removed = tx.keeps_rule("no survey is removed", none_removed)
  proved require kept_none_removed

  // Naming the revision that you saw only protects you if every change moves it on.
  revision_moves = after.surveys.all_changes(before.surveys, (_, old_row, new_row) => {
    new_row is some(new_survey) and new_survey.revision - 1 == (old_row?.revision else 0)
  })

  kept_revision_moves = tx.keeps_rule("each change to a survey is a new revision", revision_moves)
  proved require kept_revision_moves

  is_recorded = after.surveys.all_changes(before.surveys, (id, _, new_row) => {
    new_row is some(new_survey) and after.revisions.get((id, new_survey.revision)) == new_survey
  })

  kept_is_recorded = tx.keeps_rule("each revision is recorded just as it is", is_recorded)
  proved require kept_is_recorded

  history_is_fixed = after.revisions.all_old_rows(before.revisions, _ => false)
  kept_history_is_fixed = tx.keeps_rule("a past revision never changes", history_is_fixed)
  proved require kept_history_is_fixed

  history_is_true = after.revisions.all_changes(before.revisions, (key, _, new_row) => {
    new_row is some(new_survey)
      and new_survey.revision == key.1
      and after.surveys.get(key.0) == new_survey
  })

  kept_history_is_true = tx.keeps_rule("no revision is made up", history_is_true)
  proved require kept_history_is_true
}

// Who takes each step. A seal's stamp is under seals, and a correction's is under names.
fn rules_on_stamps(before: State, after: State, edit tx: Tx) {
  by_own_hand = after.surveys.all_changes(before.surveys, (_, old_row, new_row) => {
    new_survey = new_row else return true
    Survey { opened, fieldwork, description, sent_back, withdrawal, .. } = new_survey
    (opened == old_row?.opened or before.is_own_stamp(tx, opened, [:field_crew, :surveyor]))
      and (fieldwork == old_row?.fieldwork or before.is_own_stamp(tx, fieldwork?.by, [:field_crew]))
      and (description == old_row?.description
        or before.is_own_stamp(tx, description?.by, [:drafter]))
      and (sent_back == old_row?.sent_back
        or before.is_own_stamp(tx, sent_back?.by, [:checker, :surveyor]))
      and (withdrawal == old_row?.withdrawal
        or before.is_own_stamp(tx, withdrawal?.by, [:surveyor]))
  })

  kept_by_own_hand =
    tx.keeps_rule("each step is stamped by its sender, who has the duty", by_own_hand)
  proved require kept_by_own_hand

  by_checker = after.surveys.all_new_values(
    before.surveys,
    new_survey => new_survey.check,
    check => before.is_own_stamp(tx, check?.by, [:checker]),
  )

  kept_by_checker = tx.keeps_rule("a checker resolves differences in their own name", by_checker)
  proved require kept_by_checker

  // Work that's cleared takes its stamp with it, so `by_own_hand` doesn't see who did that.
  only_sent_back = after.surveys.all_changes(before.surveys, (_, old_row, new_row) => {
    new_survey = new_row else return true
    is_cleared = (old_row?.fieldwork is not none and new_survey.fieldwork is none)
      or (old_row?.description is not none and new_survey.description is none)
      or (old_row?.check is not none and new_survey.check is none)

    not is_cleared
      or (new_survey.sent_back is some(sent)
        and before.is_own_stamp(tx, sent.by, [:checker, :surveyor]))
  })

  kept_only_sent_back = tx.keeps_rule("work is cleared only by sending it back", only_sent_back)
  proved require kept_only_sent_back
}

// What a loop is judged by, and what a check is of.
fn rules_on_verdicts(before: State, after: State, edit tx: Tx) {
  set_by_surveyor = after.tolerance == before.tolerance
    or (before.people.get(tx.user_id) is some(person) and person.duties.has(:surveyor))

  kept_set_by_surveyor = tx.keeps_rule("only a surveyor sets the tolerance", set_by_surveyor)
  proved require kept_set_by_surveyor

  by_firms_tolerance = after.surveys.all_changes(before.surveys, (_, old_row, new_row) => {
    work = new_row?.fieldwork else return true
    old_row?.fieldwork == work or work.traverse.closure.tolerance == before.tolerance
  })

  kept_by_firms_tolerance =
    tx.keeps_rule("a new loop is judged by the firm's tolerance", by_firms_tolerance)
  proved require kept_by_firms_tolerance

  // Otherwise one draft's resolutions could pass for another's with as many differences.
  check_fixes_draft = after.surveys.all_changes(before.surveys, (_, old_row, new_row) => {
    new_survey = new_row else return true
    new_survey.check is none
      or (new_survey.description == old_row?.description
        and new_survey.fieldwork == old_row?.fieldwork)
  })

  kept_check_fixes_draft =
    tx.keeps_rule("a loop and its description can't change under a check", check_fixes_draft)
  proved require kept_check_fixes_draft
}

// A survey's name may be corrected, but the unit and the citation that came with it may not.
fn rules_on_names(before: State, after: State, edit tx: Tx) {
  // The unit is what a description was read in, and the citation is what a seal replaces.
  same_subject = after.surveys.all_changes(before.surveys, (_, old_row, new_row) => {
    old_survey = old_row else return true
    new_row is some(new_survey)
      and new_survey.unit == old_survey.unit
      and new_survey.replaces == old_survey.replaces
  })

  kept_same_subject = tx.keeps_rule("a survey keeps its unit and citation", same_subject)
  proved require kept_same_subject

  only_corrected = after.surveys.all_changes(before.surveys, (_, old_row, new_row) => {
    new_survey = new_row else return true
    old_survey = old_row else return new_survey.renamed is none
    if new_survey.parcel == old_survey.parcel { return new_survey.renamed == old_survey.renamed }
    new_survey.renamed is some(renamed)
      and renamed.from == old_survey.parcel
      and before.is_own_stamp(tx, renamed.by, [:field_crew, :surveyor])
  })

  kept_only_corrected =
    tx.keeps_rule("a survey shows who last changed its name, and from what", only_corrected)
  proved require kept_only_corrected

  work_is_untouched = after.surveys.all_changes(before.surveys, (_, old_row, new_row) => {
    (some(old_survey), some(new_survey)) = (old_row, new_row) else return true
    new_survey.parcel == old_survey.parcel or new_survey.is_renamed_copy_of(old_survey)
  })

  kept_work_is_untouched =
    tx.keeps_rule("correcting a name changes nothing else", work_is_untouched)
  proved require kept_work_is_untouched
}
