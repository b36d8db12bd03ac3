// The stored data, and the rules that every change to it has to pass.
import server/saved_state { Tx }
import server/store
import ./closure { Tolerance }
import ./parcel_name { namesake_key, parcel_key }
import ./person { Duty, Person }
import ./survey { Stamp, Survey }

pub const admin_role = 1

pub data SurveyIndexes {
  parcel: store.Index<Text>,
  stage: store.Index<Text>,
  replaced: store.Index<Text>,
}

pub SurveyIndexes is store.Indexes<Text, Survey> {
  fn add_keys(edit self, _id: Text, survey: Survey) {
    @parcel.add(namesake_key(survey.parcel))
    @stage.add(survey.stage().name)

    // Several surveys may cite the same one, but only one of them can be sealed.
    if survey.seal is not none and survey.replaces is some(cited) { @replaced.add_unique(cited) }
  }
}

pub type State {
  pub tolerance: Tolerance = 10_000,
  pub people: store.Table<Text, Person> = store.Table(),  // by member id
  // The admin who handed out each person's latest code. Earlier builds didn't record that.
  pub inviters: store.Table<Text, Text> = store.Table(),
  pub surveys: store.Table<Text, Survey, store.InMemory, SurveyIndexes> = store.Table(),
  pub in_force: store.Table<Text, Text> = store.Table(),  // the last sealed survey, by parcel key
  // Each survey as it has ever been, by id and revision.
  pub revisions: store.Table<(Text, Int), Survey> = store.Table(),
}

pub State is store.Tables

pub const database = saved_state.Database<State>.new()

pub fn State.save(edit self, id: Str, survey: Survey) {
  require not @revisions.has((id, survey.revision))

  @surveys.put(id, survey)
  @revisions.insert((id, survey.revision), survey)
  if survey.seal is not none { @in_force.put(parcel_key(survey.parcel), id) }
}

// Whether the survey cites the one that's in force for its parcel, or neither exists.
pub fn State.has_right_citation(self, survey: Survey) -> Bool {
  @in_force.get(parcel_key(survey.parcel)) == survey.replaces
}

pub fn State.has_sealed_namesake(self, parcel: Str) -> Bool {
  for row in @surveys.all_with_key(it => it.parcel, namesake_key(parcel)) {
    if row.value().seal is not none { return true }
  }

  false
}

pub fn State.replacement_of(self, id: Str) -> Text? {
  @surveys.find(it => it.replaced, id).map(found => found.0)
}

// Whether the stamp, if any, has this change's sender and time, and they have one of the duties.
// It doesn't ask src/access.stet, so that a slip there can't get past the rules too.
fn State.is_own_stamp(self, tx: Tx, stamp: Stamp?, duties: [Duty]) -> Bool {
  by = stamp else return true
  sender = @people.get(tx.user_id) else return false
  by.person == tx.user_id and by.at == tx.now and duties.any(duty => sender.duties.has(duty))
}

pub State is saved_state.Stored {
  keeps_members = true

  fn rules(before: State, after: State, edit tx: Tx) {
    // A new table won't compile until it's listed here.
    State { tolerance, people, inviters, surveys, in_force, revisions } = after

    by_admin = people.all_changes(before.people, (_, _, _) => tx.role >= admin_role)
    tx.guard_rule("only the admin gives duties", by_admin)

    by_inviter = inviters.all_changes(before.inviters, (_, _, inviter) => inviter == tx.user_id)
    kept_by_inviter = tx.keeps_rule("an invitation is recorded as its sender's", by_inviter)
    proved require kept_by_inviter

    none_removed = surveys.all_changes(before.surveys, (_, _, survey) => survey is not none)
    kept_none_removed = tx.keeps_rule("no survey is removed", none_removed)
    proved require kept_none_removed

    seals_are_final = surveys.all_old_rows(before.surveys, survey => survey.seal is none)
    kept_seals_are_final = tx.keeps_rule("a sealed survey never changes", seals_are_final)
    proved require kept_seals_are_final

    by_surveyor = surveys.all_changes(before.surveys, (_, _, survey) => {
      seal = survey?.seal else return true
      before.is_own_stamp(tx, seal.by, [:surveyor])
        and before.people.get(tx.user_id)?.license == seal.license
    })

    kept_by_surveyor =
      tx.keeps_rule("a surveyor seals in their own name, under their own license", by_surveyor)
    proved require kept_by_surveyor

    seals_what_was_checked = surveys.all_changes(before.surveys, (_, was, now) => {
      survey = now else return true
      survey.seal is none or (was is some(checked) and survey.is_sealed_copy_of(checked))
    })

    kept_seals_what_was_checked =
      tx.keeps_rule("what's sealed is just what was checked", seals_what_was_checked)
    proved require kept_seals_what_was_checked

    by_checker = surveys.all_new_values(
      before.surveys,
      survey => survey.check,
      check => before.is_own_stamp(tx, check?.by, [:checker]),
    )

    kept_by_checker = tx.keeps_rule("a checker resolves differences in their own name", by_checker)
    proved require kept_by_checker

    cites_the_last = surveys.all_changes(before.surveys, (id, _, now) => {
      survey = now else return true
      survey.seal is none
        or (before.has_right_citation(survey) and in_force.get(parcel_key(survey.parcel)) == id)
    })

    kept_cites_the_last = tx.keeps_rule(
      "a newly sealed survey cites the one in force, and takes its place",
      cites_the_last,
    )
    proved require kept_cites_the_last

    only_replaced = in_force.all_changes(before.in_force, (parcel, was, now) => {
      id = now else return false
      survey = surveys.get(id) else return false
      survey.seal is not none and survey.replaces == was and parcel_key(survey.parcel) == parcel
    })

    kept_only_replaced =
      tx.keeps_rule("a survey stays in force until a sealed one cites it", only_replaced)
    proved require kept_only_replaced

    // Naming the revision that you saw only protects you if every change moves it on.
    revision_moves = surveys.all_changes(before.surveys, (_, was, now) => {
      now is some(later) and later.revision - 1 == (was?.revision else 0)
    })

    kept_revision_moves = tx.keeps_rule("each change to a survey is a new revision", revision_moves)
    proved require kept_revision_moves

    history_is_fixed = revisions.all_old_rows(before.revisions, _ => false)
    kept_history_is_fixed = tx.keeps_rule("a past revision never changes", history_is_fixed)
    proved require kept_history_is_fixed

    is_recorded = surveys.all_changes(before.surveys, (id, _, now) => {
      now is some(survey) and revisions.get((id, survey.revision)) == survey
    })

    kept_is_recorded = tx.keeps_rule("each revision is recorded just as it is", is_recorded)
    proved require kept_is_recorded

    history_is_true = revisions.all_changes(before.revisions, (key, _, now) => {
      now is some(survey) and survey.revision == key.1 and surveys.get(key.0) == survey
    })

    kept_history_is_true = tx.keeps_rule("no revision is made up", history_is_true)
    proved require kept_history_is_true

    by_own_hand = surveys.all_changes(before.surveys, (_, was, now) => {
      survey = now else return true
      Survey { opened, fieldwork, description, sent_back, withdrawal, .. } = survey
      (opened == was?.opened or before.is_own_stamp(tx, opened, [:field_crew, :surveyor]))
        and (fieldwork == was?.fieldwork or before.is_own_stamp(tx, fieldwork?.by, [:field_crew]))
        and (description == was?.description
          or before.is_own_stamp(tx, description?.by, [:drafter]))
        and (sent_back == was?.sent_back
          or before.is_own_stamp(tx, sent_back?.by, [:checker, :surveyor]))
        and (withdrawal == was?.withdrawal or before.is_own_stamp(tx, withdrawal?.by, [:surveyor]))
    })

    kept_by_own_hand =
      tx.keeps_rule("each step is stamped by its sender, who has the duty", by_own_hand)
    proved require kept_by_own_hand

    // Work that's cleared takes its stamp with it, so the last rule doesn't see who did that.
    only_sent_back = surveys.all_changes(before.surveys, (_, was, now) => {
      survey = now else return true
      is_cleared = (was?.fieldwork is not none and survey.fieldwork is none)
        or (was?.description is not none and survey.description is none)
        or (was?.check is not none and survey.check is none)

      not is_cleared
        or (survey.sent_back is some(sent)
          and before.is_own_stamp(tx, sent.by, [:checker, :surveyor]))
    })

    kept_only_sent_back = tx.keeps_rule("work is cleared only by sending it back", only_sent_back)
    proved require kept_only_sent_back

    // Otherwise one draft's resolutions could pass for another's with as many differences.
    check_fixes_draft = surveys.all_changes(before.surveys, (_, was, now) => {
      survey = now else return true
      survey.check is none
        or (survey.description == was?.description and survey.fieldwork == was?.fieldwork)
    })

    kept_check_fixes_draft =
      tx.keeps_rule("a loop and its description can't change under a check", check_fixes_draft)
    proved require kept_check_fixes_draft

    // The unit is what a description was read in, and the citation is what a seal replaces.
    same_subject = surveys.all_changes(before.surveys, (_, was, now) => {
      earlier = was else return true
      now is some(later) and later.unit == earlier.unit and later.replaces == earlier.replaces
    })

    kept_same_subject = tx.keeps_rule("a survey keeps its unit and citation", same_subject)
    proved require kept_same_subject

    only_corrected = surveys.all_changes(before.surveys, (_, was, now) => {
      survey = now else return true
      earlier = was else return survey.renamed is none
      if survey.parcel == earlier.parcel { return survey.renamed == earlier.renamed }
      survey.renamed is some(renamed)
        and renamed.from == earlier.parcel
        and before.is_own_stamp(tx, renamed.by, [:field_crew, :surveyor])
    })

    kept_only_corrected =
      tx.keeps_rule("a survey shows who last changed its name, and from what", only_corrected)
    proved require kept_only_corrected

    work_is_untouched = surveys.all_changes(before.surveys, (_, was, now) => {
      (some(earlier), some(survey)) = (was, now) else return true
      survey.parcel == earlier.parcel or survey.is_renamed_copy_of(earlier)
    })

    kept_work_is_untouched =
      tx.keeps_rule("correcting a name changes nothing else", work_is_untouched)
    proved require kept_work_is_untouched

    by_firms_tolerance = surveys.all_changes(before.surveys, (_, was, now) => {
      work = now?.fieldwork else return true
      was?.fieldwork == work or work.traverse.closure.tolerance == before.tolerance
    })

    kept_by_firms_tolerance =
      tx.keeps_rule("a new loop is judged by the firm's tolerance", by_firms_tolerance)
    proved require kept_by_firms_tolerance

    set_by_surveyor = tolerance == before.tolerance
      or (before.people.get(tx.user_id) is some(person) and person.duties.has(:surveyor))

    kept_set_by_surveyor = tx.keeps_rule("only a surveyor sets the tolerance", set_by_surveyor)
    proved require kept_set_by_surveyor
  }
}
