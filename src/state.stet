// The stored data, and the rules that every change to it has to pass.
import server/saved_state { Tx }
import server/store
import ./closure { Tolerance }
import ./person { Person }
import ./survey { Survey }

pub const admin_role = 1

pub type State {
  pub tolerance: Tolerance = 10_000,
  pub people: store.Table<Text, Person> = store.Table(),  // by member id
  pub surveys: store.Table<Text, Survey> = store.Table(),
  // each survey as it has ever been
  pub revisions: store.Table<(Text, Int), Survey> = store.Table(),
}

pub State is store.Tables

pub const database = saved_state.Database<State>.new()

pub fn State.save(edit self, id: Str, survey: Survey) {
  @surveys.put(id, survey)
  @revisions.insert((id, survey.revision), survey)
}

pub State is saved_state.Stored {
  keeps_members = true

  fn rules(before: State, after: State, edit tx: Tx) {
    // A new table won't compile until it's listed here.
    State { tolerance: _, people, surveys, revisions } = after

    by_admin = people.all_changes(before.people, (_, _, _) => tx.role >= admin_role)
    tx.guard_rule("only the admin gives duties", by_admin)

    none_removed = surveys.all_changes(before.surveys, (_, _, survey) => survey is not none)
    tx.guard_rule("no survey is removed", none_removed)

    seals_are_final = surveys.all_old_rows(before.surveys, survey => survey.seal is none)
    tx.guard_rule("a sealed survey never changes", seals_are_final)

    by_surveyor = surveys.all_changes(before.surveys, (_, _, survey) => {
      seal = survey?.seal else return true
      seal.by.person == tx.user_id and before.people.get(tx.user_id)?.license == seal.license
    })

    tx.guard_rule("a surveyor seals in their own name, under their own license", by_surveyor)

    seals_what_was_checked = surveys.all_changes(before.surveys, (_, was, now) => {
      survey = now else return true
      survey.seal is none or (was is some(checked) and survey.is_sealed_copy_of(checked))
    })

    tx.guard_rule("what's sealed is just what was checked", seals_what_was_checked)

    by_checker = surveys.all_new_values(
      before.surveys,
      survey => survey.check,
      check => {
        check is none
          or (before.people.get(tx.user_id) is some(person) and person.duties.has(:checker))
      },
    )

    tx.guard_rule("only a checker resolves differences", by_checker)

    history_is_fixed = revisions.all_old_rows(before.revisions, _ => false)
    tx.guard_rule("a past revision never changes", history_is_fixed)
  }
}
