// One survey of one parcel, and the steps that take it from the field to its seal. Each step
// returns the next revision, or fails with what to tell its sender.
import error
import json { Json }
import server/store
import ./area
import ./closure { Tolerance }
import ./comparison { Difference, accounts_for, all_differences }
import ./description
import ./leg { Legs, Unit }
import ./legibility { is_written }
import ./parcel_name { Parcel }
import ./person { License }
import ./traverse { Traverse, is_sound, judge }

pub type Reason = Text where 1 <= it.size <= 1_000 and is_written(it)

// Who did something, and when. The name is the one that they had then.
pub data Stamp is Json { person: Text, name: Text, at: Moment }

pub data Fieldwork is Json { traverse: Traverse, by: Stamp }

pub type Wording = Text where it.size <= 500_000

// `traverse` is the boundary that someone who followed the text would walk.
pub data Description is Json {
  text: Wording,
  traverse: Traverse,
  differences: List<Difference>,
  by: Stamp,
}

// Why the description is right to differ from the measurements at that difference.
pub data Resolution is Json { difference: Int, reason: Reason }

pub data Check is Json { resolutions: List<Resolution>, by: Stamp }

pub type Desk = field | drafter

pub data SentBack is Json { to: Desk, reason: Reason, by: Stamp }

pub data Seal is Json { license: License, by: Stamp }

pub data Withdrawal is Json { reason: Reason, by: Stamp }

// `from` is the name that the survey had just before.
pub data Renamed is Json { from: Parcel, by: Stamp }

pub type Survey {
  pub readonly parcel: Parcel,
  pub readonly unit: Unit,
  pub readonly replaces: Text?,  // the id of the sealed survey that this one cites
  pub readonly opened: Stamp,
  pub readonly revision: Int = 1,
  pub readonly fieldwork: Fieldwork? = none,
  pub readonly description: Description? = none,
  pub readonly check: Check? = none,
  pub readonly seal: Seal? = none,
  pub readonly withdrawal: Withdrawal? = none,
  pub readonly sent_back: SentBack? = none,  // shown until the next check
  pub readonly renamed: Renamed? = none,     // the latest correction of `parcel`
}
  // Nothing is built on a loop that has to go back to the field.
  claim if @description is not none { @fieldwork is some(work) and work.traverse.passes() }
  // A description's differences leave nothing out, and it's held to the same tolerance as its loop.
  claim if @description is some(draft) and @fieldwork is some(work) {
    accounts_for(draft.differences, work.traverse.legs, draft.traverse.legs)
      and draft.traverse.closure.tolerance == work.traverse.closure.tolerance
  }
  // A checked description closes, and has a resolution for each difference.
  claim if @check is some(check) {
    @description is some(draft)
      and draft.traverse.passes()
      and draft.is_resolved_by(check.resolutions)
  }
  claim if @seal is not none { @check is not none and @withdrawal is none }

pub Survey is Json, store.Row

pub fn Survey.new(parcel: Parcel, unit: Unit, replaces: Text?, opened: Stamp) -> Survey {
  Survey { parcel, unit, replaces, opened }
}

// The work that a survey is waiting for, if any.
pub type Stage = field | drafting | checking | sealing | sealed | withdrawn

fn Survey.has_accepted_loop(self) -> Bool { @fieldwork is some(work) and work.traverse.passes() }

pub fn Survey.stage(self) -> Stage {
  if @seal is not none { return :sealed }
  if @withdrawal is not none { return :withdrawn }
  if @check is not none { return :sealing }
  if @description is not none { return :checking }
  if @has_accepted_loop() { :drafting } else { :field }
}

fn Survey.wrong_stage(self) -> error.Error {
  error.conflict("that can't be done while the survey's stage is {@stage()}", code: "wrong_stage")
}

pub fn Survey.measured(self, legs: Legs, tolerance: Tolerance, by: Stamp) -> Survey {
  claim succeeds == (@stage() is :field)
  claim if succeeds {
    result.fieldwork is some(work) and work.traverse.legs == legs
  }

  claim if succeeds {
    result.stage() == if is_sound(legs, tolerance) { Stage.drafting } else { Stage.field }
  }

  if @stage() is not :field { fail @wrong_stage() }
  fieldwork = Fieldwork { traverse: judge(legs, tolerance), by }
  Survey { ..self, revision: @revision + 1, fieldwork }
}

// The drafter sees the differences at once, and may redraft until the description is checked.
pub fn Survey.described(self, text: Wording, by: Stamp) -> Survey {
  claim succeeds == (@stage() is :drafting | :checking and description.parse(text, @unit) returns _)

  // What's compared and judged is what the stored text says.
  claim if succeeds {
    result.fieldwork == @fieldwork
      and @fieldwork is some(work)
      and result.description is some(draft)
      and draft.text == text
      and description.parse(text, @unit) returns written
      and draft.traverse.legs == written.courses
      and draft.differences == all_differences(
        work.traverse.legs,
        work.traverse.area else area.of(work.traverse.legs),
        written.courses,
        written.area,
      )
      and draft.traverse.passes() == is_sound(written.courses, work.traverse.closure.tolerance)
  }

  if @stage() is not (:drafting | :checking) { fail @wrong_stage() }
  measured = (@fieldwork else panic("it has left the field")).traverse
  written = description.parse(text, @unit) catch e { fail unreadable(e) }

  // A loop that was stored before there were areas has none.
  enclosed = measured.area else area.of(measured.legs)
  draft = Description {
    text,
    traverse: judge(written.courses, measured.closure.tolerance),
    differences: all_differences(measured.legs, enclosed, written.courses, written.area),
    by,
  }

  Survey { ..self, revision: @revision + 1, description: draft }
}

fn unreadable(e: description.Unreadable) -> error.Error {
  refusal = match e.course {
    some(course) => error.new(422, "course {course}: {e.problem.advice}", code: "unreadable")
    none => error.new(422, "the description: {e.problem.advice}", code: "unreadable")
  }

  bearing = e.bearing else return refusal
  error.with_sentence(refusal, `This reads as a bearing: {quote}`, [("quote", bearing)])
}

// Whether there's one resolution for each difference, in order.
fn Description.is_resolved_by(self, resolutions: [Resolution]) -> Bool {
  resolutions.size == @differences.size
    and every at in 0..resolutions.size { resolutions[at].difference == at + 1 }
}

// A survey is checked even if it has no differences, since a person has to read its monuments.
pub fn Survey.checked(self, resolutions: [Resolution], by: Stamp) -> Survey {
  // Every reason that's stored is one that the checker gave for that difference.
  claim if succeeds {
    result.check is some(check) and is_permutation(check.resolutions, resolutions)
  }

  claim if @stage() is :checking
      and @description is some(draft)
      and draft.traverse.passes()
      and draft.is_resolved_by(resolutions) {
    succeeds
  }

  if @stage() is not :checking { fail @wrong_stage() }
  draft = @description else panic("it has been described")
  if not draft.traverse.passes() {
    fail error.conflict(
      "the boundary as it's written misses or crosses itself",
      code: "bad_boundary",
    )
  }

  in_order = resolutions.sorted_by(resolution => resolution.difference)
  if not draft.is_resolved_by(in_order) {
    count = draft.differences.size
    fail error.conflict(
      "give one resolution for each difference ({count} in all)",
      code: "unresolved",
    )
  }

  check = Check { resolutions: in_order, by }
  Survey { ..self, revision: @revision + 1, check, sent_back: none }
}

// All that was built on the doubted work has to be done again.
pub fn Survey.returned(self, sent_back: SentBack) -> Survey {
  claim if succeeds {
    result.stage() == if sent_back.to is :field { Stage.field } else { Stage.drafting }
  }

  if not can_return(@stage(), sent_back.to) { fail @wrong_stage() }
  fieldwork = if sent_back.to is :field { none } else { @fieldwork }
  Survey { ..self, revision: @revision + 1, fieldwork, description: none, check: none, sent_back }
}

table can_return(stage: Stage, to: Desk) -> Bool {
  :checking or :sealing | _      => true
  :drafting             | :field => true
  _                     | _      => false
}

pub fn Survey.sealed(self, seal: Seal) -> Survey {
  claim succeeds == (@stage() is :sealing)

  if @stage() is not :sealing { fail @wrong_stage() }
  Survey { ..self, revision: @revision + 1, seal }
}

// Whether this is `old_survey` with a seal on it, and with nothing else changed.
pub fn Survey.is_sealed_copy_of(self, old_survey: Survey) -> Bool {
  old_survey.stage() is :sealing
    and @seal is not none
    and self == Survey { ..old_survey, revision: @revision, seal: @seal }
}

// Corrects a mistyped name.
pub fn Survey.renamed_to(self, parcel: Parcel, by: Stamp) -> Survey {
  claim succeeds == (@seal is none and @withdrawal is none and parcel != @parcel)
  claim if succeeds { result.stage() == @stage() }

  if @stage() is :sealed | :withdrawn { fail @wrong_stage() }
  if parcel == @parcel { fail error.bad_request("the survey already has that name") }
  Survey { ..self, revision: @revision + 1, parcel, renamed: Renamed { from: @parcel, by } }
}

// Whether this is `old_survey` with nothing changed but its name and the record of that.
pub fn Survey.is_renamed_copy_of(self, old_survey: Survey) -> Bool {
  self == Survey { ..old_survey, revision: @revision, parcel: @parcel, renamed: @renamed }
}

// Ends a survey that won't be sealed, as when a rival was sealed first.
pub fn Survey.withdrawn(self, withdrawal: Withdrawal) -> Survey {
  if @stage() is :sealed | :withdrawn { fail @wrong_stage() }
  Survey { ..self, revision: @revision + 1, withdrawal }
}
