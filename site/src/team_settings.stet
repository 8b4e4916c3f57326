// What the screens that show or edit a team's settings share.
import editing { Draft }
import ../../src/teams { Settings }
import ./layout { Field }

// Any other attributes are for the field with the team's name.
pub view SettingsFields(edit draft: Draft<Settings>, ...Field) {
  <Field label="Team name" value={edit @draft.name} required .../>
  <Field
    label="Days of grace for a new task"
    type="number"
    value={edit @draft.grace_days}
    required
  />
  <Field label="Sponsorships for each person" type="number" value={edit @draft.limit} required/>
  <Field
    label="Tasks in progress for each person"
    type="number"
    value={edit @draft.work_limit}
    required
  />
  <Field
    label="Quiet days before work stalls"
    type="number"
    value={edit @draft.quiet_days}
    required
  />
}

pub fn work_rules(settings: Settings) -> Text {
  limit = settings.work_limit.with_noun("task", "tasks")
  period = settings.quiet_days.with_noun("quiet day", "quiet days")
  "The work limit is {limit} each, and work stalls after {period}."
}
