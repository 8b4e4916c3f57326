// A team, as it's saved.
import server/saved_state { Tx }
import server/store

// A form shows the message that follows each `where`.
pub type TeamName = Text
  where not it.is_blank() and it.char_count() <= 60, "Enter a name of up to 60 characters."

pub type GraceDays = Int where 1 <= it <= 90, "Choose from 1 to 90 days."
pub type SponsorshipLimit = Int where 1 <= it <= 10, "Choose from 1 to 10 sponsorships."
pub type WorkLimit = Int where 1 <= it <= 10, "Choose from 1 to 10 tasks."
pub type QuietDays = Int where 1 <= it <= 90, "Choose from 1 to 90 days."

// What the lead decides. `limit` is how many tasks each member may sponsor at a time, and
// `work_limit` how many they may have in progress. An earlier release's teams get the defaults.
pub data Settings {
  name: TeamName,
  grace_days: GraceDays,
  limit: SponsorshipLimit,
  work_limit: WorkLimit = 3,
  quiet_days: QuietDays = 14,
}

// `invitation_code` is the secret in the link to join, and is none while there's no link. It's
// private so that no mutation can choose one, which a removed member might know or guess.
pub type Team {
  pub settings: Settings,
  pub lead_id: Text,
  pub members: Set<Text>,
  invitation_code: Text? = none,
} where members.has(lead_id)

pub Team is store.Row

pub fn Team.new(settings: Settings, lead_id: Str) -> Team {
  var members = Set<Text>()
  members.add(lead_id)
  Team { settings, lead_id, members }
}

// The claim in main.stet says who may call this.
pub fn Team.code(self) -> Text? { @invitation_code }

pub fn Team.renew_link(edit self, edit tx: Tx) {
  claim last Tx.new_id returned code and @invitation_code == some(code)

  @invitation_code = tx.new_id()
}

pub fn Team.turn_off_link(edit self) { @invitation_code = none }
