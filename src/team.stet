// A team, as it's saved.

// A form shows the message that follows each `where`.
pub type TeamName = Text
  where not it.is_blank() and it.char_count() <= 60, "Enter a name of up to 60 characters."

pub type GraceDays = Int where 1 <= it <= 90, "Choose from 1 to 90 days."
pub type SponsorshipLimit = Int where 1 <= it <= 10, "Choose from 1 to 10 sponsorships."

// What the lead decides. `limit` is how many tasks each member may sponsor at a time.
pub data Settings { name: TeamName, grace_days: GraceDays, limit: SponsorshipLimit }

// `invitation_code` is the secret in the link to join, and is none while there's no link.
pub data Team {
  settings: Settings,
  lead_id: Text,
  members: Set<Text>,
  invitation_code: Text? = none,
} where members.has(lead_id)
