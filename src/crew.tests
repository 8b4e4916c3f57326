// The team that most scenes begin with.
import server/scenarios { TestClient }
import ./account { joined }
import ./invitations
import ./team { GraceDays, SponsorshipLimit }
import ./teams { Settings }

// Ann is the lead.
pub data Crew { id: Text, code: Text, ann: TestClient, bo: TestClient, cy: TestClient }

pub fn Crew.new(grace_days: GraceDays = 7, limit: SponsorshipLimit = 2) -> Crew {
  (ann, bo, cy) = (joined("Ann"), joined("Bo"), joined("Cy"))
  id = ann.send(Server.teams.create(Settings { name: "Web", grace_days, limit }))
  code = new_code(ann, id)
  bo.send(Server.invitations.accept(id, code))
  cy.send(Server.invitations.accept(id, code))
  Crew { id, code, ann, bo, cy }
}

pub fn new_code(lead: TestClient, team_id: Str) -> Text {
  lead.send(Server.invitations.renew(team_id))
  lead.send(Server.invitations.current_code(team_id)) else panic("it has just been made")
}
