import server/scenarios { day, move_clock }
import ./crew { Crew }
import ./main { play }
import ./backlog
import ./invitations
import ./teams

with scenarios

// Bo alone sponsors Search, and shares Export with Cy. Both are past their grace.
fn crew_that_needs_bo() -> Crew {
  web = Crew(limit: 3)
  (search, export) = (web.add("Search"), web.add("Export"))
  web.bo.send(web.sponsor(search))
  web.bo.send(web.sponsor(export))
  web.cy.send(web.sponsor(export))
  move_clock(day * 8)
  web
}

test "someone who is removed loses their sponsorships, their access and their link" {
  play(() => {
    web = crew_that_needs_bo()
    bo_id = web.id_of("Bo")
    expect web.ann.send(Server.roster.remove(web.id, bo_id, Seen.of(0))) fails e
      and e.code == "changed_elsewhere"
    web.ann.send(Server.roster.remove(web.id, bo_id, Seen.of(1)))
    expect web.live_titles() == ["Export"]
    expect web.bo.send(Server.backlog.live_tasks(web.id)) fails e and e.kind is :not_found
    expect web.bo.send(Server.invitations.accept(web.id, web.code)) fails e and e.kind is :not_found
  })
}

test "someone who leaves and comes back holds no sponsorships" {
  play(() => {
    web = crew_that_needs_bo()
    web.bo.send(Server.roster.leave(web.id, Seen.of(1)))
    expect web.bo.send(Server.teams.mine()).is_empty()
    web.bo.send(Server.invitations.accept(web.id, web.code))
    expect web.ann.send(Server.roster.members(web.id)).map(it => it.sponsorships) == [0, 0, 1]
  })
}

test "only the lead removes people or passes on the lead, which they do before leaving" {
  play(() => {
    web = Crew()
    (ann_id, bo_id, cy_id) = (web.id_of("Ann"), web.id_of("Bo"), web.id_of("Cy"))
    only_lead = "Only the team's lead can do that."
    expect web.bo.send(Server.roster.remove(web.id, cy_id, Seen.of(0))) fails e
      and e.message == only_lead
    expect web.bo.send(Server.roster.pass_lead(web.id, bo_id)) fails e and e.message == only_lead
    expect web.ann.send(Server.roster.pass_lead(web.id, "a stranger")) fails e
      and e.kind is :invalid
    expect web.ann.send(Server.roster.remove(web.id, ann_id, Seen.of(0))) fails e
      and e.kind is :forbidden
    expect web.ann.send(Server.roster.leave(web.id, Seen.of(0))) fails e
      and e.message == "Make someone else the lead before you leave."

    web.ann.send(Server.roster.pass_lead(web.id, bo_id))
    expect web.ann.send(Server.invitations.renew(web.id)) fails e and e.message == only_lead
    web.ann.send(Server.roster.leave(web.id, Seen.of(0)))
    expect web.bo.send(Server.teams.one(web.id)).is_lead
  })
}
