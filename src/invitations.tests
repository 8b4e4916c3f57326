import calls { Edit, Seen }
import test_tabs { BrowserTab, css, open_tab }
import server/scenarios { anonymous }
import ./account { join_by_form, joined }
import ./crew { Crew, new_code, start_team }
import ./main { play }
import ./roster
import ./backlog
import ./tasks
import ./history

with scenarios

test "a newcomer follows the lead's link, creates an account, and joins" with test_tabs {
  play(() => {
    web = Crew()
    lead = web.ann.open_tab("/teams/{web.id}/members")
    lead.click("Turn off")
    lead.click("Make a link")
    lead.click("Copy")
    link = lead.value("Invitation link")
    expect lead.copied() == link and link.starts_with("http")

    newcomer = open_tab(link_path(lead))
    join_by_form(newcomer, "Di")
    expect newcomer.is_visible("Led by Ann · 3 members")
    expect newcomer.has_text(
      css("main"),
      "has 7 days to find a sponsor, and each person can sponsor 2",
    )
    newcomer.click("Join the team")
    expect web.bo.send(Server.teams.one(web.id)).member_names == ["Ann", "Bo", "Cy", "Di"]
  })
}

test "a link stops working once it's replaced or turned off" {
  play(() => {
    (web, di) = (Crew(), joined("Di"))
    second = new_code(web.ann, web.id)
    expect di.send(Server.invitations.accept(web.id, web.code)) fails e
      and e.message == "This invitation link no longer works. Ask the team's lead for a new one."
    web.ann.send(Server.invitations.turn_off(web.id))
    for code in [second, ""] {
      expect di.send(Server.invitations.preview(web.id, code)) fails e and e.kind is :not_found
      expect di.send(Server.invitations.accept(web.id, code)) fails e and e.kind is :not_found
    }
  })
}

test "a member who opens a replaced link is refused, and the new one leads them to the team"
    with test_tabs {
  play(() => {
    web = Crew()
    lead = web.ann.open_tab(web.path("/members"))
    old_path = link_path(lead)
    lead.click("Replace")

    bo = web.bo.open_tab(old_path)
    expect bo.has_text(css("h1"), "This invitation link no longer works.")
    bo.visit(link_path(lead))
    expect bo.has_text(
      css("main"),
      "The work limit is 2 tasks each, and work stalls after 5 quiet days.",
    )
    expect bo.is_visible("You're already on this team.") and not bo.is_visible("Join the team")
    bo.click("Open the team")
    expect bo.address() == web.path() and bo.texts(css("h1")) == ["Backlog"]
  })
}

fn link_path(lead: BrowserTab) -> Text {
  "/join/{lead.value("Invitation link").cut_text("/join/").1 else ""}"
}

test "nothing that the team does later lets a removed member back in" {
  play(() => {
    web = Crew()
    (bo_id, cy_id) = (web.id_of("Bo"), web.id_of("Cy"))
    web.ann.send(Server.roster.remove(web.id, bo_id, Seen.of(0)))
    _ = web.ann.send(web.change_settings(it => it.limit = 5))
    web.ann.send(Server.roster.pass_lead(web.id, cy_id))
    web.ann.send(Server.roster.leave(web.id, Seen.of(0)))
    expect web.cy.send(Server.invitations.current_code(web.id)) is none

    _ = new_code(web.cy, web.id)
    for guess in [web.code, web.id, bo_id, cy_id, ""] {
      expect web.bo.send(Server.invitations.accept(web.id, guess)) fails e and e.kind is :not_found
    }
  })
}

test "one team's link doesn't open another" {
  play(() => {
    web = Crew()
    (ops, _) = start_team(web.ann, Settings { name: "Ops", grace_days: 7, limit: 1 })
    expect web.bo.send(Server.invitations.accept(ops, web.code)) fails e and e.kind is :not_found
  })
}

test "no reply or refusal that a member gets has the code in it" {
  play(() => {
    web = Crew()
    (id, bo, search, cy_id) = (web.id, web.bo, web.add("Search"), web.id_of("Cy"))
    bo.send(web.sponsor(search))
    answers = [
      bo.post_call(Server.teams.mine()),
      bo.post_call(Server.teams.one(id)),
      bo.post_call(Server.roster.members(id)),
      bo.post_call(Server.backlog.live_tasks(id)),
      bo.post_call(Server.tasks.one(id, search)),
      bo.post_call(Server.history.of_task(id, search)),
    ]
    refusals = [
      bo.post_call(Server.invitations.current_code(id)),
      bo.post_call(Server.invitations.renew(id)),
      bo.post_call(Server.invitations.turn_off(id)),
      bo.post_call(Server.invitations.preview(id, "a guess")),
      bo.post_call(Server.invitations.accept(id, "a guess")),
      bo.post_call(web.change_settings(_ => {})),
      bo.post_call(Server.roster.remove(id, cy_id, Seen.of(0))),
    ]
    expect answers.all(reply => reply.status() == 200)
    expect refusals.map(reply => reply.status()) == [403, 403, 403, 404, 404, 403, 403]
    expect not (answers[..] + refusals).any(reply => reply.contains(web.code))
  })
}

test "only the lead sees or changes the link" with test_tabs {
  play(() => {
    web = Crew()
    expect web.bo.send(Server.invitations.current_code(web.id)) fails e and e.kind is :forbidden
    expect web.bo.send(Server.invitations.renew(web.id)) fails e and e.kind is :forbidden
    expect web.bo.send(Server.invitations.turn_off(web.id)) fails e and e.kind is :forbidden
    tab = web.bo.open_tab("/teams/{web.id}/members")
    expect not tab.is_visible("Invite people") and not tab.received_text().contains(web.code)
  })
}
