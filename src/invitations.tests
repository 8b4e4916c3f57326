import test_tabs { css, open_tab }
import server/scenarios { anonymous }
import ./account { join_by_form, joined }
import ./crew { Crew, new_code }
import ./main { play }

with scenarios

test "a newcomer follows the lead's link, creates an account, and joins" with test_tabs {
  play(() => {
    web = Crew()
    lead = web.ann.open_tab("/teams/{web.id}/members")
    lead.click("Turn off")
    lead.click("Make a link")
    lead.click("Copy")
    link = lead.value("Invitation link")
    expect lead.copied() == link and link.starts_with("http")

    newcomer = open_tab("/join/{link.cut_text("/join/").1 else ""}")
    join_by_form(newcomer, "Di")
    expect newcomer.is_visible("Led by Ann · 3 members")
    expect newcomer.has_text(
      css("main"),
      "has 7 days to find a sponsor, and each person can sponsor 2",
    )
    newcomer.click("Join the team")
    expect web.bo.send(Server.teams.one(web.id)).member_names == ["Ann", "Bo", "Cy", "Di"]
  })
}

test "a link stops working once it's replaced or turned off" {
  play(() => {
    (web, di) = (Crew(), joined("Di"))
    second = new_code(web.ann, web.id)
    expect di.send(Server.invitations.accept(web.id, web.code)) fails e
      and e.message == "This invitation link no longer works. Ask the team's lead for a new one."
    web.ann.send(Server.invitations.turn_off(web.id))
    for code in [second, ""] {
      expect di.send(Server.invitations.preview(web.id, code)) fails e and e.kind is :not_found
      expect di.send(Server.invitations.accept(web.id, code)) fails e and e.kind is :not_found
    }
  })
}

test "only the lead sees or changes the link" with test_tabs {
  play(() => {
    web = Crew()
    expect web.bo.send(Server.invitations.current_code(web.id)) fails e and e.kind is :forbidden
    expect web.bo.send(Server.invitations.renew(web.id)) fails e and e.kind is :forbidden
    expect web.bo.send(Server.invitations.turn_off(web.id)) fails e and e.kind is :forbidden
    tab = web.bo.open_tab("/teams/{web.id}/members")
    expect not tab.is_visible("Invite people") and not tab.received_text().contains(web.code)
  })
}
