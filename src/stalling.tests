import calls { Edit }
import server/scenarios { day, kill, move_clock, start }
import ./crew { Crew }
import ./history
import ./main { play }
import ./task { Wording }
import ./tasks
import ./teams

with scenarios

fn move_clock_to(target: Moment) { move_clock(target - Clock.now()) }

test "only its worker's check-in puts off a stall, and a restart doesn't" {
  play(() => {
    web = Crew()
    (a, _, _, _) = web.add_four()
    web.cy.send(web.start(a))
    move_clock(day * 2)
    day_7 = Clock.now() + day * 5
    web.cy.send(web.check_in(a))

    move_clock(day * 2)
    web.cy.send(Server.history.comment(web.id, a, "Nearly there"))
    renaming = Edit.of(web.card(a).wording, Wording { title: "A2", notes: "" })
    _ = web.ann.send(Server.tasks.reword(web.id, a, renaming))
    expect web.ann.send(web.check_in(a)) fails e
      and e.message == "Only the person who is working on this can check in."

    move_clock_to(day_7 - 1s)
    expect not web.card(a).is_stalled
    move_clock(2s)
    expect web.card(a).is_stalled
    kill()
    start([])
    expect web.card(a).is_stalled
  })
}

test "a handover starts the quiet period again" {
  play(() => {
    web = Crew()
    search = web.add("Search")
    web.cy.send(web.start(search))
    move_clock(day * 6)
    web.ann.send(web.hand_over(search, "Bo"))
    expect web.card(search).pace is some(:active(_, left)) and left == day * 5
  })
}

test "only the lead sets the quiet period, from 1 to 90 days" {
  play(() => {
    web = Crew()
    raising = web.change_settings(settings => { settings.quiet_days = 90 })
    expect web.bo.send(raising) fails e and e.kind is :forbidden

    // The page wouldn't send these.
    request = web.ann.new_call(raising)
    for wrong in ["0", "91"] {
      body = request.body.replace(`"quiet_days":90`, "\"quiet_days\":{wrong}")
      expect web.ann.post(request.path, body).contains("Choose from 1 to 90 days.")
    }

    expect web.ann.send(Server.teams.one(web.id)).settings.quiet_days == 5
    expect web.ann.send(raising).quiet_days == 90
  })
}
