import calls { ExportCall, Seen }
import extra/data_table { Query }
import server/access_test { Customer }
import server/scenarios { TestClient, anonymous, day, move_clock }
import server/two_worlds
import ./account { joined, signed_in }
import ./crew { Crew, start_team, work_seen_by }
import ./main { play }
import ./people { disable, invited }
import ./sponsoring
import ./task { Wording, Work }
import ./tasks
import ./teams { Settings }
import ./work { PuttingBack }
import ./roster
import ./history
import ./archive
import ./reset
import ./backlog

// This fails if a user can see or change what's another's, or use what's only for staff. It finds
// each export by itself. If the app is meant to share something, list that here.
test "each route keeps users apart" with scenarios {
  set_time_limit(5m)
  access_test.run(play, set_up_users, [
    :shared("/_calls/account/join"),
    :shared("/_calls/reset/*"),
    // A link works for whoever has it. invitations.tests tries the wrong ones.
    :shared("/_calls/invitations/preview"),
    :shared_input("/_calls/invitations/accept", "team_id"),
    :shared_input("/_calls/invitations/accept", "code"),
  ])
}

// The test above lets a `:shared` route send anything. This one plays a scene twice, changing only
// a secret, and fails if any route then sends an outsider something different.
test "only staff can tell what a member's email address is" with scenarios {
  set_time_limit(5m)
  two_worlds.run(play, worlds => {
    (admin, (bo, _)) = (signed_in("admin"), invited("bo"))
    _ = worlds.secretly_either(
      owner: admin,
      outsiders: [bo, anonymous()],
      () => admin.post_call(Server.people.invite("Ann", "ann@example.com", :member)),
      () => admin.post_call(Server.people.invite("Ann", "amy@example.com", :member)),
    )
  })
}

test "nobody outside a team can tell what its tasks say, not even an admin" with scenarios {
  set_time_limit(5m)
  two_worlds.run(play, worlds => {
    web = Crew()
    web.ann.send(removal_of(web.bo, web.id))
    outsiders = [copy web.bo, signed_in("admin"), anonymous()]
    _ = worlds.secretly_either(
      owner: web.cy,
      outsiders: outsiders,
      () => web.cy.post_call(Server.tasks.add(web.id, Wording { title: "Merge", notes: "" })),
      () => web.cy.post_call(Server.tasks.add(web.id, Wording { title: "Split", notes: "" })),
    )

    // two_worlds can't make up a putting back either.
    id = web.ann.send(Server.backlog.live_tasks(web.id))[0].id
    told = PuttingBack {
      work: Work { worker_id: "", started_at: Moment.epoch() },
      would_lapse: false,
    }

    for outsider in outsiders {
      try_reset(outsider, "Merge")
      _ = outsider.post_call(Server.work.put_back(web.id, id, Seen.of(told)))
    }
  })
}

test "nobody outside a team can tell what it sponsors or starts, even from a team of their own"
    with scenarios {
  set_time_limit(5m)
  two_worlds.run(play, worlds => {
    (web, di) = (Crew(), joined("Di"))
    _ = start_team(di, Settings { name: "Ops", grace_days: 7, limit: 1 }, [copy web.cy])
    search = web.add("Search")
    (sponsoring_it, starting_it) = (web.sponsor(search), web.start(search))
    _ = worlds.secretly_either(
      owner: web.cy,
      outsiders: [di],
      () => web.cy.post_call(sponsoring_it),
      () => web.cy.post_call(starting_it),
    )
    try_reset(di, search)
  })
}

// two_worlds can't make up a call of this by itself.
fn try_reset(outsider: TestClient, code: Str) {
  _ = outsider.post_call(Server.reset.set_password(code, "another-password"))
}

test "someone on two teams can't reach one's tasks through the other" with scenarios {
  play(() => {
    web = Crew()
    search = web.add("Search")
    ops = web.bo.send(Server.teams.create(Settings { name: "Ops", grace_days: 7, limit: 10 }))
    _ = web.bo.send(Server.tasks.add(ops, Wording { title: "Backups", notes: "" }))
    expect web.bo.send(
      Server.sponsoring.sponsor(ops, search, Seen.of(web.card(search).wording))
    ) fails e and e.message == "This team has no such task."
    expect web.bo.send(Server.history.comment(ops, search, "Hello")) fails e
      and e.kind is :not_found
    expect web.live_titles() == ["Search"]
    move_clock(day * 8)
    expect web.bo.send(Server.archive.shelf(ops, Query {})).total == 1
  })
}

// List what a lower role may use after `except`, so that a route that's added later is refused too.
const only_for_admins = """
  /_calls/people/* except /_calls/people/list /_calls/people/invite /_calls/people/withdraw
  /_calls/people/set_disabled
  """

const only_for_leads = """
  /_calls/invitations/* /_calls/roster/* except /_calls/invitations/preview
  /_calls/invitations/accept /_calls/roster/members /_calls/roster/leave /_calls/roster/take_lead
  """

// This is called for each of two users, on one server. If the test can't make an export work, it
// prints a line to add here, and a release waits for that.
fn set_up_users(name: Str) -> Customer {
  (user, signed_out, admin) = (joined(name), joined("old-{name}"), signed_in("admin"))
  expect signed_out.post("/_calls/sign_out", "").status() == 204
  ((clerk, _), (leaver, leaver_id)) =
    (invited("clerk-{name}", :staff), invited("left-{name}", :staff))
  (teammate, spare, removed) =
    (joined("mate-{name}"), joined("spare-{name}"), joined("gone-{name}"))
  others = [copy teammate, copy spare, copy removed, copy leaver]
  (team_id, _) = start_team(user, Settings { name, grace_days: 1, limit: 2 }, others)
  admin.send(Server.people.invite("new-{name}", "new-{name}@example.com", :member))
  use_backlog(user, team_id, name)
  take_a_lead(user, name)
  removing_spare = user.new_call(removal_of(spare, team_id))
  abandoned = List.filled_by(2, _ => start_a_task(removed, team_id, name))
  user.send(removal_of(removed, team_id))
  user.send(Server.work.take_over(team_id, abandoned[0], work_seen_by(user, team_id, abandoned[0])))
  Customer {
    people: [copy user, copy teammate],
    staff: [copy admin, copy clerk],  // They may see every user's data.
    staff_only: ["/_calls/people/*"],
    refused: [
      (signed_out, "/_calls/account/my_name"),
      (clerk, only_for_admins),
      (teammate, only_for_leads),
    ],
    leavers: [
      (leaver, admin.new_call(Server.people.set_disabled(leaver_id, true))),
      (spare, removing_spare),
    ],
  }
}

fn removal_of(member: TestClient, team_id: Str) -> ExportCall<()> {
  everyone = member.send(Server.roster.members(team_id))
  Server.roster.remove(team_id, everyone.filter(it => it.is_me)[0].id, Seen.of(0))
}

// The member takes the lead of one team, and is left on another whose lead is there to be taken.
fn take_a_lead(member: TestClient, name: Str) {
  (former, former_id) = invited("former-{name}")
  settings = Settings { name, grace_days: 1, limit: 2 }
  ids = List.filled_by(2, _ => start_team(former, settings, [copy member]).0)
  disable(former_id)
  member.send(Server.roster.take_lead(ids[0]))
}

// Sends the calls that the test can't make up by itself.
fn use_backlog(member: TestClient, team_id: Str, name: Str) {
  wording = Wording { title: "{name}'s task", notes: "{name}'s notes" }
  ids = List.filled_by(4, _ => member.send(Server.tasks.add(team_id, wording)))
  member.send(Server.sponsoring.sponsor(team_id, ids[0], Seen.of(wording)))
  _ = member.send(Server.sponsoring.move(team_id, ids[0], ids[1], Seen.of(wording)))
  member.send(Server.work.start(team_id, ids[2], Seen.of(wording)))
  seen = work_seen_by(member, team_id, ids[2])
  worker_id =
    member.send(Server.roster.members(team_id)).filter(it => it.name == "mate-{name}")[0].id
  member.send(Server.work.hand_over(team_id, ids[2], seen, worker_id))
  member.send(Server.work.close(team_id, ids[2], work_seen_by(member, team_id, ids[2]), :finished))
  member.send(Server.work.reopen(team_id, ids[2]))
  member.send(Server.work.check_in(team_id, ids[2]))
  member.send(Server.work.start(team_id, ids[1], Seen.of(wording)))
  told = PuttingBack { work: work_seen_by(member, team_id, ids[1]).value, would_lapse: false }
  member.send(Server.work.put_back(team_id, ids[1], Seen.of(told)))
  member.send(Server.sponsoring.sponsor(team_id, ids[3], Seen.of(wording)))
}

fn start_a_task(member: TestClient, team_id: Str, name: Str) -> Text {
  wording = Wording { title: "{name}'s other task", notes: "" }
  id = member.send(Server.tasks.add(team_id, wording))
  member.send(Server.work.start(team_id, id, Seen.of(wording)))
  id
}
