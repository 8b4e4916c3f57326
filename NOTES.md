# Notes

## Open questions

- **Should all waiting mail have a limit too?** The limit of 50 is for each person in each team, and
  mail waits in the same memory as everything else. So an outage can still fill a server if thousands
  of people each have 50 waiting, and a full server refuses every change. With 256 MB that took some
  130,000 mails with the longest names. Only skipping mail that's due would prevent it, and the rules
  below forbid both that and the refusal. Here no mail is skipped for lack of room.

## Rules that always hold

### Who may see and do what
- A **visitor** can only create an account and sign in. Anyone may create one.
- **Anyone who is signed in** can start a team, which they then lead, or join one by its current
  invitation link. That link shows the team's name, its lead, its size and its settings.
- A **member** sees all of their team's tasks, sponsors and history. They add tasks, comment, sponsor,
  withdraw their own sponsorships, start live tasks, reopen closed ones, and can leave. They can put
  back a stalled task, or take over one that isn't their own.
- Any member can take the lead while the lead's account is disabled. That includes staff, even those
  who disabled it, and someone who has only just joined.
- A task's **author** can reword it. Its **worker** can check in on it, finish it, drop it, put it back
  or hand it to another teammate whose account isn't disabled.
- The **lead** is a member who can also do what any author or worker can, apart from checking in. Only
  they change the settings, see and replace the invitation link, remove members and pass on the lead.
- The site's **staff and admins** look after accounts. That gives them nothing in any team, where
  they can do only what any member can, and only if they're on it.
- Staff may enable any ordinary member's account, even one that an admin disabled.
- The invitation link is turned off when a member leaves or is removed, so that they can't use it to
  come back. A new link never has an old code, or one that could be guessed.
- Nobody outside a team sees or changes its tasks, and that includes someone who has left.

### Sponsorships
- Nobody holds more sponsorships in a team than its limit, not even after the limit is changed.
- Nobody sponsors a task in someone else's name.
- Nobody withdraws someone else's sponsorship, not even the lead. It ends only when its holder
  withdraws it, when the task is started, or when its holder is no longer on the team.
- Only teammates hold sponsorships. Removal ends a person's sponsorships, even if they're invited
  back, and gives their tasks no new grace.
- Starting a task frees all of its sponsorships, even if it's put straight back.

### Tasks
- An unstarted task is live exactly when it's within its grace period or has a sponsor. Otherwise
  it's on the shelf.
- A task gets the grace period that the team had when it was added, and that never changes. A new
  grace period is only for new tasks.
- Only a live task can be started.
- A started task becomes unstarted only by being put back while it's in progress, which spends
  nobody's sponsorship, or when it has been dropped and a member spends their own sponsorship on it,
  within their limit. A finished task can't be sponsored.
- No task is ever deleted. Each change to it adds a true line to its history, which is never
  rewritten.
- A task's added time never changes. Its started time is that of its latest start or reopening, which
  handing over and taking over keep. Its closed time is when it was closed.
- Rewording never loses a task's earlier title or notes.
- Whoever starts a task, or reopens a finished or dropped one, becomes its worker.
- A team always has one lead, who is one of its members.
- The lead changes only when its holder passes it to a member who isn't disabled, or a member takes
  it while the holder is disabled.

### Work in progress
- Nobody gains a task in progress beyond the team's work limit, whether by a start, a reopening, a
  handover or a takeover. Stalled work counts. Someone who is over a lowered limit keeps their work.
- A task in progress is stalled from the very moment that the team's current quiet period has passed
  since its latest start, reopening, handover, takeover or check-in, and also while its worker is off
  the team. Nothing else, such as a comment or rewording, makes it less quiet.
- A disabled account's work doesn't stall any sooner.
- Unless a task in progress is stalled, only its worker or the lead can take it from its worker.
- A task that's put back has no worker, no sponsors and its original deadline.
- For seven days from a task's latest putting back, each member whose sponsorship any start of it
  freed sees it under "Put back", while it's unstarted and they don't sponsor it.

### Mail about tasks
- When a task is finished, dropped or put back, its author, its worker and everyone whose sponsorship
  any start of it freed each get one mail of their own. Nothing else about a task sends mail.
- The person who did it gets none, and nor does a disabled account.
- Someone who is off a team gets no mail about its tasks, even one that they added, backed or were
  working on.
- While 50 of one team's mails are waiting for a person, a change in that team is saved with no mail
  for them, then or later, and the log says so. That doesn't affect their teammates, or their mail
  from other teams.
- Everyone who is due a mail gets it, unless 50 from that team were waiting for them, it's given up
  after three days, or they've since left or been disabled.
- A mail tells only of a change that was saved. A refused or repeated request adds none.
- Trouble with mail never delays, refuses or undoes a change to a task.

## Other rules

- A newly entered title, comment, team name or person's name needs a character that isn't white space,
  a control or default-ignorable in Unicode. Otherwise it's refused as blank. Text that's already saved
  still opens and blocks nothing.
- An old title with nothing visible is "Untitled" in mail, and wherever the page names its task. The
  form for rewording it, and the earlier titles in its history, have what was saved.
- A name or a title that the page sets among other words is drawn in one piece and in its own place,
  whatever its script or direction marks. That changes nothing that's saved, searched or mailed.
- A task lapses at the very moment that its grace period ends. A day is 24 hours.
- "Lapsing soon" means that a task has no sponsor, and three days or less of grace.
- "On a single sponsor" lists every unstarted task with exactly one, those past their grace first.
- A search finds the tasks that have each of its words in their title, their notes or the name shown
  beside them, ignoring case and accents. It can have up to 200 characters.
- Someone who has no sponsorship free is offered to move one, which happens whole or not at all.
- Sponsoring a task on the shelf brings it back, with no new grace period.
- Any member can sponsor a dropped task, or move a sponsorship to it. It's then an ordinary unstarted
  task with that one sponsor, no worker and its original deadline.
- A person can put only one sponsorship on a task, and may sponsor their own.
- Rewording a task keeps its sponsors. Comments can't be edited or deleted.
- Any member can unfold the previous notes on a line of history that changed them. Lines from before
  those were kept have none.
- Escape, or a click beside the dialog, asks before it discards a task that's being written.
- A link under "Already on the shelf" opens the old task in a new tab, and leaves the form as it is.
- A task's screen shows the latest 100 lines of its history, with a link to earlier ones.
- The grace period is from 1 to 90 days, and the limit from 1 to 10. Each team counts separately.
- The work limit is from 1 to 10 tasks, and the quiet period from 1 to 90 days. They're 3 and 14 by
  default, and for a team that was saved without them.
- A refusal at the work limit names all of the tasks that the person is on.
- Work that was saved before there were check-ins is quiet since its started time, even if it was
  handed over later. The sponsors that were freed before then aren't shown it under "Put back".
- A task that's put back with no grace left is on the shelf, as lapsed at that moment. The
  confirmation says where it will go, and it's refused if that has changed since.
- Finishing, dropping, handing over, taking over and putting back are refused from a screen that's
  older than the task's latest check-in.
- "Put back" has the latest first, 100 at a time. A task returns to it if its old sponsor sponsors it
  and then withdraws within the seven days.
- The work screen has stalled tasks first, longest quiet first, with how long that is or that the
  worker has left. Other work says when it will stall. Finished and dropped tasks are under "Closed".
- The backlog screen counts the stalled tasks, and the members screen each person's work.
- From 390 pixels up, the members screen shows each member's whole name, marks, counts and buttons,
  with no sideways scrolling. A long name wraps, and the rows become cards where there's little room.
  So do those of lapsed and closed tasks. A phone's top bar shows two lines of the team's name.
- A line of history for a takeover or a putting back names the former worker.
- A team can have 2,000 tasks that are live or in progress. At that limit, none can be added, brought
  back by a sponsorship or reopened.
- Each day (in UTC), an account can make 2,000 changes to tasks, counting comments. It can be on
  100 teams. These limits only slow an abuser, who can make more accounts, and nothing is deleted.
- The sponsorship limit can't be lowered below what someone holds. The lead is told who has to
  withdraw first.
- Work that's in progress stays in its worker's name if they leave, until someone acts on it. If they
  come back first, it's stalled only once its quiet period has passed.
- The warning before leaving or a removal says that the link will be turned off.
- Leaving or removing someone is refused if the number of tasks that would lapse has changed since
  the warning.
- The lead has to pass on the lead before leaving.
- Disabling an account doesn't take it off its teams, so its sponsorships last until a lead does. The
  members screen marks it.
- If a lead vanishes, the team asks the site's staff to disable that account, and any member can then
  take the lead on the members screen. That turns the link off. The former lead stays a member, with
  their sponsorships and work.
- A mail's subject is like "[Web] Finished: Export", or has "Dropped" or "Put back". It has the team's
  name and the task's title as they were at that moment, with a space for each line break.
- Its plain text says who did it, and links to the task. It says that a sponsorship would bring back a
  dropped task, and whether one that's put back went to the backlog or the shelf.
- Mail that can't be sent, even if the relay refuses it or a mail setting is wrong, is tried again for
  three days from its first failure, also after a restart. It's dropped if at a try its reader is
  disabled or off the team. Mail may arrive in any order, and each is dated when its work ended.
- Mail that was waiting before there was a limit still goes out, and doesn't count towards the 50.
- Work that ends while a site has no mail settings is never mailed about, and nor is work that ended
  before there were such mails. No setting turns off just these mails.
