# Notes

There are no open questions about the spec. README.md lists the limits that stay as built.

## Rules that always hold

### Who may see and do what
- A **visitor** can only create an account and sign in. Anyone may create one.
- **Anyone who is signed in** can start a team, which they then lead, or join one by its current
  invitation link. That link shows the team's name, its lead, its size and its settings.
- A **member** sees all of their team's tasks, sponsors and history. They add tasks, comment, sponsor,
  withdraw their own sponsorships, start live tasks, reopen closed ones, and can leave. They can put
  back a stalled task, or take over one that isn't their own.
- A task's **author** can reword it. Its **worker** can check in on it, finish it, drop it, put it back
  or hand it to another teammate whose account isn't disabled.
- The **lead** is a member who can also do what any author or worker can, apart from checking in. Only
  they change the settings, see and replace the invitation link, remove members and pass on the lead.
- The site's **staff and admins** look after accounts, and staff may enable an ordinary member's even
  if an admin disabled it. In a team they can do only what any member can, and only if they're on it.
- Nobody outside a team sees or changes its tasks, and that includes someone who has left.

### Teams
- A team always has one lead, who is one of its members, so the lead has to pass it on before leaving.
- The lead changes only when its holder passes it to a member who isn't disabled, or when a member
  takes it, on the members screen, while the holder's account is disabled. Any member can, even staff
  who disabled that account or someone who has only just joined. The former lead stays a member, with
  their sponsorships and work.
- The invitation link is turned off when a member leaves, is removed or takes the lead. A new link
  never has an old code, or one that could be guessed.

### Sponsorships
- Nobody holds more sponsorships in a team than its limit. So the limit can't be lowered below what
  someone holds, and the lead is told who has to withdraw first.
- Nobody sponsors a task in someone else's name.
- Nobody withdraws someone else's sponsorship, not even the lead. It ends only when its holder
  withdraws it, when the task is started, or when its holder is no longer on the team.
- Only teammates hold sponsorships. Leaving or removal ends a person's sponsorships, even if they're
  invited back, and gives their tasks no new grace.
- Starting a task frees all of its sponsorships, even if it's put straight back. Everyone whose
  sponsorship any start of it has freed is one of its **old sponsors**.

### Tasks
- An unstarted task is live exactly when it's within its grace period or has a sponsor. Otherwise
  it's on the shelf, from which a sponsorship brings it back.
- A task gets the grace period that the team had when it was added. Nothing changes that deadline,
  whether it's a new setting or the task's coming back from the shelf or from work.
- Only a live task can be started.
- A started task becomes unstarted in just two ways, and then has no worker. While it's in progress it
  can be put back, which leaves it with no sponsors. Once it's dropped, any member can spend or move
  one of their own sponsorships on it, within their limit, and is then its one sponsor. A finished task
  can't be sponsored.
- No task is ever deleted. Each change to it adds a true line to its history, which is never
  rewritten, so a comment can't be edited or deleted.
- Rewording never loses a task's earlier title or notes.
- A task's added time never changes. Its started time is that of its latest start or reopening, which
  handing over and taking over keep. Its closed time is when it was closed.

### Work in progress
- Whoever starts a task, or reopens a finished or dropped one, becomes its worker.
- Nobody gains a task in progress beyond the team's work limit, whether by a start, a reopening, a
  handover or a takeover. Stalled work counts. Someone who is over a lowered limit keeps their work.
- A task in progress is stalled from the very moment that the team's current quiet period has passed
  since its latest start, reopening, handover, takeover or check-in, and also while its worker is off
  the team. Nothing else brings that on or puts it off, such as a comment, a rewording or the
  disabling of its worker's account.
- Unless a task in progress is stalled, only its worker or the lead can take it from its worker.
- For seven days from a task's latest putting back, each of its old sponsors sees it under "Put back",
  whenever it's unstarted and they don't sponsor it.

### Mail about tasks
- When a task is finished, dropped or put back, its author, its worker and its old sponsors each get
  one mail of their own, apart from the person who did it. Nothing else about a task sends mail.
- Nobody is mailed who is disabled or off the team, either when the work ends or when their mail is
  tried.
- Everyone else gets their mail, with two exceptions. While 50 of one team's mails are waiting for a
  person, a change in that team is saved with no mail for them, then or later, and the log says so.
  And mail that can't be sent, even if the relay refuses it or a mail setting is wrong, is tried again,
  also after a restart, and is given up three days after its first failure.
- A mail tells only of a change that was saved. A refused or repeated request adds none.
- Trouble with mail never delays, refuses or undoes a change to a task, unless waiting mail has filled
  the server.

## Other rules

### Teams and limits
- The grace period and the quiet period are each from 1 to 90 days, and 14 by default. The sponsorship
  limit and the work limit are each from 1 to 10, and 3 by default. Each team counts separately.
- A team can have 2,000 tasks that are live or in progress. At that limit, none can be added, brought
  back by a sponsorship or reopened.
- Each day (in UTC), an account can make 2,000 changes to tasks, counting comments. It can be on
  100 teams.
- The warning before leaving or a removal says how many tasks will lapse, and that the link will be
  turned off. The change is refused if that number has changed since.
- Disabling an account doesn't take it off its teams, so its sponsorships last until a lead does. The
  members screen marks it.

### The backlog and the shelf
- A task lapses at the very moment that its grace period ends. A day is 24 hours.
- "Lapsing soon" means that a task has no sponsor, and three days or less of grace.
- "On a single sponsor" lists every unstarted task with exactly one, those past their grace first.
- A person can put only one sponsorship on a task, and may sponsor their own.
- Someone who has no sponsorship free is offered to move one, which happens whole or not at all.
- A search finds the tasks that have each of its words in their title, their notes or the name shown
  beside them, ignoring case and accents. It can have up to 200 characters.
- Escape, or a click beside the dialog, asks before it discards a task that's being written.
- A link under "Already on the shelf" opens the old task in a new tab, and leaves the form as it is.

### Work
- A refusal at the work limit names all of the tasks that the person is on.
- Work that's in progress stays in its worker's name if they leave, until someone acts on it.
- A task that's put back with no grace left is on the shelf, as lapsed at that moment. The
  confirmation says where it will go, and it's refused if that has changed since.
- Finishing, dropping, handing over, taking over and putting back are refused from a screen that's
  older than the task's latest check-in.
- "Put back" has the latest first, 100 at a time.
- The work screen has stalled tasks first, longest quiet first, with how long that is or that the
  worker has left. Other work says when it will stall. Finished and dropped tasks are under "Closed".
- The backlog screen counts the stalled tasks, and the members screen each person's work.

### History
- A task's screen shows the latest 100 lines of its history, with a link to earlier ones.
- Any member can unfold the previous notes on a line that changed them.
- A line for a takeover or a putting back names the former worker.

### Names and titles
- A newly entered title, comment, team name or person's name needs a character that isn't white space,
  a control or default-ignorable in Unicode. Otherwise it's refused as blank.
- A name or a title that the page sets among other words is drawn in one piece and in its own place,
  whatever its script or direction marks.
- From 390 pixels up, the members screen shows each member's whole name, marks, counts and buttons,
  with no sideways scrolling. A long name wraps, and the rows become cards where there's little room.
  So do those of lapsed and closed tasks. A phone's top bar shows two lines of the team's name.

### Mail
- A mail's subject is like "[Web] Finished: Export", or has "Dropped" or "Put back". It has the team's
  name and the task's title as they were at that moment, with a space for each line break.
- Its plain text says who did it, and links to the task. It says that a sponsorship would bring back a
  dropped task, and whether one that's put back went to the backlog or the shelf.
- Mail may arrive in any order, and each is dated when its work ended.
- Work that ends while a site has no mail settings is never mailed about. No setting turns off just
  these mails.

### What earlier releases saved
- Saved text with nothing visible still opens, and blocks nothing. Such a title is "Untitled" in mail,
  and wherever the page names its task. The form for rewording it, and the earlier titles in its
  history, have what was saved.
- A line of history from before previous notes were kept has none to unfold.
- A team that was saved without a work limit or a quiet period has the defaults.
- Work that was saved before there were check-ins is quiet since its started time, even if it was
  handed over later. The sponsors that were freed before then don't count as old sponsors.
- Work that ended before there was mail about tasks is never mailed about. Mail that was waiting
  before there was a limit still goes out, and doesn't count towards the 50.
