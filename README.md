# The Backlog That Fades

A team backlog where tasks lapse unless someone spends one of their few sponsorships to keep them alive. It shows what will lapse soon and what hangs on a single sponsor, and keeps lapsed ideas on a searchable shelf, from which one sponsorship brings them back. Each person can have only a few tasks in progress, and work that goes quiet can be taken over or put back. When work on a task ends, its author, its worker and its old sponsors get a mail. SPEC.md is the brief, and NOTES.md has the rules and the open questions.

    stet run --watch    # serves it at http://127.0.0.1:8081, and needs Node 22.15 or later

Create an account there, with the code that's printed in the terminal. Then start a team, and send the others its invitation link. The built server starts with no settings too, but nobody can create an account until it can send mail (see below). To try it on your own machine, `SMTP=log` prints the mail instead.

## How far to trust it

`stet prove --thorough` and `stet test --thorough --scripts` check all of this. The proofs take Stet's store, its job queue and sign-in on trust.

**Proved of every change that the server can make,** and checked again as each is saved (src/rules.stet):
- Nobody gains a sponsorship beyond their limit, and a limit is never lowered below what a member holds.
- Only teammates hold sponsorships, and someone who leaves or is removed keeps none.
- Nobody sponsors in someone else's name. A sponsorship ends only if its holder withdraws it, the task is started, or its holder is off the team.
- A task gets its team's grace period, keeps it, and is never deleted.
- Only a live task is started. It becomes unstarted again only by being put back while it's in progress, which leaves it with no sponsors, or if it has been dropped and a member spends their own sponsorship on it. A started task has no sponsors, since its type has nowhere to keep one.
- A task's added time never changes. Its started time is that of its latest start or reopening, which handing over and taking over keep, and its closed time is when it was closed.
- Only teammates change a team's tasks. Only a task's author or the lead rewords it. Only its worker or the lead finishes it, drops it or hands it on, and only to a teammate who isn't disabled. Whoever starts or reopens it becomes its worker.
- Nobody gains a task in progress beyond the work limit, by any route.
- Unless a task in progress is stalled, only its worker or the lead takes it from its worker. If it is, another member can only put it back or become its worker.
- Work is quiet since it was last started, reopened, handed over, taken over or checked in on by its own worker. No other change moves that time.
- A task remembers when it was last put back, and just those whose sponsorships its starts have freed.
- Each change to a task adds a line to its history, which is never rewritten. A line has the right person and time, and what it says happened to the task did happen. A line for a takeover or a putting back has the former worker. A line for a change to the title or the notes keeps the earlier ones whole, and no change is passed off as a comment.
- The lead changes only when its holder passes it to a member who isn't disabled, or a member takes it while the holder is disabled. Looking up whether an account is disabled is only tested.
- Only the lead changes the settings, makes an invitation link or removes someone else. The link goes off when someone leaves, is removed or takes the lead, and otherwise only the lead changes it. People join only by themselves, and only while there's a link.
- A newly saved title, comment, team name or person's name has a character that isn't white space, a control or default-ignorable in Unicode 17. Telling those apart is only tested, on every character. The rule goes by those properties and not by how text is drawn, so text can still look empty: a blank Braille pattern (U+2800), a lone combining mark or a character that the reader's font lacks all pass. It doesn't cover notes.

These say nothing of rows that another release saved. If those have a sponsor who is off the team or over its limit, the server refuses to start.

**Proved of particular queries and functions:**
- An unstarted task counts as live exactly when it's within its grace period or has a sponsor, and as lapsing soon exactly when, left alone, it would lapse within three days (src/task.stet).
- A task counts as stalled exactly when it's in progress, and its quiet period has passed or its worker is off the team. One that's put back is live exactly if it has grace left, and otherwise lapsed (src/task.stet).
- The list "Put back" is paged from just the unstarted tasks that were put back in the last seven days, whose starts freed the reader's sponsorship, and that they don't sponsor (src/backlog.stet). The paging and the order are only tested.
- The backlog that the server sends has all of the team's live tasks and no others, each with its true status. The shelf searches all of its lapsed tasks and no others (src/backlog.stet and src/archive.stet). That's of a query that's answered, and the scripts in test/ try the largest backlog. The search itself, the paging, the order and that no task comes twice are only tested.
- A reply has at most 100 lines of a task's history (src/history.stet). That its pages leave none out, and show the earlier title and notes that were saved, is only tested.
- A member isn't refused permission to do what NOTES.md lets them do to a task: sponsor it while they have a sponsorship free, even if it was dropped, withdraw, start, reword, close, hand over, reopen, check in on, take over or put back (src/access.stet). Whatever the settings, any member may put back work that has been quiet for 90 days, and none but the lead may take a teammate's that has been quiet for under a day. The work limit refuses only someone who is at it or over it. That, a screen that's behind, or a limit on size can still refuse the request.
- An invitation is shown or accepted only with the team's current code, and the query for that code answers only the lead (src/invitations.stet). A new code is always a fresh id from the store, and no module but src/team.stet can set one. The compiler checks that no other query or mutation asks a team for its code.
- Nobody leaves or is removed unless the warning had the number of lapses that the server counts then (src/roster.stet). The counting is only tested.
- Only finishing, dropping or putting back a task queues mail about it, in the change that saves the task (src/main.stet and src/work.stet). If the site has mail, one is queued for each of the task's author, its worker and the sponsors that its starts freed, apart from whoever did it, disabled accounts and people who are off the team, and for nobody else (src/access.stet and src/task_mail.stet). Queueing has no refusal of its own, though waiting mail takes memory (see below). Telling whether the site has mail is only tested.
- A mail about a task goes to one address, which is its reader's, and only if they're on the team and not disabled when that try begins (src/task_mail.stet). What it says, that it's sent at all and that it's tried again are only tested.
- Only a current member is given the means to read a team's tasks, and the compiler checks that no query opens them another way. Each query that's listed in src/privacy.stet gives a stranger the same refusal, whatever the team has and whether or not it exists. That includes the whole query for a team's members. That nothing leaks through a mutation, or through the stranger's own team, is only tested.

**Checked on every change, and not proved:** a team's lead is one of its members, only staff set someone else's name, a team gains no open task beyond 2,000, and an account keeps within 2,000 changes a day and 100 teams.

**Only tested:** that a permitted request succeeds and saves what was asked for, the lists of work and of one's own sponsorships, the counts of stalled work and of each person's, the tasks that a refusal names, that a putting back is refused if its confirmation is no longer true, and all that the page shows. The tests include races, lost replies, stale screens, crashes, strangers and a mail relay that's down, hangs or refuses, and src/old_data.tests runs on data folders that two earlier releases saved. src/model.tests compares the server with a plain model on generated stories, in which people come and go, the lead changes, and the clock stops within seconds of a deadline.

## Finding your way

- src/ is the server. Start with task.stet, then state.stet and rules.stet for what's saved, access.stet for who may do what, capacity.stet for the limits on size, and task_mail.stet for mail about tasks.
- site/ is the page, which starts in site/src/app.stet. share/ has what both use, such as what counts as visible text.
- The site's admins and staff manage accounts at /people. Any admin can demote or disable another. If a team's lead vanishes, disable that account there, and one of its members can take the lead.

The page uses Stet's look, icons, dialogs, menus, toasts and tooltips, and extra/data_table for the shelf, the closed tasks and the members. The backlog is plain lists and not a data_table, since its groups and their order are the point. A task's history has links and not the table's pagination, since it goes by cursors and has no page numbers, and "Put back" has the same links since it's one of the backlog's lists. The screens are links and not tabs, so that each has an address, and there are too few commands to need shortcuts.

## Putting it online
Stet's pages are experimental, and `stet doc KNOWN.pages` lists their known bugs.

For a hosting service, run `stet release --verify --target x86_64-linux-gnu` and then `stet deploy docker`, which adds a Dockerfile and out/backup. Ship everything in out/, and give it these settings. `stet doc DEPLOY BACKUPS` has the rest.
- HOST=0.0.0.0 serves other machines, and PORT is 8080 by default. HOSTS lists the names that people call it by, separated by commas, such as notes.example.com or a router's nas.lan or nas.fritz.box. The server refuses any other, apart from an address or a local name such as localhost.
- STET_BEHIND_PROXY=https says that a proxy in front of it handles TLS. With no proxy, as on a local network, set it to `none`. Passwords and cookies then travel unencrypted. An invitation link has its code in its path, so have a proxy leave /join out of its logs.
- DATA is the folder that it saves in, which has to be on a disk that lasts. After the first start, set DATA_THERE=1, so that it won't start empty if that disk is missing. Back it up with `out/backup --from FOLDER --to NEW_FOLDER`, and never with cp.
- ADMIN_EMAIL and ADMIN_PASSWORD add an admin. Use an address that's yours, since its mail can reset the password. If no admin can sign in, a new address adds another.
- SMTP is the mail relay's HOST:PORT, and SMTP_LOGIN is user:password@HOST if it needs a login. MAIL_FROM is the sender's address, and SITE_URL is where a mail's links lead. With none of these four, no mail about tasks is sent or kept.
- Mail about tasks that can't be sent waits in the store, and the log says why under `task_mail`. Each takes about 0.5 KB of memory, or 1.2 KB with the longest names, and a server that's short of memory refuses changes, so leave room for a few days of it. If the relay's receipt is lost, a mail is sent again with the same Message-ID, and some mailboxes show both.
