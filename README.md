# The Backlog That Fades

A team backlog where tasks lapse unless someone spends one of their few sponsorships to keep them alive. It shows what will lapse soon and what hangs on a single sponsor, and keeps lapsed ideas on a searchable shelf, from which one sponsorship brings them back. Each person can have only a few tasks in progress, and work that goes quiet can be taken over or put back. When work on a task ends, its author, its worker and its old sponsors get a mail. SPEC.md is the brief, and NOTES.md has the rules.

    stet run --watch    # serves it at http://127.0.0.1:8081, and needs Node 22.15 or later

Create an account there, with the code that's printed in the terminal. Then start a team, and send the others its invitation link. The built server starts with no settings too, but nobody can create an account until it can send mail (see below). To try it on your own machine, `SMTP=log` prints the mail instead.

## How far to trust it

`stet prove --thorough` and `stet test --thorough --scripts` check all of this. The proofs take Stet's store, its job queue and sign-in on trust.

**Proved of every change that the server can make,** and checked again as each is saved (src/rules.stet):
- Nobody gains a sponsorship beyond their limit, and a limit is never lowered below what a member holds.
- Only teammates hold sponsorships, and someone who leaves or is removed keeps none.
- Nobody sponsors in someone else's name. A sponsorship ends only if its holder withdraws it, the task is started, or its holder is off the team.
- A task gets its team's grace period, keeps it, and is never deleted.
- Only a live task is started, and a started task has no sponsors.
- A started task becomes unstarted in just two ways. It's put back while it's in progress, which leaves it with no sponsors. Or it has been dropped, and a member spends their own sponsorship on it.
- A task has the true times at which it was added, last started or reopened, closed and last put back. Handing over and taking over keep its started time.
- Only teammates change a team's tasks, and only a task's author or the lead rewords it.
- Whoever starts or reopens a task becomes its worker. Only its worker or the lead finishes it, drops it or hands it on. It's handed only to a teammate who isn't disabled.
- Nobody gains a task in progress beyond the work limit, by any route.
- Only its worker or the lead takes a task from its worker, unless it's stalled. Then another member can also put it back or become its worker.
- Work is quiet since it was last started, reopened, handed over, taken over or checked in on by its own worker. No other change moves that time.
- A task's old sponsors are exactly those whose sponsorships its starts have freed.
- Each change to a task adds a true line to its history, with the right person and time. No line is ever rewritten, and no change is passed off as a comment.
- A line for a takeover or a putting back has the former worker. A line for a new title or new notes keeps the earlier ones whole.
- The lead changes only when its holder passes it to a member who isn't disabled, or a member takes it while the holder is disabled.
- Only the lead changes the settings, makes an invitation link or removes someone else. The link goes off when someone leaves, is removed or takes the lead, and otherwise only the lead changes it.
- Nobody is put on a team by someone else, and nobody joins while there's no link.
- A new title, comment, team name or person's name has a character that isn't white space, a control or default-ignorable in Unicode 17. It can still look empty, as a blank Braille pattern (U+2800) or a lone combining mark does.

Two things that these rules rely on are only tested: looking up whether an account is disabled, and telling which characters are visible. The rules say nothing of rows that another release saved, but the server refuses to start if those have a sponsor who is off the team or over its limit.

**Proved of tasks and lists** (src/task.stet, src/backlog.stet, src/archive.stet and src/history.stet):
- An unstarted task is live exactly when it's within its grace period or has a sponsor. It's lapsing soon exactly when, left alone, it would lapse within three days.
- A task is stalled exactly when it's in progress, and its quiet period has passed or its worker is off the team.
- A task that's put back is live if it has grace left, and otherwise lapsed.
- The backlog has all of the team's live tasks and no others, each with its true status.
- The shelf searches all of the team's lapsed tasks and no others.
- Your list "Put back" is drawn from exactly the unstarted tasks that were put back in the last seven days, of which you're an old sponsor and not a current one.
- A reply has at most 100 lines of a task's history.

For every list, the searching, the paging, the order and that nothing comes twice are only tested.

**Proved of who may see and do what** (src/access.stet, src/invitations.stet, src/roster.stet and src/privacy.stet):
- Only a current member is given the means to read a team's tasks, and the compiler checks that no query opens them another way.
- Each query in src/privacy.stet gives a stranger the same refusal, whatever the team has and whether or not it exists. That nothing leaks through a mutation, or through the stranger's own team, is only tested.
- An invitation is shown or accepted only with the team's current code, and the query for that code answers only the lead. A new code is always a fresh id from the store.
- Nobody leaves or is removed on a warning that had a different number of lapses from the server's own count. The counting is only tested.
- The permission check lets a member do all that NOTES.md allows with a task. The limits on sponsorships and work refuse only someone who has reached them.
- Whatever the settings, that check lets any member put back work that has been quiet for 90 days. It lets nobody but the lead take a teammate's work that has been quiet for under a day.

It's only tested that a member is let into their team, that each request asks for the right permission, and that it then succeeds. A screen that's out of date or a limit on size can still refuse it.

**Proved of mail about tasks** (src/main.stet, src/work.stet and src/task_mail.stet):
- Only finishing, dropping or putting back a task asks for mail about it, in the same change that saves the task.
- If the site has mail, that change asks for one mail each for the task's author, its worker and its old sponsors. It asks for none for anyone else, or for whoever did it, a disabled account or someone who is off the team.
- A mail that's asked for is queued exactly when the queue counts fewer than 50 from that team for that reader. Otherwise a line is logged in its place. No other change to a task queues anything.
- A queued mail goes only to its reader's address, and only if they're on the team and not disabled when that try begins.

The rest is only tested: telling whether the site has mail, that a queued mail names the right reader, what it and the log say, sending it and trying again.

**That waiting mail doesn't refuse a change is only tested,** by test/waiting_mail.py, which fills a server while its relay is down.

**Checked on every change, and not proved:** a team's lead is one of its members, only staff set someone else's name, a team gains no open task beyond 2,000, and an account keeps within 2,000 changes a day and 100 teams.

**Also only tested:** that a request saves what was asked for, the words in which history is shown, the lists of work and of one's own sponsorships, the counts of stalled work and of each person's, the tasks that a refusal names, that a putting back is refused if its confirmation is no longer true, and all that the page shows.

The tests include races, lost replies, stale screens, crashes, strangers and a mail relay that's down, hangs or refuses, and src/old_data.tests runs on data folders that three earlier releases saved. src/model.tests compares the server with a plain model on generated stories, in which people come and go, the lead changes, and the clock stops within seconds of a deadline. src/members_screen.tests and src/direction.tests measure the page in Chromium, and src/tour.tests takes a task through each place that names it.

## Known limits

These stay as they're built.
- A stranger with a few accounts can fill the server, and then no team can save, since nothing is ever deleted. To make joining need an invitation, set `anyone_may_join` to false in share/joining.stet.
- Waiting mail has no overall limit, and a full server refuses every change, even if mail filled it. With 256 MB of memory, that took some 130,000 mails with the longest names.
- One member can flood their teammates with mail, or use up the team's 2,000 open tasks.
- Two members can have the same name, and nobody can change theirs.
- Someone who is alone on a team can't leave it.
- A title that's only a combining mark is hard to click, and a long name with no space overruns the backlog's rows.

## Finding your way

- src/ is the server. Start with task.stet, then state.stet and rules.stet for what's saved, access.stet for who may do what, capacity.stet for the limits on size, and task_mail.stet for mail about tasks.
- site/ is the page, which starts in site/src/app.stet. share/ has what both use, such as what counts as visible text, and how a name is kept apart from the words around it.
- The site's admins and staff manage accounts at /people. Any admin can demote or disable another. If a team's lead vanishes, disable that account there, and one of its members can take the lead.

The page uses Stet's look, icons, dialogs, menus, toasts and tooltips, and extra/data_table for the shelf, the closed tasks and the members. The backlog is plain lists and not a data_table, since its groups and their order are the point. A task's history has links and not the table's pagination, since it goes by cursors and has no page numbers, and "Put back" has the same links since it's one of the backlog's lists. The screens are links and not tabs, so that each has an address, and there are too few commands to need shortcuts.

## Putting it online
Stet's pages are experimental, and `stet doc KNOWN.pages` lists their known bugs.

For a hosting service, run `stet release --verify --target x86_64-linux-gnu` and then `stet deploy docker`, which adds a Dockerfile and out/backup. Ship everything in out/, and give it these settings. `stet doc DEPLOY BACKUPS` has the rest.
- HOST=0.0.0.0 serves other machines, and PORT is 8080 by default. HOSTS lists the names that people call it by, separated by commas, such as notes.example.com or a router's nas.lan or nas.fritz.box. The server refuses any other, apart from an address or a local name such as localhost.
- STET_BEHIND_PROXY=https says that a proxy in front of it handles TLS. With no proxy, as on a local network, set it to `none`. Passwords and cookies then travel unencrypted. An invitation link has its code in its path, so have a proxy leave /join out of its logs.
- DATA is the folder that it saves in, which has to be on a disk that lasts. After the first start, set DATA_THERE=1, so that it won't start empty if that disk is missing. Back it up with `out/backup --from FOLDER --to NEW_FOLDER`, and never with cp.
- ADMIN_EMAIL and ADMIN_PASSWORD add an admin. Use an address that's yours, since its mail can reset the password. If no admin can sign in, a new address adds another.
- SMTP is the mail relay's HOST:PORT, and SMTP_LOGIN is user:password@HOST if it needs a login. MAIL_FROM is the sender's address, and SITE_URL is where a mail's links lead. With none of these four, no mail about tasks is sent or kept.
- Mail about tasks that can't be sent waits in the store, and the log says why under `task_mail`. At most 50 of one team's mails wait for each person. Beyond that, the change is saved with no mail for them, and the log says `task_mail: skipped`. Each takes about 0.5 KB of memory, or 1.2 KB with the longest names, so leave up to 60 KB for each member of each team. If the relay's receipt is lost, a mail is sent again with the same Message-ID, and some mailboxes show both.
