# The Backlog That Fades

This is a web app for a team whose backlog only ever grows. Anyone on the team can add a task, and it stays in the backlog for a grace period. After that, it stays only while someone spends one of their few sponsorships on it. A task that nobody backs lapses onto a searchable shelf, from which one sponsorship brings it back.

Starting a task frees its sponsorships. Each person can have only a few tasks in progress, and work that goes quiet stalls, so that a teammate can take it over or put it back. When work on a task ends, its author, its worker and its old sponsors get a mail.

SPEC.md is the owner's brief, and NOTES.md has the rules in full.

## Trying it

You need Stet, and Node 22.15 or later. Start the server from this folder. It saves its data in data/, and prints any mail in the terminal instead of sending it.

    stet run --watch

When it says to, open http://127.0.0.1:8081, and take a task from an idea to being finished:

1. Press **Create an account**. Enter `ann@example.com`, the name `Ann` and a password such as `a-long-password`, and press **Join**.
2. The terminal prints a code like `iyrn-inpf-mwnk`, under "Your code to join". Enter it, and press **Join** again.
3. Under "Start a team", enter the name `Web`, and press **Create team**. You're now its lead.
4. Open **Backlog**, and press **Add a task**. Enter the title `Export`, and press **Add to the backlog**. It's listed under "In their grace period", with 14 days to find a sponsor.
5. Press **Sponsor**. The task moves to "On a single sponsor", and you have 2 of your 3 sponsorships left.
6. Press **Start**, and then **Start it**. The task leaves the backlog, and you have all 3 again.
7. Open **Work**, and press **Finish**. The task is now under "Closed", and its title leads to its history.

To bring in a teammate, open **Team**, press **Make a link**, and send it to them. You can play them yourself in a private window.

## What is proved, and what is only tested

A proof covers every input, and a test only those that it tries. These two commands check everything below, and can take a quarter of an hour:

    stet prove --thorough
    stet test --thorough --scripts

The proofs take Stet's store, its job queue and its sign-in on trust.

### Proved of every change

No request can break the following rules. The server also checks them again before it saves each change. src/rules.stet has them all, each in one sentence.

**Sponsorships.** Nobody gains a sponsorship beyond their limit, and a limit is never lowered below what someone holds. Only teammates hold sponsorships, and nobody sponsors in another's name. A sponsorship ends only when its holder withdraws it or is off the team, or the task is started. A task remembers exactly whose sponsorships its starts have freed.

**Tasks.** Only teammates change a team's tasks, and only its author or the lead rewords one. A task keeps the grace period that it was given, and is never deleted. Only a live task is started, and it then has no sponsors. It becomes unstarted again only by being put back, or by being sponsored after it's dropped.

**Work.** Whoever starts or reopens a task becomes its worker, and nobody gains work beyond the work limit. Only the worker or the lead finishes a task, drops it or hands it on, and only to a teammate who isn't disabled. Anyone else can take it over or put it back only once it has stalled. A task has the true times at which it was added, started, closed and put back. Only a start, a reopening, a change of worker or its worker's check-in restarts its quiet period.

**History.** Each change to a task adds a true line to its history, with the right person and time, and no line is ever rewritten. A rewording's line keeps the earlier words, and no change is passed off as a comment.

**Teams.** Only the lead changes the settings, makes an invitation link or removes someone else. The lead changes only when it's passed to a member who isn't disabled, or taken from one who is. Nobody is put on a team by someone else, or joins while it has no link. The link goes off when someone leaves, is removed or takes the lead.

**Names.** A new title, comment or name has a character that isn't white space, a control or default-ignorable in Unicode 17. It can still look empty, as a blank Braille pattern does.

Two things that these rules rely on are only tested: looking up whether an account is disabled, and telling which characters are visible. The rules say nothing of data that another release saved, but the server won't start on data in which a sponsor is off the team or over its limit.

### Also proved

**What is live.** An unstarted task is live exactly when it's within its grace period or has a sponsor, even after it's put back. It's lapsing soon exactly when, left alone, it would lapse within three days. Work is stalled exactly when its quiet period has passed or its worker is off the team.

**What is listed.** The backlog has all of the team's live tasks and no others, each with its true status. The shelf searches exactly its lapsed tasks. "Put back" is drawn from exactly the unstarted tasks that were put back in the last seven days, of which you're an old sponsor and not a current one. A reply has at most 100 lines of history. Searching, paging and order are only tested, and so is that nothing is listed twice.

**Who sees what.** Only a current member can read a team's tasks. Each query in src/privacy.stet gives a stranger the same refusal, whether or not the team exists. An invitation works only with the team's current code, which is always a fresh one, and only the lead can ask for that code. It's only tested that nothing leaks through a change, or through the stranger's own team.

**Who may do what.** The permission check lets a member do all that NOTES.md allows with a task, and the limits on sponsorships and work refuse only someone who has reached them. Whatever the settings, any member may put back work that has been quiet for 90 days, and nobody but the lead may take a teammate's work that has been quiet for under a day. Nobody leaves or is removed on a warning whose number of lapses differs from the server's count. The counting is only tested, and so is that each request asks for the right permission and then succeeds.

**Who is mailed.** Only finishing, dropping or putting back a task asks for mail about it, in the same change that saves it. If the site has mail, that asks for one each for the author, the worker and the old sponsors, apart from whoever did it and anyone who is disabled or off the team. Each is queued exactly when the queue counts fewer than 50 from that team for its reader, and otherwise a line is logged. A queued mail goes only to its reader's address, and only if they're still on the team and not disabled. The rest is only tested: telling whether the site has mail, that a queued mail names the right reader, what it says, sending it and trying again.

### Checked on every change, but not proved

The server refuses a change unless a team's lead is one of its members, and only staff set someone else's name. In the same way, it keeps a team to 2,000 open tasks, and an account to 2,000 changes a day and 100 teams.

### Only tested

Everything else is only tested. That includes all that the page shows, that a member is let into their team, that a request saves what was asked for, and the wording of history and refusals. It also includes the lists and counts of work and of one's own sponsorships, that a putting back is refused once its confirmation is out of date, and that waiting mail refuses no change until the server is full.

Most tests are scenes, which run the real page and server through races, lost replies, stale screens, crashes and trouble with mail. One compares the server with a plain model on generated stories, some measure the page in Chromium, and some open data that three earlier releases saved. The scripts in test/ try the built server at its largest sizes.

## Known limits

These stay as they're built.
- A stranger with a few accounts can fill the server, and then no team can save, since nothing is ever deleted. To make joining need an invitation, set `anyone_may_join` to false in share/joining.stet.
- Waiting mail has no overall limit, and a full server refuses every change, even if mail filled it. With 256 MB of memory, that took some 130,000 mails with the longest names.
- One member can flood their teammates with mail, or use up the team's 2,000 open tasks.
- Two members can have the same name, and nobody can change theirs.
- Someone who is alone on a team can't leave it.
- A title that's only a combining mark is hard to click, and a long name with no space overruns the backlog's rows.

## Finding your way

- src/ is the server. Start with task.stet, which decides whether a task is live. Then read state.stet and rules.stet for what's saved, access.stet for who may do what, capacity.stet for the limits on size, and task_mail.stet for mail.
- site/ is the page, which starts in site/src/app.stet.
- share/ has what both use, such as what counts as visible text and how a title is shown.
- The tests are the .tests files beside the code, and the scripts in test/. AGENTS.md says what to do when you change something.

The page uses Stet's look, icons, dialogs, menus, toasts and tooltips, and extra/data_table for the shelf, the closed tasks and the members. The backlog is plain lists and not a data_table, since its groups and their order are the point. A task's history has links and not the table's pagination, since it goes by cursors and has no page numbers, and "Put back" has the same links since it's one of the backlog's lists. The screens are links and not tabs, so that each has an address, and there are too few commands to need shortcuts.

## Putting it online

Stet's pages are experimental, and `stet doc KNOWN.pages` lists their known bugs.

For a hosting service, run `stet release --verify --target x86_64-linux-gnu` and then `stet deploy docker`, which adds a Dockerfile and out/backup. Ship everything in out/, and give it these settings. `stet doc DEPLOY BACKUPS` has the rest.
- HOST=0.0.0.0 serves other machines, and PORT is 8080 by default. HOSTS lists the names that people call it by, separated by commas, such as notes.example.com or a router's nas.lan or nas.fritz.box. The server refuses any other, apart from an address or a local name such as localhost.
- STET_BEHIND_PROXY=https says that a proxy in front of it handles TLS. With no proxy, as on a local network, set it to `none`. Passwords and cookies then travel unencrypted. An invitation link has its code in its path, so have a proxy leave /join out of its logs.
- DATA is the folder that it saves in, which has to be on a disk that lasts. After the first start, set DATA_THERE=1, so that it won't start empty if that disk is missing. Back it up with `out/backup --from FOLDER --to NEW_FOLDER`, and never with cp.
- ADMIN_EMAIL and ADMIN_PASSWORD add an admin. Use an address that's yours, since its mail can reset the password. If no admin can sign in, a new address adds another.
- SMTP is the mail relay's HOST:PORT, and SMTP_LOGIN is user:password@HOST if it needs a login. MAIL_FROM is the sender's address, and SITE_URL is where a mail's links lead. With none of these four, no mail about tasks is sent or kept.
- Mail about tasks that can't be sent waits in the store, and the log says why under `task_mail`. At most 50 of one team's mails wait for each person. Beyond that, the change is saved with no mail for them, and the log says `task_mail: skipped`. Each takes about 0.5 KB of memory, or 1.2 KB with the longest names, so leave up to 60 KB for each member of each team. If the relay's receipt is lost, a mail is sent again with the same Message-ID, and some mailboxes show both.

The built server starts with no settings, but nobody can create an account until it can send mail. To try it on your own machine, `SMTP=log` prints the mail instead.

The site's admins and staff manage accounts at /people, and any admin can demote or disable another. If a team's lead vanishes, disable that account there, and one of the team's members can then take the lead.
