# Reviews

## 2027-01-08, at 2497ff0

I found one bug. It takes a mail outage on a server whose memory is mostly in use.

### Bug: while the relay is down, waiting mail can refuse finishing, dropping and putting back

**Input.** Run the built server with `STET_MEMORY=256M`, and with mail settings whose relay is down.
Five members sponsor a task, and its author starts and finishes it. Teammates then fill the store
with comments of 2,000 "🔥" on another task. After each 50 comments, the author reopens the first
task and finishes it, which queues four mails.

**Right answer.** Finishing succeeds for as long as the server takes other changes. The ticket and
NOTES.md both say that trouble with mail never delays, refuses or undoes a change to a task.

**What it did.** At comment 17,950, with about 1,400 mails waiting (under 1 MB), finishing got a 503:
"A service that this site needs isn't available. Please try again." The log had "too many jobs are
waiting in task_mail". No later finish succeeded, though another 1,400 comments were saved before the
store was full. With the relay up, or with no mail settings, no finish was refused before then.

Mail alone gets there too. With the same memory, a task that 40 members had sponsored was reopened and
finished until 386,000 mails were waiting, or 135,000 with the longest names. That team could then
not finish, drop or put back the task, while its comments and check-ins, and another team's finishing,
still worked.

README.md warned that a server that's short of memory refuses changes. This refusal comes sooner, and
README.md called it proved that "queueing has no refusal of its own".

### For the owner to decide

Each of these follows the rules as they're written, or is a gap that they name. I saw each in a run.

1. **One member can flood their teammates with mail.** Reopening and finishing one task 990 times took
   one account a few seconds, and queued 990 mails for each of its 39 old sponsors. They can't turn
   these off, and the codes to join go through the same relay. Should there be a limit?
2. **One member can stop a team from adding tasks, even once they're removed.** Adding 2,000 took
   2.4 s. After the removal, the lead was still told "This team has too many open tasks". The team has
   to wait out their grace, which can be 90 days, or start and drop them one at a time.
3. **Mail to a dead address holds up the rest of that team's.** The relay refused one member with a
   550. With 30 mails for them, a teammate's came 2 to 7 s late. With 200 it was 49 s, and with 900
   it was 224 s. Another team's came at once.
4. **A title that's only a combining mark, such as U+0301, has a link that's 0 pixels wide,** so it
   can't be opened with a mouse. One that's only U+2800 has a blank link 11 pixels wide. README.md
   names both as passing the test for visible text.

A smaller thing: a team's or a person's name of 60 letters with no space runs over the text beside it,
and makes a phone's screen scroll sideways. A long team name that has spaces is fine.

### What I tried, and found nothing in

- **Mail,** through the built server to a local relay: tabs, NUL, escapes, line breaks, right-to-left
  text and encoded words in a title; addresses with capitals, `+` and `'`; replies of 450, 452, 550
  and 554; and a mail's link, opened while signed out.
- **Twelve callers and a stranger at once,** with three kills while they were busy. The 526 mails were
  just those that the saved history calls for, and one came twice under the same Message-ID. Everyone
  ended within their limits, and the stranger got only 404.
- **The page:** confirming a start, a putting back or a removal after a teammate or the clock had
  changed it, also with the dialog open for half an hour; being removed or disabled with a screen
  open; drafts across a restart and between tasks; reviving the last task on a page; and absurd page
  numbers and cursors.
- **Search,** with case and accents in some 30 titles across ten scripts. Only "ⓐ" didn't find "Ⓐ".
- **Accounts:** staff inviting over an admin's invitation or an existing account, joining with an
  invited address, and an ADMIN_EMAIL that's already taken.
- **Size:** a backlog of 2,000 of the largest tasks opened in Chromium in 2.6 s, a search of 9,600 long
  closed tasks took under 0.2 s, and the first screen opened with 100 teams.

### What's called proved

In a scratch copy I made five slips at once, and `stet prove` still proved all 121 claims. I didn't
run the tests on that copy.
- `task_mail.enqueue` saved each letter with the wrong reader.
- Putting back sent a mail that said "Finished" or "Dropped".
- `work.put_back` asked for permission to close, so no other member could put back stalled work.
- `access.teammate` refused everyone on a team of 50 or more.
- A line of history said "dropped it" for a finish.

Letting an invisible name in by joining or by an invitation did fail the proofs, as it should.

## 2027-01-08, at 280bbd1

This looked where the review above didn't. The code is the same, so that review's bug is still open.
I found three small bugs, all in what the page shows, and no lost data, leak or broken limit.

### Bug 1: the members screen cuts off ordinary names, and hides "Disabled" and "Lead"

**Input.** Alexandra Johnson leads a team with Alexandra Johnston and Christopher Martinez, whose
account an admin has disabled. She opens Team in a window that's 1,280 pixels wide.

**Right answer.** She can read each name, and see that Christopher is disabled. NOTES.md says that a
disabled account's "sponsorships last until a lead" removes it, and that "the members screen marks it".

**What it did.** His row read "Christopher Martin", with no mark and no sign that anything was cut off.
Her own row had no "Lead". At 1,180 and 820 pixels both women read "Alexandra J". At 1,440 it all fits.

### Bug 2: a Hebrew name is mixed up with the time that follows it

**Input.** A member named דנה לוי adds a task, and Bo hands her another. Three days later, open the
backlog and the second task's history.

**Right answer.** "Added by NAME · 3 days ago" and "Bo handed it to NAME · 3 days ago", as for any
other name.

**What it did.** Chromium drew "Added by 3 · NAME days ago" and "Bo handed it to 3 · NAME days ago".

### Bug 3: the list for moving a sponsorship doesn't say "Untitled"

**Input.** On the data in test/earlier_release, Ann sponsors the task whose title is only U+200E, and
lowers the limit to 1. She then presses Sponsor on the dropped task Print.

**Right answer.** The dialog lists her task as "Untitled". NOTES.md says that a list shows such a title
that way, and the backlog does.

**What it did.** The row had no title, only "It's still in its grace period" and "Take this one".

### For the owner to decide

I saw each of these in a run.

1. **One stranger can stop every team from saving.** NOTES.md names this gap. With `STET_MEMORY=256M`,
   six new accounts added about 10,250 tasks with the longest notes in 18 to 38 s. Another team then
   got "This site has no room to save that" for adding, sponsoring, finishing and checking in.
   Nothing can be deleted, so after the accounts were disabled only three more changes fitted, and
   after a restart 462 short comments. Should joining need an invitation, or should an admin be able
   to delete a team?
2. **Anyone who has the link can pass for a teammate.** A newcomer joined under the lead's name, and
   their comment was shown as from that name. Members see no addresses, so two people of one name
   have rows that look alike, each with "Make lead" and "Remove". Nobody can change their name either.
3. **Someone who is alone on a team can't get rid of it.** Leaving says "Make someone else the lead
   before you leave". So a team that was started by mistake stays on their first screen.
4. **Staff can enable a member whom an admin has disabled.** NOTES.md doesn't say whether they may.

A smaller thing: following a link under "Already on the shelf" closes the task that's being written,
without asking. Going back quotes the text in a notice, but the form is empty.

### What I tried, and found nothing in

- **The page, in Chromium:** double clicks on Sponsor, Finish and Reopen; odd numbers in the settings;
  searches with `%`, `&`, `+`, `#` and quotes, typed over a slow line; a team of 40 on a phone; nine
  tabs in one browser; and a server that froze for 45 s.
- **A shared computer:** going back after signing out, and someone else signing in over a half-written
  comment. Nothing of the first person's was shown.
- **Scenes:** a co-sponsor withdrawing while the dialog to move is open, losing the lead while editing,
  and the clock set back eight days, which makes a lapsed task live again until it catches up.
- **Accounts:** two admins demoting or disabling each other at once, 15 times; a reset link after a
  disabling or a new password; deleting an account that's in use; and another team's history cursor.
- **Mail settings:** empty ones, wrong ones that were then put right, and a SITE_URL that ends in a
  slash or has a path. Only one with a query, such as `?x=1`, went wrong: its links are `about:invalid`.
- **The data folder:** a log cut short starts with a warning, and a damaged or empty one is refused. A
  second server waits, a link works, and DATA_THERE refuses a missing folder. I also upgraded from
  4775f54 with a page open. I couldn't try out/backup, since this toolchain can't run `stet deploy`.
- **Size:** 2,000 tasks of control characters with 512 MB of memory, and twelve open backlogs of some
  940 tasks while people sponsored and commented. None of those changes took over 0.05 s.

A scene that does `wait(day * 6)` with the work screen open fails with "The page sent more than 1000
requests with no time passing". It passes with `jumps: 3` or `move_clock`, and in Chromium that screen
sent one request in 40 idle seconds, so I don't count it.
