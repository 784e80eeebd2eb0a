# The Week That's Left

A running coach's plan that rearranges itself after a missed workout. The coach gives each runner a week of hard and easy workouts, in order of importance, and may keep any of them to certain days. Runners tick the days they're free, say how long they have and log what they finish, and whatever is left goes on the earliest suitable day, or is listed as dropped. They can also take a week off, or put it back on their usual days. The coach sees every runner's week side by side, and which kinds of workout keep falling out.

It's a web page and its server, written in Stet. NOTES.md has its rules and the open questions.

## Starting it

    ADMIN_EMAIL=you@example.com ADMIN_PASSWORD=a-long-password stet run --watch

Open http://127.0.0.1:8081, and sign in with those details as the head coach. Runners join by themselves, or you invite them from People. `stet run` prints the mail instead of sending it, and so does a built server with SMTP=log. The server also starts with no settings, but then has no coach. `stet run --watch` and the tests need Node 22.15 or later, and some tests need Chromium.

To check a change, run `stet prove --thorough` and `stet test --thorough --scripts`.

## What's proved, and what's only tested

Every proof is about the server, apart from those of the page's two questions, and about calls that don't panic. They trust Stet's libraries to sign people in and to store rows. They also trust `State.today_for` for the runner's date: that it's the right date, and goes forward with the clock, is only tested. It's proved that no change of time zone takes someone's date back, apart from setting their first.

**Proved of the weeks that the server sends** (src/promises.stet, src/planner.stet and src/weeks.stet):
- No workout is suggested on a day that has another. No hard one is suggested next to a day with a hard workout, logged or suggested, even across a Sunday and the next Monday.
- A workout is only suggested on a ticked day that hasn't passed, that's one of the coach's days for it, and that has enough time for it.
- A finished workout is on the day that was logged.
- Each unfinished workout gets the earliest suitable day that the finished and more important ones leave it. A Sunday is planned before the Monday after it.
- A workout that gets no day is dropped. It waits instead if its week isn't over, has no ticks and doesn't count as ticked by hand. A week off counts as ticked by hand, so its workouts are dropped.
- Until its week ends, a dropped workout has the first reason that applies, of the four in NOTES.md. If it's too long, the reason gives its own minutes and the most time on any day that it could have had.
- Every workout is listed, in the coach's order. Each day has its tick, its time and just the workouts that fall on it.
- A day shows the miss that was saved for it, unless the coach has removed that workout or a late log explains it. Editing a workout, a tick or a time doesn't change which misses its week shows, or their titles (the claims in src/coaching.stet and src/free_days.stet).
- A coach is sent the same week as its runner, both alone and in the table, which has everyone in the squad.

These say what's in a reply. That the runner gets a reply, and that the page draws it correctly, is only tested. So are the usual days, a log's minutes, feeling and comment, and the time left for an undo, as they're sent with the week.

**Proved of every change to a week** (src/week_rules.stet):
- Only a coach changes the workouts, their days or their order, and never their own.
- Only the runner changes their free days, their times and their logs.
- A log keeps its day, and the time at which it was made. It can only be taken back within ten minutes of its workout's first log, and nothing restarts those minutes.
- A logged workout isn't changed or removed, and nothing is logged for a day that hasn't come.
- A day that has passed keeps its tick and its time, and a week that's over keeps its workouts.
- No change makes up, erases or alters the miss that's saved for a day that has ended. It's the workout that the plan had on that day, with the title, kind and effort that it had then. Logging or undoing a Sunday late doesn't alter the next Monday's miss either.
- No change gives two of a week's workouts one id, or leaves a log without its workout. That a new id is unused is checked on every call, and a new release checks the weeks that it starts with.

These are proved of each caller of `State.save_week`, and checked again whenever a week is saved.

**Proved to do what was asked** (the claims on `free_days.set`, `free_days.set_time`, `logbook.finish`, `logbook.undo` and `coaching.add`):
- A runner can tick or untick any day from today to 26 weeks on, and the week's other days stay as they were. Ticking a ticked day keeps its time, and unticking forgets it.
- They can set or clear the time of such a day only if it's ticked. Its week then counts as ticked by hand. That a tick alone has the same effect is only tested.
- They can log an unfinished workout on any day of its week that has come, unless the coach has changed it since they saw it. The log is saved as they gave it.
- They can undo a log within its workout's ten minutes, and only if it's still as they saw it. That takes back no other log.
- A coach can add a workout to any runner's week that isn't over, full or too far ahead. It's saved as they gave it, last in the order.

That the other changes do what was asked is only tested. Those include moving, editing, removing and copying workouts, and editing a log.

**Proved of "Take the week off" and "Use my usual days"** (the claims on `free_days.take_week_off` and `free_days.use_usual`):
- A runner can use them on just this week and the next 26, and a coach never can. "Use my usual days" is refused for a runner who has none.
- A week off has no day ticked from today on, and counts as ticked by hand.
- "Use my usual days" gives each day from today on the usual tick and time, as those are saved now. The week then doesn't count as ticked by hand.
- Neither changes a workout, the coach's order, a log, anyone's usual days, or what's saved for any other week.

**Saving new usual days is only partly proved.** They change no day that has passed, and nobody sets another's usual days or time zone. The rest is only tested: that they fill the coming weeks, and leave alone what's left of this week, a week off and any other that was ticked by hand.

**Proved of the two questions** (site/src/app.stet, src/main.stet, `free_days.set_usual` and `people.give_role`):
- The server only replaces the usual days that the page says it knew of. If those have a ticked day, the page only makes that call after a yes to a question.
- The page only tells the server that it may raise a role after a yes to a question. Every role but ADMIN_EMAIL's is changed by one function, which raises none unless it's told that it may.

What the questions say is only tested. So is that the exports pass the page's word on to that function, which they also let give a first invitation its role.

**Proved of privacy** (src/access.stet, src/main.stet, src/privacy.stet and src/squad.stet):
- A saved week can only be opened for its runner or a coach, apart from the store's own checks.
- When a runner asks for their own week or account, nobody else's data makes a difference to the answer, even if it's a refusal.
- A runner who asks for the coach's view of a week, the table, the list of runners or "Falling out" is refused, in the same way whatever has been saved.
- A runner is refused the email addresses that the coach sees with runners' names.

That covers only those queries, and says nothing of timing. That the list of people, and the calls that change something, give nothing away is only tested.

**Only checked at run time:** that a time is from 1 to 1,440 minutes, that a workout has at least one day, that a week's row belongs to its runner, and that only a coach changes someone else's name or place in the squad.

**Only tested:** the counts in "Falling out" and the coach's totals, accounts and roles, who is in the squad, withdrawing invitations when a head coach is sent away, and the upgrade of an earlier release's weeks and usual days. So is the rest of the page, including which buttons it offers, when it calls days the usual ones, who gets a copy from its form, which titles follow a kind, the table's pages and how it words a drop's reason.

The tests include stale screens, races, lost replies and restarts. src/routes.tests plays generated histories on the server, and compares what it allows and shows with the plain model in src/model.tests. src/usual_days.tests, src/copy_form.tests and src/titles.tests play generated steps on the page. src/saved_days.tests starts the server on the files in test/before_times/, which the release before times saved.

## Reading the code

- src/week.stet, src/routine.stet and src/saved_days.stet are what's saved, src/planner.stet places the workouts, and src/schedule.stet puts a week on the calendar.
- src/state.stet has the tables and their rules, and src/access.stet says who may do what.
- src/promises.stet and src/privacy.stet have only proofs, which never run.
- The page calls weeks, free_days and logbook for a runner, and coaching, squad and trends for a coach.
- site/src/ is the page, which starts in app.stet, and share/ has what both sides use.

The page uses Stet's look, data tables, sortable list, dialogs, menus, tabs, toasts, tooltips and MultiSelect. People is a plain list and not a data table, since each row is only a name and a menu. The seven days aren't a sortable board, since the plan chooses the days and nobody drags them. A workout's days are seven checkboxes and not a MultiSelect, since all seven fit in a row.

## Putting it online

For a hosting service, run `stet release --verify --target x86_64-linux-gnu` and then `stet deploy docker`, which adds a Dockerfile and out/backup. Ship everything in out/, and give it these settings. `stet doc DEPLOY BACKUPS` has the rest.
- HOST=0.0.0.0 serves other machines, and PORT is 8080 by default. HOSTS lists the names that people call it by, separated by commas, such as coach.example.com or a router's nas.lan or nas.fritz.box. The server refuses any other, apart from an address or a local name such as localhost.
- STET_BEHIND_PROXY=https says that a proxy in front of it handles TLS. With no proxy, as on a local network, set it to `none`. Passwords and cookies then travel unencrypted.
- DATA is the folder that it saves in, which has to be on a disk that lasts. After the first start, set DATA_THERE=1, so that it won't start empty if that disk is missing. Back it up with `out/backup --from FOLDER --to NEW_FOLDER`, and never with cp. Do that before you deploy, since an earlier release may refuse the data afterward.
- ADMIN_EMAIL and ADMIN_PASSWORD add a head coach. Use an address that's yours, since its mail can reset the password. Head coaches give out roles, and can demote or disable each other. If none can sign in, a new address adds another.
- SMTP is the mail relay's HOST:PORT, and SMTP_LOGIN is user:password@HOST if it needs a login. MAIL_FROM is the sender's address, and SITE_URL is where a mail's links lead.
