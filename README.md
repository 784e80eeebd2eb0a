# The Week That's Left

A running coach's plan that rearranges itself after a missed workout. The coach gives each runner a week of hard and easy workouts, in order of importance, and may keep any of them to certain days. Runners tick the days they're free, say how long they have and log what they finish, and whatever is left goes on the earliest suitable day, or is listed as dropped. They can also take a week off, or put it back on their usual days. The coach sees every runner's week side by side, and which kinds of workout keep falling out.

It's a web page and its server, written in Stet. NOTES.md has its rules and the open questions.

## Starting it

    ADMIN_EMAIL=you@example.com ADMIN_PASSWORD=a-long-password stet run --watch

Open http://127.0.0.1:8081, and sign in with those details as the head coach. Runners join by themselves, or you invite them from People. `stet run` prints the mail instead of sending it, and so does a built server with SMTP=log. The server also starts with no settings, but then has no coach. `stet run --watch` and the tests need Node 22.15 or later, and some tests need Chromium.

To check a change, run `stet prove --thorough` and `stet test --thorough --scripts`.

## What's proved, and what's only tested

Every proof is about the server, and about calls that don't panic. They all take the runner's date from `State.today_for`, and trust Stet's libraries to sign people in and to store rows. It's proved that no change to someone's time zone takes their date back, apart from their first. That the date is the right one, and goes forward with the clock, is only tested.

**Proved of the weeks that the server sends** (src/promises.stet, which rests on src/planner.stet):
- No workout is suggested on a day that has another, and no hard one next to a hard day, even across a Sunday and the next Monday.
- Only free days that haven't passed are suggested, and a finished workout is on the day that was logged.
- No workout is suggested on a day that isn't one of its days, or that has less time than it needs.
- Each unfinished workout gets the earliest such day that the finished and more important ones leave it, with a Sunday planned before the Monday after it. If there's none it's dropped, or it waits while nothing is ticked and the week isn't over.
- Until its week ends, a dropped workout has the first of the four reasons that applies. If that's time, the figures are its own minutes and the longest day that remained, which is shorter (the claims on `weeks.show` and in src/planner.stet).
- Every workout is listed, in the coach's order, and each of the seven days has its tick, its time and just the workouts that fall on it.
- A day has the miss that was recorded for it, unless a removal or a late log hides that, and no edit to a workout, tick or time changes which misses its week shows, or their titles (the claims on `weeks.show`, `coaching.update`, `free_days.set`, `free_days.set_time`, `free_days.take_week_off` and `free_days.use_usual`).
- A coach is sent the same week as its runner, both alone and in the table, which leaves out nobody in the squad.

These stop at the reply, and don't say that a runner gets one. That's only tested, and so are drawing it, the sentence for each reason, the usual days that are sent with it, which of the two buttons for a whole week are offered, the report that's shown with a log, the time that's said to be left for an undo, and who is in the squad.

**Proved of every change to a week** (src/week_rules.stet), and checked again as it's saved:
- Only a coach changes the workouts, their days or their order, and never their own.
- Only the runner changes their free days, their times and their logs.
- A new log has the time at which it was made. It keeps that and its day, and can only be taken back within ten minutes of its workout's first log. No change forgets or alters the time of that one. A logged workout isn't changed or removed.
- No change gives two of a week's workouts one id, or leaves a log without its workout. That a new id is unused is checked on every call, and a new release checks the weeks that it starts with.
- Nothing is logged for a day that hasn't come. A day that has passed keeps its tick and its time, and a week that's over keeps its workouts.
- No change makes up, erases or alters the miss of a day that has ended. A new miss has the title, kind and effort of the workout that the plan had on that day before the change, leaving aside any log on the next Monday. Once a Monday has ended, its miss is saved before any change to whether the Sunday before it was hard.

These are proved of each caller of `State.save_week`. Only src/state.stet could write a week in another way, and the checks would still cover that. It's also proved that new usual days leave alone the ticks and times of every week that has begun, and that nobody sets another's usual days or time zone.

**Proved to work** (the claims on `free_days.set`, `free_days.set_time`, `logbook.finish`, `logbook.undo` and `coaching.add`): a fair tick, time, log or new workout is accepted and saved as it was asked for, and a fair undo is accepted within its workout's ten minutes. A tick keeps a day's time and an untick forgets it. A time is refused for a day that isn't ticked, and makes its week count as ticked by hand. An undo that's accepted takes back just the log that it names, and only if that still has the day, time and report that the runner saw. That the other changes do what was asked is only tested, which includes the order of importance that a move or a copy saves, the days that an edit or a copy saves, and which coming weeks the usual days fill.

**Proved of "Take the week off" and "Use my usual days"** (the claims on `free_days.take_week_off` and `free_days.use_usual`):
- A coach is refused. A runner is accepted for just this week and the next 26, though one with no usual days can't use them.
- From today on, the first leaves no day ticked, and the second gives each day the usual tick and time that are saved now. The week then counts as ticked by hand after the first, and not after the second.
- Neither changes a workout, the coach's order, a log, anyone's usual days, or what's saved for any other week, whoever's it is.

That new usual days then fill a week that was put back, and not a week off, is only tested.

**Proved of privacy** (src/access.stet, src/main.stet, src/privacy.stet and src/squad.stet):
- Outside the store's own checks, a saved week can only be opened for its runner or a coach.
- Nobody else's data makes a difference to a runner's own week or account, or to a refusal of those.
- The coach's four queries about runners refuse a runner in the same way, whatever has been saved.
- The two queries in src/squad.stet that give email addresses never succeed for a runner.

That covers only those two queries and the ones that src/privacy.stet names, and says nothing of timing. That the mutations and the list of people give nothing away is only tested.

**Only checked at run time:** that a time is from 1 to 1,440 minutes, that a workout has at least one day, that a week's row belongs to its runner, and that only a coach changes someone else's name or place in the squad.

**Only tested:** the coach's totals, accounts and roles, withdrawing invitations when a head coach is sent away, the upgrade of an earlier release's weeks and usual days, and all of the page. The tests include stale screens, races, lost replies and restarts. src/routes.tests plays generated histories on the server, and compares what it allows and shows with the plain model in src/model.tests. src/saved_days.tests starts the server on the files in test/before_times/, which the release before times saved.

## Reading the code

- src/week.stet, src/routine.stet and src/saved_days.stet are what's saved, src/planner.stet places the workouts, and src/schedule.stet puts a week on the calendar.
- src/state.stet has the tables and their rules, and src/access.stet says who may do what.
- src/promises.stet and src/privacy.stet have only proofs, which never run.
- The page calls weeks, free_days and logbook for a runner, and coaching, squad and trends for a coach.
- site/src/ is the page, which starts in app.stet, and share/ has what both sides use.

The page uses Stet's look, data tables, sortable list, dialogs, menus, tabs, toasts, tooltips and MultiSelect. People is a plain list and not a data table, since each row is only a name and a menu. The seven days aren't a sortable board, since the plan chooses the days and nobody drags them. A workout's days are seven checkboxes and not a MultiSelect, since all seven fit in a row.

## Putting it online

For a hosting service, run `stet release --verify --target x86_64-linux-gnu` and then `stet deploy docker`, which adds a Dockerfile and out/backup. Ship everything in out/, and give it these settings. `stet doc DEPLOY BACKUPS` has the rest.
- HOST=0.0.0.0 serves other machines, and PORT is 8080 by default. HOSTS lists the names that people call it by, separated by commas, such as coach.example.com or a router's nas.lan or nas.fritz.box. The server refuses any other, apart from an address or a local name such as localhost.
- STET_BEHIND_PROXY=https says that a proxy in front of it handles TLS. With no proxy, as on a local network, set it to `none`. Passwords and cookies then travel unencrypted.
- DATA is the folder that it saves in, which has to be on a disk that lasts. After the first start, set DATA_THERE=1, so that it won't start empty if that disk is missing. Back it up with `out/backup --from FOLDER --to NEW_FOLDER`, and never with cp. Do that before you deploy, since an earlier release may refuse the data afterward.
- ADMIN_EMAIL and ADMIN_PASSWORD add a head coach. Use an address that's yours, since its mail can reset the password. Head coaches give out roles, and can demote or disable each other. If none can sign in, a new address adds another.
- SMTP is the mail relay's HOST:PORT, and SMTP_LOGIN is user:password@HOST if it needs a login. MAIL_FROM is the sender's address, and SITE_URL is where a mail's links lead.
