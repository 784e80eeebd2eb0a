# The Week That's Left

This is a web app for a running coach and their runners. It rearranges the rest of a runner's week when a workout is missed or a day is lost, and drops the least important runs when they no longer fit.

The coach gives each runner a week of hard and easy workouts, in order of importance. Runners tick the days they're free, say how long they have, and log what they finish. The app puts each remaining workout on the earliest day that suits it. The coach sees every runner's week side by side, and which kinds of workout keep falling out. NOTES.md has the detailed rules.

## Try it

You need Stet, the language that it's written in, and Node 22.15 or later. In this folder, run:

    ADMIN_EMAIL=coach@example.com ADMIN_PASSWORD=a-long-password stet run

That starts the server with you as its head coach. It saves everything in the folder data/, so delete that if you want a fresh start. The example plans next week, so it works on any day.

1. **Invite a runner.** Open http://127.0.0.1:8080, and sign in with that address and password. On People, enter the name Ann and the email ann@example.com, and press "Invite". She's listed as "Invited".
2. **Let her in.** With no mail server, the invitation is printed in your terminal. Open its link, which begins `http://127.0.0.1:8080/reset#`, in a private window, so that you stay signed in as the coach. Choose a password such as `another-password`, press "Set password" and then "Sign in with it", and sign in as ann@example.com. Her week has no workouts yet.
3. **Plan her week.** As the coach, go to Runners, press Ann's name, and then press the right arrow to reach "Next week". Use "Add a workout" three times, choosing a kind and typing its minutes: a Long run of 90, Intervals of 45 and an Easy run of 30. They're listed in that order of importance. The first two are hard, and each says "No day yet".
4. **Tick her days.** As Ann, press the right arrow too, and tick "Free" on Tuesday, Thursday and Saturday. The Long run goes on Tuesday, Intervals on Thursday and the Easy run on Saturday.
5. **Lose a day.** Untick Tuesday. The Long run moves to Thursday, and Intervals to Saturday. The Easy run matters least, so it's dropped, with the reason "No free day is left for it." The coach's window shows the same week without a reload.

The same thing happens by itself when a day ends and its workout hasn't been logged. Runners can also join without an invitation, by "Create an account", and the code that they're asked for is printed in the terminal too.

## What's proved, and what's only tested

Stet proves claims about the code for every input. These are proved of the server.

**The plan keeps its promises** (src/promises.stet, src/planner.stet and src/weeks.stet).
- No workout is suggested on a day that has another, and no hard one next to a hard day, even from a Sunday to a Monday. A finished workout is on the day that was logged.
- Each unfinished workout gets the earliest day left by the finished and more important ones that's ticked, hasn't passed, is one of its days and has time for it. If there's none, it's dropped with the right reason, or it waits until the runner has said when they're free.
- Every workout is listed in the coach's order, and each day has its tick, its time and its miss. A coach is sent the same week as its runner.

**Every change to a week follows the rules** (src/week_rules.stet), which are checked again whenever one is saved.
- Only a coach changes the workouts or their order, and never their own. Only the runner changes their ticks, times and logs.
- A logged workout isn't changed or removed, and no day is logged before it comes. A log keeps its day, and can only be taken back within ten minutes of its workout's first log.
- A day that has passed keeps its tick, its time and the miss that was saved for it. A week that's over keeps its workouts.

**The main actions do what was asked** (src/free_days.stet, src/logbook.stet and src/coaching.stet).
- In this week and the next 26, a runner can tick or untick any day from today on, give a ticked day a time, take the week off, or put it back on their usual days if they have any. None of those changes a workout, a log, the week's misses, the usual days or another week.
- A runner can log an unfinished workout on any day of its week that has come, unless the coach has just changed it, and can undo the log within those ten minutes.
- A coach can add a workout to any of those weeks that isn't full, and it goes last in the order. Editing one doesn't change its week's misses.

**A runner's weeks are private** (src/access.stet, src/main.stet, src/privacy.stet, src/squad.stet and src/state.stet).
- Apart from the store's own checks, a saved week can only be opened for its runner or a coach. Nobody else's data affects the answer when a runner asks for their own week or account.
- A runner is refused the coach's view of a week, the table, the list of runners, their addresses and "Falling out".
- Nobody sets someone else's usual days or time zone.

One thing is also proved of the page (site/src/app.stet): it only tells the server that it may replace a runner's usual days, or raise a role, after a yes to a question. The server only replaces the usual days that the page knew of. It changes every role but ADMIN_EMAIL's in one function, which raises none unless it's told that it may.

### The limits of the proofs
The proofs are about calls that don't panic, and they trust Stet's libraries to sign people in and to store rows. They also trust `State.today_for` for a runner's date. It's proved that no change of time zone but the first takes that date back, and only tested that it's the right date and goes forward with the clock. The proofs of privacy cover only the queries named above, and say nothing of timing.

A few rules are checked on every call instead. A time is from 1 to 1,440 minutes, a workout has at least one day, a new workout's id is unused, a week's row belongs to its runner, and only a coach changes someone else's name or place in the squad.

The rest is only tested:
- The plan's proofs say what's in a reply. That a runner gets one is only tested, and so are the usual days, a log's details and the time left for an undo that are sent with it.
- So are moving, editing, removing and copying workouts, editing a log, and which weeks new usual days fill.
- So are the counts in "Falling out" and the coach's totals, accounts, roles and invitations, who is in the squad, and opening data that an older version saved. That includes when the server lets a role be raised, which is on the page's word or for a first invitation.
- So is that the list of people, and the calls that change something, give nothing away.
- So is everything else on the page, including how it draws a week, which buttons it offers, what its questions say and what its forms fill in.

The tests include stale screens, races, lost replies and restarts. src/routes.tests compares the server with the plain model in src/model.tests on generated histories, and src/readme.tests plays the example above on each day of the week.

## Working on it

`stet run --watch` takes each edit as you make it, and serves the page at http://127.0.0.1:8081. To check a change, run `stet prove --thorough` and `stet test --thorough --scripts`. Some tests need Chromium. AGENTS.md has the project's habits.

- src/week.stet, src/routine.stet and src/saved_days.stet are what's saved. src/planner.stet places the workouts, and src/schedule.stet puts a week on the calendar.
- src/state.stet has the tables and their rules, and src/access.stet says who may do what.
- The page calls weeks, free_days and logbook for a runner, and coaching, squad, trends and people for a coach.
- src/promises.stet, src/privacy.stet and src/free_day_claims.stet are only for proofs, and never run.
- site/src/ is the page, which starts in app.stet, and share/ has what both sides use.

The page uses Stet's look, data tables, sortable list, dialogs, menus, tabs, toasts, tooltips and MultiSelect. People is a plain list and not a data table, since each row is only a name and a menu. The seven days aren't a sortable board, since the plan chooses the days and nobody drags them. A workout's days are seven checkboxes and not a MultiSelect, since all seven fit in a row.

## Putting it online

For a hosting service, run `stet release --verify --target x86_64-linux-gnu` and then `stet deploy docker`, which adds a Dockerfile and out/backup. Ship everything in out/, and give it these settings. `stet doc DEPLOY BACKUPS` has the rest.
- HOST=0.0.0.0 serves other machines, and PORT is 8080 by default. HOSTS lists the names that people call it by, separated by commas, such as coach.example.com or a router's nas.lan or nas.fritz.box. The server refuses any other, apart from an address or a local name such as localhost.
- STET_BEHIND_PROXY=https says that a proxy in front of it handles TLS. With no proxy, as on a local network, set it to `none`. Passwords and cookies then travel unencrypted.
- DATA is the folder that it saves in, which has to be on a disk that lasts. After the first start, set DATA_THERE=1, so that it won't start empty if that disk is missing. Back it up with `out/backup --from FOLDER --to NEW_FOLDER`, and never with cp. Do that before you deploy, since an earlier release may refuse the data afterward.
- ADMIN_EMAIL and ADMIN_PASSWORD add a head coach. Without them the server starts, but has no coach. Use an address that's yours, since its mail can reset the password. Head coaches give out roles, and can demote or disable each other. If none can sign in, a new address adds another.
- SMTP is the mail relay's HOST:PORT, and SMTP_LOGIN is user:password@HOST if it needs a login. MAIL_FROM is the sender's address, and SITE_URL is where a mail's links lead. SMTP=log prints the mail instead of sending it.
