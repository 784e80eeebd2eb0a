# The Week That's Left

A running coach's plan that rearranges itself after a missed workout. The coach gives each runner a week of hard and easy workouts, in order of importance. Runners tick the days they're free and log what they finish, and whatever is left goes on the earliest suitable day, or is listed as dropped. The coach sees every runner's week side by side, and which kinds of workout keep falling out.

It's a web page and its server, written in Stet. NOTES.md has its rules and the open questions.

## Starting it

    ADMIN_EMAIL=you@example.com ADMIN_PASSWORD=a-long-password stet run --watch

Open http://127.0.0.1:8081, and sign in with those details as the head coach. Runners join by themselves, or you invite them from People. `stet run` prints the mail instead of sending it, and so does a built server with SMTP=log. The server also starts with no settings, but then has no coach. `stet run --watch` and the tests need Node 22.15 or later, and some tests need Chromium.

To check a change, run `stet prove --thorough` and `stet test --thorough --scripts`.

## What's proved, and what's only tested

**Proved of the planner** (src/planner.stet), for any week:
- It never suggests a workout on a day that has another, or a hard one next to a hard day.
- It only suggests free days that haven't passed, and leaves a finished workout on its day.
- Each other workout gets the earliest day that the finished and more important ones leave it, and is dropped only if there's none. No workout is lost.

The planner is told how many days have passed, and whether the days on either side of the week are hard. Working those out is only tested, and so is turning its answer into what the page shows.

**Proved of every change to a week** (src/week_rules.stet), and checked again as it's saved:
- Only a coach changes the workouts or their order, and never their own.
- Only the runner changes their free days and logs.
- A log keeps its day, and can only be taken back in its first ten minutes. A logged workout isn't changed or removed.
- Nothing is logged for a day that hasn't come, and a week that's over keeps its workouts. What day it is for the runner is only tested.

These say what's refused. That an allowed change is saved as it was asked for is only tested.

**Proved of privacy** (src/access.stet and src/main.stet): a saved week can only be opened for its runner or a coach. That a runner can't learn anything in other ways, such as from a count or a refusal, is only tested.

**Only tested:** the record of missed workouts, the reasons for a drop, the coach's totals, accounts and roles, and all of the page. The tests include stale screens, races, lost replies and restarts.

## Reading the code

- src/week.stet is what's saved, src/planner.stet places the workouts, and src/schedule.stet puts a week on the calendar.
- src/state.stet has the tables and their rules, and src/access.stet says who may do what.
- The page calls weeks, free_days and logbook for a runner, and coaching, squad and trends for a coach.
- site/src/ is the page, which starts in app.stet, and share/ has what both sides use.

The page uses Stet's look, data tables, sortable list, dialogs, menus, tabs, toasts, tooltips and MultiSelect. People is a plain list and not a data table, since each row is only a name and a menu. The seven days aren't a sortable board, since the plan chooses the days and nobody drags them.

## Putting it online

For a hosting service, run `stet release --verify --target x86_64-linux-gnu` and then `stet deploy docker`, which adds a Dockerfile and out/backup. Ship everything in out/, and give it these settings. `stet doc DEPLOY BACKUPS` has the rest.
- HOST=0.0.0.0 serves other machines, and PORT is 8080 by default. HOSTS lists the names that people call it by, separated by commas, such as coach.example.com or a router's nas.lan or nas.fritz.box. The server refuses any other, apart from an address or a local name such as localhost.
- STET_BEHIND_PROXY=https says that a proxy in front of it handles TLS. With no proxy, as on a local network, set it to `none`. Passwords and cookies then travel unencrypted.
- DATA is the folder that it saves in, which has to be on a disk that lasts. After the first start, set DATA_THERE=1, so that it won't start empty if that disk is missing. Back it up with `out/backup --from FOLDER --to NEW_FOLDER`, and never with cp.
- ADMIN_EMAIL and ADMIN_PASSWORD add a head coach. Use an address that's yours, since its mail can reset the password. Head coaches give out roles, and can demote or disable each other. If none can sign in, a new address adds another.
- SMTP is the mail relay's HOST:PORT, and SMTP_LOGIN is user:password@HOST if it needs a login. MAIL_FROM is the sender's address, and SITE_URL is where a mail's links lead.
