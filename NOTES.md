# Notes

## Open questions
None.

## Rules that always hold
Who may see and do what:
- A **runner** sees their own weeks, and nothing of anyone else's, not even an email address. They can't
  add, change, remove or reorder workouts.
- Only the runner ticks their days, gives them times, takes their week off, puts it back on their usual
  days, and logs their workouts.
- Every **coach** sees every runner's weeks, sets their workouts and the order of importance, and
  invites or disables runners. No coach has runners of their own, and nobody sets their own workouts.
- A **head coach** is a coach who also gives out roles.
- A visitor sees nothing but the forms for signing in and joining.
- No invitation to be a coach or a head coach that was waiting when a head coach was sent away lets
  anyone in, whoever sent it. "Sent away" means disabled or demoted, after they had joined.

What a press may change:
- The page only calls days a runner's usual days if they are, and never replaces those without asking.
- Taking a week off or putting it back changes no workout, order, log or usual days, and no other week.
- Nobody's role is raised on People without a question first.
- A copy goes to all whom its form shows, or to nobody.

The plan:
- It takes the unfinished workouts in the coach's order, and puts each on the earliest suitable day. It
  doesn't look ahead, so a minor hard workout on a Sunday can cost the next week's most important its
  only day.
- A suitable day is ticked, hasn't passed, is one of the workout's days and has all the time that it
  needs. The plan never shortens a workout.
- It never suggests a workout on a day that has another, finished or suggested, however much time is
  spare. It never suggests a hard one next to a hard day, even from a Sunday to the next Monday.
- A workout is dropped only if the finished and more important ones leave it no suitable day, and
  every dropped workout is listed.
- A runner and their coach are shown the same days.

What has happened stays as it happened:
- Once a runner has a time zone, no change takes their date back.
- Nothing changes the tick or the time of a day that has passed, or the workouts of a week that's over.
- A finished workout never moves to another day, and a coach can't change or remove it.
- Ten minutes after a workout's first log, no log of it can be taken back or moved.
- A log has the time at which it was made, belongs to exactly one of its week's workouts, and is never
  for a day that hasn't come.
- No later change, to any week, alters which workout was missed on a day that has ended. No edit to a
  workout, a tick or a time alters what that day shows as missed.

## Other rules
The calendar:
- A week runs from Monday to Sunday in the runner's own time zone, which is UTC until their first visit
  takes it from their device. If the device later moves, the page offers to follow. After a move west,
  their date waits for the new zone to catch up. A move east can end a day early, for good.
- A first time zone can bring a day back, and so can setting back the server's clock. That day can be
  ticked again, and has no miss until it ends. If it's a Sunday, its miss takes no account of a log on
  the Monday after it.
- At Sunday midnight the page turns to the new week. An open form keeps what's typed and stays with its
  own week, so a log or a copy can still be sent, and a new or edited workout is refused. An open
  question about a week's days or the usual days closes with a notice, and nothing changes.

Workouts:
- A week has at most 14 workouts. Each may fall on all seven days at first, and never on none. With
  fewer than seven, both lists say so, as in "Sat or Sun only" or, for six, "Any day but Thu".
- A coach may remove a missed or dropped workout until its week ends.
- The line under a title leaves out the kind if the title is just that, whatever its capitals or the
  spaces around it.
- Choosing a kind fills in its name as the title, and its usual effort, unless the coach has given their
  own. An effort is their own if they've chosen it in the form, or if it wasn't the usual one for its
  kind when the form opened. A title is their own if they've typed it in the form, whatever it says, or
  if it's the one that's saved now and isn't exactly the name of the saved kind. Once they've
  typed in its field, even that name is their own if someone else saves it. A blank title never is.
- Cancel and Escape close any form, and a click outside it doesn't.
- A copy keeps its workouts' days, and only fills weeks that have no workouts. If one chosen runner's
  has any, nobody gets it. The form starts with the runner whose page it's on, and Enter picks the
  highlighted runner. While "To whom" has text other than spaces, nothing is copied, and the form stays
  as it is and says to pick the runner from the list or clear the text.

A runner's days:
- A ticked day's time is in whole minutes, or blank for no limit, and the coach sees it too. It's saved
  when its field is left, or at Enter. Anything else is turned down with a message, and the day keeps
  the time that it had. Unticking a day forgets its time, and ticking a ticked day keeps it.
- A week counts as **ticked by hand** once the runner changes a tick or a time in it or takes it off,
  even with nothing ticked, and until they put it back on their usual days. While a week has no tick and
  isn't ticked by hand, its workouts wait, and don't count as dropped.
- **Usual days** have times too. They fill each week that hasn't begun and isn't ticked by hand. A
  runner who has saved seven busy days has none.
- "These are your usual days." is shown if they match all seven days and times that the week shows,
  passed days too, and a time counts as soon as it's typed. Otherwise a button names and saves those
  seven, and with no tick there's neither. If the runner has usual days, the button first asks, naming
  the old and the new with their times. If they've changed since the page showed them, nothing is
  saved, and the page says so.
- "Take the week off" unticks a week's days from today on, and "Use my usual days" gives those days the
  usual ticks and times as they're saved now. Each asks first and names the week's dates. Each is left
  out if it would change no tick or time, and nothing that follows from being ticked by hand. The second
  is also left out, and refused, for a runner with no usual days.
- Those three buttons are under the days, so that they never push the days down a phone's screen.

Logs, misses and drops:
- A log says what happened, so it may be on a busy day, beside another, next to a hard day or on a day
  that isn't the workout's, and may run over the day's time. It can be made at any later time, for a day
  in the workout's own week. Its minutes, feeling and comment can always be changed.
- Within a workout's ten minutes, its runner may undo and log it freely. A log that's made after them is
  final at once, and the log's form says which applies. A copy has its own ten minutes, and a coach's
  edit gives no more.
- A workout is **missed** if its suggested day ends with nothing logged on it. The miss keeps the
  title, kind and effort that it had then, and the day and the coach's table show that title. The plan
  and "Falling out" use the workout as it is now. The miss is hidden if the coach removes the workout,
  or a late log covers that day or puts the workout before it. Until the workout is finished, there's a
  sentence under the days for each title that it was missed under, with its new title if that differs.
- When a week ends, everything unfinished in it is dropped, even if no day was ever ticked. Until then,
  a drop's reason starts from the free days that haven't passed, and that no finished or more important
  workout has. It's the first of these that applies:
  1. There are none: "No free day is left for it."
  2. None is one of its days: "None of its days is still free."
  3. Each that is one of its days is ruled out by a hard neighbor: "Each day that it could have had is
     next to a hard day."
  4. Those that remain are too short: "It needs 60 minutes, and the most it could have had is 45." The
     second number is the longest of them.
- Where an earlier release saved less, a workout may fall on any day, a day has no limit, a log counts
  as its workout's first, and a miss takes its workout as it stood at the upgrade.

The coach's screens:
- The table names every workout by its title, dropped ones too. A long title wraps, and takes no room
  from the days. One total counts the rows that say "No workouts", and another those that say "No days
  ticked". However the squad changes, each runner who matches the search is shown, or can be reached by
  the page buttons, without a reload.
- "Falling out" counts every drop, whatever its reason, in this week and up to eleven before it. It
  leaves out workouts that the coach removed, and runners who are disabled or have become coaches. The
  whole squad's goes by the coach's week, and counts runners who are only invited.
- Anyone may join, under any name. So a coach always sees a runner's email address with their name in
  the table, on their page and in the copy form, and the searches there match it too. A long address
  wraps, and is never cut short. "Falling out" and a refused copy give no address.

People:
- Someone who is disabled or made a coach keeps their weeks, and gets them back as a runner.
  Withdrawing an invitation hides what was planned for that person, but doesn't erase it.
- An invitation lapses after a week. That person then has to be invited again, and can't join or reset
  a password by themselves.
- The question before a raise is the only one on People. It's also asked for someone who is only
  invited, and when they're invited again, but not for a first invitation. It gives their name, their
  address and the new role, and says that they'll see every runner's weeks and that a head coach can
  demote or disable whoever is asked. If the page was too far behind to know that it should ask, nothing
  changes, and it says so.
- Sending a head coach away withdraws just the unaccepted invitations whose role is then coach or head
  coach, even lapsed or disabled ones. People names their addresses until that notice is dismissed. A
  change that's refused, or that changes nothing, withdraws nothing.
