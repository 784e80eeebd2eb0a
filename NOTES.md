# Notes

## Open questions
None.

## Rules that always hold
Who may see and do what:
- A **runner** sees their own weeks, and nothing of anyone else's. They're never sent anyone else's
  email address.
- Only the runner ticks their free days, says how long they have on them, and logs their workouts.
- Only the runner takes their week off, or puts it back on their usual days. Neither changes a workout,
  the coach's order, a log, the usual days, or another week's ticks and times.
- A runner can't add, change, remove or reorder workouts.
- Every **coach** sees every runner's weeks, sets their workouts and the order of importance, and
  invites or disables runners. No coach has runners of their own, and nobody sets their own workouts.
- A **head coach** is a coach who also gives out roles.
- No coach's or head coach's invitation that was waiting when a head coach was sent away lets anyone
  in, whoever sent it. "Sent away" means disabled or demoted, after they had joined.
- A visitor sees nothing but the forms for signing in and joining.

What the page says and asks:
- It only calls days a runner's usual days if they are, and never replaces those without asking.
- Nobody's role is raised on People without a question first.
- A copy goes to all whom its form shows, or to nobody.

The plan:
- It takes the unfinished workouts in the coach's order, and puts each on the earliest suitable day.
- It doesn't look ahead, even from a Sunday to the next week. So a minor hard workout on a Sunday can
  cost the next week's most important its only day.
- It only suggests a day that the runner has ticked, and that hasn't passed.
- It never suggests a workout on a day that isn't one of its days, or that has less time than it
  needs. It never shortens a workout.
- It never suggests a workout on a day that has another, whether that's finished or suggested,
  however much time is spare.
- It never suggests a hard workout next to a hard day, even from a Sunday to the next Monday.
- A workout is dropped only if the finished and more important ones leave it no suitable day, and
  every dropped workout is listed.
- A runner and their coach are shown the same days.

What has happened stays as it happened:
- Once a runner has a time zone, no change takes their date back. A flight west gives no day back.
- A finished workout never moves to another day, and a coach can't change or remove it.
- Ten minutes after a workout's first log, no log of it can be taken back or moved.
- Nobody logs a workout on a day that hasn't come yet.
- A log has the time at which it was made, and belongs to exactly one of its week's workouts.
- The workouts of a week that's over can't be changed.
- A day that has passed can't be ticked or unticked, and its time can't be changed, even by saving new
  usual days, taking the week off or putting it back on the usual days.
- Which workout was missed on a day that has ended isn't altered by a later change, to any week.
- No edit to a workout, and no change of days or times, alters what an ended day shows as missed.

## Other rules
- A week runs from Monday to Sunday, in the runner's own time zone. That's UTC until their first
  visit, when it's taken from their device. If the device later moves, the page offers to follow.
- Weeks can be planned and ticked up to 26 weeks ahead. A week has at most 14 workouts, and a new one
  goes last in the order.
- A workout has the weekdays that it may fall on, which are all seven at first and never none. They're
  changed like its other details, and a copy keeps them. Where there are fewer than seven, both lists
  of workouts say so, as in "Sat or Sun only", or for six, "Any day but Thu".
- The line under a workout's title leaves out its kind if the title is just that, whatever its capitals
  or the spaces around it.
- Choosing a workout's kind fills in its title and its usual effort, unless the coach has given their
  own. A saved effort counts as their own if it isn't the usual one for its kind. A title
  that they've typed in the form is their own, whatever it says, and so is a saved one unless it's
  exactly the name of its saved kind. A blank title never is.
- Cancel and Escape close a form, and a click outside it doesn't.
- An open form stays through Sunday midnight with all that's typed, and belongs to the week that it was
  opened for, while the page behind it turns to the new week. A log or a copy can still be sent. A
  coach's new or edited workout is refused, since that week is over.
- After a move west, a runner's date waits for the new zone to catch up. A move east can end a day
  early, and moving back doesn't undo that.
- A runner's first time zone can bring a day back, and so can setting back the server's clock. That
  day can then be ticked again, and has no miss until it ends. If it's a Sunday, its miss takes no
  account of a log on the Monday after it.
- A ticked day may have a time, in whole minutes from 1 to 1,440, and blank means no limit. It can only
  be set or cleared while the day is ticked and could still be unticked. Unticking a day forgets its
  time, and ticking one that's already ticked keeps it. The runner's week and the coach's page for them
  show it.
- A time is saved when its field is left, or at Enter. Anything else that's typed there is turned down
  with a message, and the day keeps the time that it had.
- A runner can save their usual days, with their times, and is offered that even if only a time
  differs. Those fill each coming week that doesn't count as ticked by hand, and setting or clearing a
  time counts as ticking. A week that has begun keeps the days and times that it had.
- "These are your usual days." and the button that saves them go by the seven days and times that the
  week shows, passed days too, and a time counts as soon as it's typed. The sentence is shown if all
  seven match, and otherwise the button, which names and saves just those. With no tick there's neither.
- If the runner has usual days, that button asks first, and names the old and the new with their times.
  The question closes at midnight as the two below do. If the usual days have changed since the page
  showed them, nothing is saved, and the page says so.
- "Take the week off" and "Use my usual days" work on any week whose days can be ticked, from today on.
  Each asks first and names the week's dates. If the page turns to a new week at midnight, the question
  closes with a notice, and nothing changes.
- "Take the week off" unticks the days, forgets their times, and counts as ticking by hand even if
  nothing was ticked. The runner can still tick and log afterward.
- "Use my usual days" gives the week the usual days and times as they're saved now, and it no longer
  counts as ticked by hand. It's left out and refused if the runner has saved none, or an empty set.
- Each of the two is left out if it would change no tick or time, and nothing that follows from being
  ticked by hand. That makes no difference to a week that has begun and has a ticked day, so there only
  the days that are left decide.
- Those two buttons and the one that saves usual days are under the week's days, so that they never
  push the days down a phone's screen.
- What an earlier release saved has all seven days for each workout, and no limit on any day.
- While a week has no ticked day and doesn't count as ticked by hand, its workouts wait, and don't count
  as dropped. So they wait again if "Use my usual days" leaves it with no tick, as it can late in a week.
- A workout is missed if its suggested day ends with nothing logged on it. The miss isn't shown
  once a late log covers that day or puts the workout before it, or if the coach removes the workout.
- A miss keeps the title, kind and effort that its workout had when the day ended, and that title is
  shown on the day and in the coach's table. One that an earlier release saved takes its workout as it
  stood at the upgrade. The plan and "Falling out" use the workout as it is now.
- Until a missed workout is finished, there's a sentence under the days for each title that it was
  missed under, which gives its new title if that differs.
- A log says what happened, so it may be on a busy day, beside another, next to a hard day or on a day
  that isn't the workout's, and may run over the day's time. It can be made at any later time, but only
  for a day in the workout's own week. Its minutes, feeling and comment can always be changed.
- Within a workout's ten minutes, its runner may undo and log it freely. If it's unlogged after them
  it can still be logged, and that log is final at once. The log's form says which applies. A copy has
  its own ten minutes, and a coach's edit gives no more. A log that an earlier release saved counts as
  its workout's first.
- A coach may remove a missed or dropped workout until its week ends.
- Until its week ends, a dropped workout's reason starts from the free days that haven't passed, and
  that no finished or more important workout has. It's the first of these that applies:
  1. There are none: "No free day is left for it."
  2. None is one of its days: "None of its days is still free."
  3. Each that is one of its days is ruled out by a hard neighbor: "Each day that it could have had is
     next to a hard day."
  4. Those that remain are too short: "It needs 60 minutes, and the most it could have had is 45." The
     second number is the longest of them.
- When a week ends, everything unfinished in it is dropped, even if no day was ever ticked.
- "Falling out" counts every drop, whatever its reason, in this week and up to eleven before it. It
  leaves out workouts that the coach removed, and runners who are disabled or have become coaches.
  The whole squad's goes by the coach's week, and counts runners who are only invited.
- The coach's table names every workout by its title, dropped ones too. A long title wraps, and takes
  no room from the days. One total counts the rows that say "No workouts", and another those that say
  "No days ticked".
- However the squad changes, each runner who matches the table's search is shown, or can be reached by
  its page buttons, without a reload.
- Workouts are only copied to weeks that have none. If one chosen runner's has any, nothing is copied.
- The copy form starts with the runner whose page it's on, and Enter picks the highlighted runner. While
  "To whom" shows text other than spaces, nothing is copied. The form stays as it is, and says to pick
  the runner from the list or clear the text.
- Someone who is disabled or made a coach keeps their weeks, and gets them back as a runner.
  Withdrawing an invitation hides what was planned for that person, but doesn't erase it.
- An invitation lapses after a week. That person then has to be invited again, and can't join or reset
  a password by themselves.
- Raising a role asks first, even for someone who is only invited, and even if it's done by inviting
  them again. The question gives their name, their address and the new role, and says that they'll see
  every runner's weeks and that a head coach can demote or disable whoever is asked. A first invitation
  doesn't ask, and nor does any other choice in the menu. If the page was too far behind to know that it
  should ask, nothing changes, and it says so.
- Sending a head coach away withdraws each unaccepted invitation whose role is then coach or head
  coach, even a lapsed or disabled one. People names the addresses until that notice is dismissed.
  Runners' invitations and accepted accounts stay. A change that's refused, or that changes nothing,
  withdraws nothing.
- Anyone may join, under any name. A coach always sees a runner's email address with their name in the
  table, on their page and in the copy form, and the searches there match it too. A long address wraps,
  and is never cut short, since two may differ only at the end. "Falling out" and a refused copy give
  no address.
