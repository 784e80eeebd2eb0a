# Notes

## Open questions
- **May a runner take back a log that was a slip?** The spec says that finished workouts never move.
  We let the runner undo a log for ten minutes, since a wrong tap would otherwise spoil the week.
  After that it's there for good.
- **Should the plan look ahead?** It does just what the spec says, and gives each workout in turn the
  earliest suitable day. So an easy run can take the day that a less important hard one needed, and
  an easy run can stay when a more important hard one has no day.
- **Do coaches have their own runners?** We take one server to be one coaching practice, so each of
  its coaches sees and plans for every runner.

## Rules that always hold
Who may see and do what:
- A **runner** sees their own weeks, and nothing of anyone else's.
- Only the runner ticks their free days, and only they log their workouts.
- A runner can't add, change, remove or reorder workouts.
- A **coach** sees every runner's weeks, sets their workouts and the order of importance, and invites
  or disables runners. Nobody sets their own workouts.
- A **head coach** is a coach who also gives out roles.
- A visitor sees nothing but the forms for signing in and joining.

The plan:
- It takes the unfinished workouts in the coach's order, and puts each on the earliest suitable day.
- It only suggests a day that the runner has ticked, and that hasn't passed.
- It never suggests a workout on a day that has another, whether that's finished or suggested.
- It never suggests a hard workout next to a hard day, even from a Sunday to the next Monday.
- A workout is dropped only if the finished and more important ones leave it no suitable day, and
  every dropped workout is listed.

What has happened stays as it happened:
- A finished workout never moves to another day, and a coach can't change or remove it.
- Nobody logs a workout on a day that hasn't come yet.
- The workouts of a week that's over can't be changed.

## Other rules
- A week runs from Monday to Sunday, in the runner's own time zone.
