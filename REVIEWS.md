# Reviews

## 2027-01-08, of commit 84173f6

One small bug, on the page. I found none in the plan, in the logs or in who may see what.

The examples start on Monday 2027-03-01, in UTC, with the ticket's Ann. Her usual days are Monday (45 minutes), Tuesday (60), Thursday (45) and Saturday. The weeks of March 1 and 8 each have Long run, Intervals and Easy run.

### Bug: "These are your usual days." is shown under days that aren't
- **Input:** on Monday, Ann unticks this week's Tuesday and ticks its Wednesday. She opens the week on Thursday.
- **Right answer:** the page doesn't call Monday, Wednesday, Thursday and Saturday her usual days, since they aren't. That sentence is the only place where she's told what her usual days are.
- **What it did:** it showed those four days ticked, with "These are your usual days." under them, and no button to save them. Her usual days still have Tuesday and no Wednesday, so she can be led to think that the coming weeks have changed when they haven't.
- **Also seen:** she takes this week off on Monday, and opens it on Sunday. The sentence is under seven unticked days, right beside "Use my usual days".

### For the owner to decide
Each of these looks deliberate, and I saw each happen. Those that could hurt most come first.
1. **In midweek, the button that saves usual days names days that aren't ticked, and doesn't ask first.** Ann takes this week off on Monday. On Tuesday, with nothing ticked, she's offered "Make Mon my usual days and times". One press erases her other three days and their times, from every coming week that follows them. Next week's Long run and Intervals are dropped, and there's no undo. Likewise, after the swap in the bug above, Wednesday's button saves both Tuesday and Wednesday, and next week's Intervals stays on Tuesday. A test expects past days to stay as they usually are, but NOTES.md has no such rule.
2. **A run that's made up on the next Monday can't be logged on its real day.** If Sunday's Long run is run on Monday, the form offers only last week's days, and starts on Sunday. Logged so, it leaves a hard workout suggested for Tuesday, the day after she really ran hard.
3. **"Use my usual days" can hide a week's drops without ticking anything.** On the Sunday of Ann's week off, it takes "Falling out" from 3 to 0 until the week ends. Her page says "Nothing has been dropped." and "When can you run?"
4. **A minor hard workout on Sunday can cost next week's most important its only day.** With only March 7 and 8 ticked, 30 minutes of Hills gets the Sunday, and the Long run is dropped.
5. **Nobody can correct a log of the wrong workout after ten minutes.** If Ann logs Long run for Monday by mistake, it stays done, and she isn't offered it on Saturday.
6. **"Withdraw the invitation" doesn't ask first, and that person's plan is gone for good.** Inviting the same address again gives them empty weeks.
7. **"Falling out" can mislead in both directions.** It counts the ended weeks of someone who never accepted their invitation. And when a coach removes a dropped workout, the drop and its miss both vanish.
8. **Following a device east can end today for good.** At noon in London, Ann's zone is set to Auckland's and straight back. Her date stays Tuesday, and Monday's Easy run shows as missed.

### What I tried
- **The page, in scenes and in Chromium:** a week off on each later day of its week, bad and half-typed times, slow and lost connections, and a tab that slept overnight. Forms that stayed open through a coach's edit or removal, a reload, or the copy form's Sunday midnight. Logging, editing and undoing, two edits of one workout, odd names, zones and addresses, a table of 61 runners, and 600 random steps.
- **The built server:** a visitor and another runner calling the coach's exports, and a repeated call after a kill. Data that the first release (90eb564) saved opened with the same plans, log, miss and usual days.
- **Two callers at once:** when two head coaches demote each other, just one succeeds.
- **Size:** with 301 runners and 27 weeks of 14 full-size workouts each, no call that I timed took over 0.1 s, and a restart took 0.5 s. Only one runner had ticked any days, and no week had ended.
- **Not tried:** real mail, a real phone, backups, and a tab that stays open through a deploy.
