# Reviews

## 2027-01-08, of commit 84173f6

One small bug, on the page. I found none in the plan, in the logs or in who may see what.

The examples start on Monday 2027-03-01, in UTC, with the ticket's Ann. Her usual days are Monday (45 minutes), Tuesday (60), Thursday (45) and Saturday. The weeks of March 1 and 8 each have Long run, Intervals and Easy run.

### Bug: "These are your usual days." is shown under days that aren't
- **Input:** on Monday, Ann unticks this week's Tuesday and ticks its Wednesday. She opens the week on Thursday.
- **Right answer:** the page doesn't call Monday, Wednesday, Thursday and Saturday her usual days, since they aren't. That sentence is the only place where she's told what her usual days are.
- **What it did:** it showed those four days ticked, with "These are your usual days." under them, and no button to save them. Her usual days still have Tuesday and no Wednesday, so she can be led to think that the coming weeks have changed when they haven't.
- **Also seen:** she takes this week off on Monday, and opens it on Sunday. The sentence is under seven unticked days, right beside "Use my usual days".

### For the owner to decide
Each of these looks deliberate, and I saw each happen. Those that could hurt most come first.
1. **In midweek, the button that saves usual days names days that aren't ticked, and doesn't ask first.** Ann takes this week off on Monday. On Tuesday, with nothing ticked, she's offered "Make Mon my usual days and times". One press erases her other three days and their times, from every coming week that follows them. Next week's Long run and Intervals are dropped, and there's no undo. Likewise, after the swap in the bug above, Wednesday's button saves both Tuesday and Wednesday, and next week's Intervals stays on Tuesday. A test expects past days to stay as they usually are, but NOTES.md has no such rule.
2. **A run that's made up on the next Monday can't be logged on its real day.** If Sunday's Long run is run on Monday, the form offers only last week's days, and starts on Sunday. Logged so, it leaves a hard workout suggested for Tuesday, the day after she really ran hard.
3. **"Use my usual days" can hide a week's drops without ticking anything.** On the Sunday of Ann's week off, it takes "Falling out" from 3 to 0 until the week ends. Her page says "Nothing has been dropped." and "When can you run?"
4. **A minor hard workout on Sunday can cost next week's most important its only day.** With only March 7 and 8 ticked, 30 minutes of Hills gets the Sunday, and the Long run is dropped.
5. **Nobody can correct a log of the wrong workout after ten minutes.** If Ann logs Long run for Monday by mistake, it stays done, and she isn't offered it on Saturday.
6. **"Withdraw the invitation" doesn't ask first, and that person's plan is gone for good.** Inviting the same address again gives them empty weeks.
7. **"Falling out" can mislead in both directions.** It counts the ended weeks of someone who never accepted their invitation. And when a coach removes a dropped workout, the drop and its miss both vanish.
8. **Following a device east can end today for good.** At noon in London, Ann's zone is set to Auckland's and straight back. Her date stays Tuesday, and Monday's Easy run shows as missed.

### What I tried
- **The page, in scenes and in Chromium:** a week off on each later day of its week, bad and half-typed times, slow and lost connections, and a tab that slept overnight. Forms that stayed open through a coach's edit or removal, a reload, or the copy form's Sunday midnight. Logging, editing and undoing, two edits of one workout, odd names, zones and addresses, a table of 61 runners, and 600 random steps.
- **The built server:** a visitor and another runner calling the coach's exports, and a repeated call after a kill. Data that the first release (90eb564) saved opened with the same plans, log, miss and usual days.
- **Two callers at once:** when two head coaches demote each other, just one succeeds.
- **Size:** with 301 runners and 27 weeks of 14 full-size workouts each, no call that I timed took over 0.1 s, and a restart took 0.5 s. Only one runner had ticked any days, and no week had ended.
- **Not tried:** real mail, a real phone, backups, and a tab that stays open through a deploy.

## 2027-01-08, a second review, of commit e869c7f

Two small bugs, both on the coach's pages. I found none in the plan, in the logs, in what's saved or in who may see what. The code hasn't changed since the review above, so its bug and its questions are still open. The examples use the same Ann and the same date.

### Bug: choosing a kind replaces the coach's own title, if that's the name of any kind
- **Input:** the coach presses "Add a workout", types the title "Hills", and then chooses the kind Long run. They enter 50 minutes, and add it.
- **Right answer:** its title is "Hills". NOTES.md says that choosing a kind fills in the title "unless the coach has given their own". "hills" and "Hills x6" are both kept.
- **What it did:** it changed the field to "Long run", and the workout was saved with that title.
- **Also seen:** a saved Cross-training workout is titled "Recovery". The coach edits it, changes only its kind to Easy run, and saves. Its title is now "Easy run".

### Bug: the coach's table can show only some of the runners, with no way to the next page
- **Input:** there are 26 runners, and the coach sets "Rows per page" to 10. While the table is open, one runner is disabled from another tab or device.
- **Right answer:** the table shows all 25, or keeps its buttons for the other pages. SPEC.md says that the coach sees every runner's week.
- **What it did:** under the heading "25 runners", it showed the first ten. The page buttons, the row count and "Rows per page" had all gone. The rest came back after a reload, or after going to People and back.

### For the owner to decide
Each of these looks deliberate, and I saw each happen. Those that could hurt most come first.
1. **"Make a head coach" doesn't ask first, and it's next to "Disable".** One slip in Ann's menu on People makes her a head coach at once. A head coach sees every runner's weeks and address, and can demote the one who slipped.
2. **The copy form can fill the wrong runner's week.** It starts with the runner whose page it's on. On Ann's week of March 8, the coach types Bo's whole address and presses Copy, without picking him from the list. It says "Copied to 1 runner.", but that was Ann, and Bo gets nothing. If Bo is picked, Ann gets a copy too unless she's taken out. A copy has no undo.
3. **A runner whose invitation has lapsed is locked out, and the coach can't tell.** After a week, joining is refused and "Forgot your password?" mails nothing, so the runner has to ask to be invited again. People still says "Invited", as it does for a fresh invitation and for an address that the mail relay refused.
4. **Ticking a day and unticking it again stops a week from following the usual days.** If Ann does that to next Sunday, and then changes her usual days, next week keeps the old ones. The same goes for a coming week from which she saved her usual days, though it said "These are your usual days." "Use my usual days" mends it, if she notices.
5. **"I can't run today" loses the day's time, and doesn't ask first.** Ann presses it on Monday and ticks the day again. Her 45 minutes have become no limit, so she's now told to run 60 minutes of Intervals today.
6. **A time is lost if the tab is closed while its field still has the focus.** Ann types 30 for Tuesday and closes the tab. Tuesday still has 60.
7. **"Falling out" goes by the coach's week, and not by each runner's.** Ann is in Los Angeles, has finished all of this week, and has taken next week off. On her Sunday at 17:00, her coach in UTC sees three drops under "This week", while the coach's page for her says "Nothing has been dropped."

### What I tried
- **Accounts, in scenes:** an invited runner who joins by themselves or asks for a reset, before and after the invitation lapses. Invitations that are disabled, raised to coach, or sent to an address that's taken, and a link opened in someone else's browser. A session that ends under an open form, followed by the same runner's sign-in or another's. A coach who's demoted on each of the four coach's screens is sent nothing more of a runner's changes.
- **The coach's pages:** reordering by keyboard and while offline, an edit that meets another's, lost replies to a new workout, and the copy form's search. The table's pages, order and search, with accented names. I looked at them in Chromium at a phone's size, and some sideways or in dark mode.
- **The runner's page:** double presses, odd minutes in a log, bad dates in the address, and six browser languages.
- **Mail, from the built server to a stand-in relay:** refused, deferred and hanging addresses didn't hold up the good ones. An invitation that was waiting at a kill was sent after the restart, and its link worked.
- **Deploys:** data from each of four earlier releases (761113b, 1663707, 349f129 and 5c70c15) opened after a kill, with the same plans, log and ticks. In Chromium, a log form that stayed open through a deploy from 5c70c15 was saved. One from 349f129 was refused as out of date, and its comment was quoted after the reload.
- **The data folder:** the server refuses to start on a file that's cut short, on one with a flipped bit, and on a folder that another server is using. A folder that's reached through a link works.
- **Several callers, and size:** of eight copies to the same weeks at once, just one succeeds, and so does one of five logs of one workout. Copying 14 full-size workouts to 301 runners took 0.06 s.
- **Not tried:** backups and the Dockerfile, since this machine lacks the tool that `stet deploy` needs for them. Nor a mail relay with TLS or a login, a real phone, or a large squad with many ended weeks.
