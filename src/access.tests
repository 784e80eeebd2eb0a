import calls { Edit, Seen }
import server/access_test { Customer }
import server/scenarios { TestClient, anonymous }
import server/two_worlds
import ../share/training { Details, Kind, Report }
import ./coaching
import ./free_days
import ./logbook
import ./main { play }
import ./people
import ./profile
import ./roles { Role }
import ./samples { details_of, free_on, march, usual_report }
import ./scenes { Pair, coached, invited, joined, save_usual, signed_in, undoing }
import ./weeks

// This fails if a runner can see or change what's another's, or use what's only for coaches. It
// finds each export by itself.
test "each route keeps users apart" with scenarios {
  set_time_limit(5m)
  access_test.run(play, set_up_users, [
    :shared("/_calls/account/join"),
    :shared("/_calls/reset/*"),
  ])
}

// The test above lets a `:shared` route send anything. This one plays a scene twice, changing only
// a secret, and fails if any route then sends an outsider something different.
test "only coaches can tell what a member's email address is" with scenarios {
  set_time_limit(5m)
  two_worlds.run(play, worlds => {
    (admin, (bo, bo_id)) = (signed_in("admin"), invited("bo"))
    _ = worlds.secretly_either(
      owner: admin,
      outsiders: [bo, anonymous()],
      () => admin.post_call(Server.people.invite("Ann", "ann@example.com", :runner)),
      () => admin.post_call(Server.people.invite("Ann", "amy@example.com", :runner)),
    )
    bo.send(Server.profile.set_time_zone("Europe/Oslo"))
    save_usual(bo, free_on())
    bo.send(Server.free_days.use_usual(march(1)))
    _ = bo.post_call(Server.coaching.copy_week(bo_id, march(1), [bo_id], march(8)))
  })
}

test "a runner can tell nothing about another's workouts, free days or logs" with scenarios {
  set_time_limit(5m)
  two_worlds.run(play, worlds => {
    (ann, bo) = (coached("ann"), coached("bo", [:tempo, :hills]))
    _ = worlds.secretly(owner: ann.runner, outsiders: [bo.runner, anonymous()], () => {
      ann.give(march(1), [:tempo, :hills])
      ann.log(:tempo, 1)
      ann.tick_for(3, 45)
      ann.runner.post_call(Server.free_days.set_usual(free_on(), Seen.of(none)))
    })

    bo.runner.send(Server.profile.set_time_zone("Europe/Oslo"))
    bo.log(:tempo, 1)
    _ = bo.runner.post_call(Server.free_days.use_usual(march(8)))
    save_usual(bo.runner, free_on("..W...."))
    bo.runner.send(Server.free_days.use_usual(march(8)))
    _ = bo.runner.post_call(Server.weeks.of_runner(ann.id, none))
    _ = bo.runner.post_call(Server.coaching.copy_week(ann.id, march(1), [bo.id], march(8)))
  })
}

// List what a lower role may use after `except`, so that a route that's added later is refused too.
const only_for_head_coaches = """
  /_calls/people/* except /_calls/people/list /_calls/people/invite /_calls/people/withdraw
  /_calls/people/set_disabled
  """

// This is called for each of two users, on one server. If the test can't make an export work, it
// prints a line to add here, and a release waits for that.
fn set_up_users(name: Str) -> Customer {
  (user, signed_out, admin) = (joined(name), joined("old-{name}"), signed_in("admin"))
  expect signed_out.post("/_calls/sign_out", "").status() == 204
  ((clerk, _), (leaver, leaver_id)) =
    (invited("clerk-{name}", :coach), invited("left-{name}", :coach))
  (_, riser_id) = invited("riser-{name}")
  for role in [Role.coach, Role.head_coach] {
    _ = admin.send(Server.people.set_role(riser_id, role, may_raise: true))
  }

  train(admin, user, name)
  Customer {
    people: [user],
    staff: [copy admin, copy clerk],  // They may see every user's data.
    staff_only: [
      "/_calls/people/*", "/_calls/coaching/*", "/_calls/squad/*", "/_calls/trends/*",
      "/_calls/weeks/of_runner",
    ],
    refused: [(signed_out, "/_calls/account/me"), (clerk, only_for_head_coaches)],
    leavers: [(leaver, admin.new_call(Server.people.set_disabled(leaver_id, true)))],
  }
}

// Fills in a week, with `name` in its texts so that a leak of them is noticed.
fn train(coach: TestClient, runner: TestClient, name: Str) {
  runner.send(Server.profile.set_time_zone("Europe/Oslo"))
  id = runner.send(Server.weeks.mine(none)).runner_id
  for kind in [Kind.tempo, Kind.hills, Kind.recovery] {
    coach.send(Server.coaching.add(id, march(1), Details { ..details_of(kind), notes: name }))
  }

  pair = Pair { coach, runner, id }
  pair.tick([1, 3])
  pair.tick_for(3, 45)
  save_usual(runner, free_on())
  runner.send(Server.free_days.take_week_off(march(15)))
  runner.send(Server.free_days.use_usual(march(15)))
  for kind in [Kind.tempo, Kind.hills] { pair.log(kind, 1) }
  runner.send(undoing(pair.week().entries[1]))
  tough = Report { ..usual_report, feeling: :tough, comment: name }
  runner.send(Server.logbook.finish(Seen.of(pair.workout(:hills)), march(1), tough))
  runner.send(undoing(pair.week().entries[1]))
  change = Edit.of(usual_report, tough)
  _ = runner.send(Server.logbook.revise(march(1), pair.workout(:tempo).id, change))

  recovery = pair.workout(:recovery)
  longer = Edit.of(recovery.details, Details { ..recovery.details, minutes: 60 })
  _ = coach.send(Server.coaching.update(id, march(1), recovery.id, longer))
  coach.send(Server.coaching.copy_week(id, march(1), [id], march(8)))
}
