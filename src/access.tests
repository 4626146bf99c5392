import server/access_test { Customer }
import server/scenarios { anonymous }
import server/two_worlds
import ./account { joined, signed_in }
import ./main { play }
import ./people { invited }
import ./reports { lynx_at_mill }
import ./corrections { correct }
import ./snowfalls { snowed }
import ./trails { join_reports, see }

// This fails if a walker can see or change what's another's, or use what's only for rangers. It
// finds each export by itself.
test "each route keeps users apart" with scenarios {
  set_time_limit(5m)
  access_test.run(play, set_up_users, [
    :shared("/_calls/account/join"),
    :shared("/_calls/reset/*"),
  ])
}

// Each of the next tests plays a scene twice, changing only a secret, and fails if any route then
// sends an outsider something different.
test "only rangers can tell what a walker's email address is" with scenarios {
  set_time_limit(5m)
  two_worlds.run(play, worlds => {
    (admin, (bo, _)) = (signed_in("admin"), invited("bo"))
    _ = worlds.secretly_either(
      owner: admin,
      outsiders: [bo, anonymous()],
      () => admin.post_call(Server.people.invite("Ann", "ann@example.com", :walker)),
      () => admin.post_call(Server.people.invite("Ann", "amy@example.com", :walker)),
    )
  })
}

test "a walker can't tell that someone else has reported a track" with scenarios {
  set_time_limit(5m)
  two_worlds.run(play, worlds => {
    (ann, bo) = (joined("ann"), joined("bo"))
    _ = worlds.secretly(
      owner: ann,
      outsiders: [copy bo, anonymous()],
      () => ann.post_call(Server.reports.send(lynx_at_mill, 0)),
    )

    bo.send(Server.reports.send(lynx_at_mill, 0))
  })
}

test "a walker can't tell what the ranger has done, even with their own reports" with scenarios {
  set_time_limit(5m)
  two_worlds.run(play, worlds => {
    (ranger, ann) = (signed_in("admin"), joined("ann"))
    for hours in 0..4 { ann.send(Server.reports.send(lynx_at_mill, hours * 60)) }
    _ = worlds.secretly(owner: ranger, outsiders: [copy ann, anonymous()], () => {
      snowed(ranger, 20)
      correct(ranger, 4, :fox, is_set_aside: true)
      join_reports(ranger, [1, 2, 3])
      ranger.post_call(Server.trails.separate(see(ranger, 3), 3))
    })

    for position in 0..4 { ann.send(Server.reports.withdraw(position)) }
  })
}

// List what a lower role may use after `except`, so that a route that's added later is refused too.
const only_for_rangers = """
  /_calls/* except /_calls/account/* /_calls/reset/* /_calls/reports/* /_calls/sign_out /_calls/session
  """

const only_for_admins = """
  /_calls/people/* except /_calls/people/list /_calls/people/invite /_calls/people/withdraw
  /_calls/people/set_disabled
  """

// This is called for each of two users, on one server. If the test can't make an export work, it
// prints a line to add here, and a release waits for that.
fn set_up_users(name: Str) -> Customer {
  (user, signed_out, admin) = (joined(name), joined("old-{name}"), signed_in("admin"))
  expect signed_out.post("/_calls/sign_out", "").status() == 204
  ((ranger, _), (leaver, leaver_id)) =
    (invited("ranger-{name}", :ranger), invited("left-{name}", :ranger))
  user.send(Server.reports.send(lynx_at_mill, 0))
  user.send(Server.reports.withdraw(0))
  Customer {
    people: [user],
    staff: [copy admin, copy ranger],  // They may see every user's data.
    staff_only: [only_for_rangers],
    refused: [(signed_out, "/_calls/account/my_name"), (ranger, only_for_admins)],
    leavers: [(leaver, admin.new_call(Server.people.set_disabled(leaver_id, true)))],
  }
}
