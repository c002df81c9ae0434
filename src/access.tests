import server/access_test { Customer }
import server/scenarios { anonymous }
import server/two_worlds
import ./account { joined, signed_in }
import ./main { play }
import ./team { invited }

// This fails if a role can use an export that isn't for it. It finds each export by itself. The
// whole team works on the same trees, so nothing is kept apart between them.
test "each role is refused what isn't theirs to do" with scenarios {
  set_time_limit(5m)
  access_test.run(play, set_up_users, [:shared("/*")])
}

// The test above lets a `:shared` route send anything. This one plays a scene twice, changing only
// a secret, and fails if any route then sends an outsider something different. Copy it for each
// thing that your app hides, such as a private title or a bid.
test "only staff can tell what a member's email address is" with scenarios {
  set_time_limit(5m)
  two_worlds.run(play, worlds => {
    (admin, (bo, _)) = (signed_in("admin"), invited("bo"))
    _ = worlds.secretly_either(
      owner: admin,
      outsiders: [bo, anonymous()],
      () => admin.post_call(Server.team.invite("Ann", "ann@example.com", :genealogist)),
      () => admin.post_call(Server.team.invite("Ann", "amy@example.com", :genealogist)),
    )
  })
}

// List what a lower role may use after `except`, so that a route that's added later is refused too.
const only_for_admins = """
  /_calls/team/* except /_calls/team/list /_calls/team/invite /_calls/team/withdraw
  /_calls/team/set_disabled
  """

const only_for_the_team = """
  /_calls/* except /_calls/account/me /_calls/account/join /_calls/account/sign_in /_calls/reset/*
  /_calls/session /_calls/sign_out
  """

// This is called for each of two users, on one server. If the test can't make an export work, it
// prints a line to add here, and a release waits for that.
fn set_up_users(name: Str) -> Customer {
  (genealogist, signed_out, admin) = (joined(name), joined("old-{name}"), signed_in("admin"))
  expect signed_out.post("/_calls/sign_out", "").status() == 204
  (archivist, _) = invited("archivist-{name}", :archivist)
  (leaver, leaver_id) = invited("left-{name}", :archivist)
  admin.send(Server.team.set_disabled(leaver_id, true))
  Customer {
    people: [genealogist],
    staff: [admin, copy archivist],
    staff_only: ["/_calls/team/*", "/_calls/samples/*", "/_calls/releases/*"],
    refused: [
      (signed_out, only_for_the_team),
      (leaver, only_for_the_team),
      (archivist, only_for_admins),
    ],
  }
}
