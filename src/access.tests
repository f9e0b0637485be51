import calls { Edit }
import server/access_test { Customer }
import server/scenarios { anonymous }
import server/two_worlds
import ./helpers/accounts { invited, signed_in }
import ./helpers/lessons { add_activity, good }
import ./main { play }
import ./people
import ./reviews

// This fails if a user can see or change what's another's, or use what's only for staff. It finds
// each export by itself. What colleagues are meant to share is listed here.
test "each route keeps users apart" with scenarios {
  set_time_limit(5m)
  access_test.run(play, set_up_users, [
    :shared("/_calls/account/join"),
    :shared("/_calls/reset/*"),
    :shared("/_calls/activities/*"),
    :shared("/_calls/evidence/*"),
    :shared("/_calls/finder/suggest"),
    :shared_input("/_calls/reviews/add", "activity_id"),
    :shared_input("/_calls/reviews/add_timed", "activity_id"),
  ])
}

// The test above lets a `:shared` route send anything. This one plays a scene twice, changing only
// a secret, and fails if any route then sends an outsider something different.
test "only a lead teacher can tell what a colleague's email address is" with scenarios {
  set_time_limit(5m)
  two_worlds.run(play, worlds => {
    (admin, (bo, _)) = (signed_in("admin"), invited("bo"))
    _ = worlds.secretly_either(
      owner: admin,
      outsiders: [bo, anonymous()],
      () => admin.post_call(Server.people.invite("Ann", "ann@example.com", :teacher)),
      () => admin.post_call(Server.people.invite("Ann", "amy@example.com", :teacher)),
    )
  })
}

// These list just what a lower role may use, so a route that's added later has to be refused too.
const only_for_members =
  "/_calls/* except /_calls/account/join /_calls/account/sign_in /_calls/reset/* /_calls/sign_out"

const only_for_admins = """
  /_calls/people/* except /_calls/people/list /_calls/people/invite /_calls/people/withdraw
  /_calls/people/set_disabled
  """

const changes_to_the_list = """
  /_calls/activities/* except /_calls/activities/list /_calls/activities/all
  /_calls/activities/one
  """

// This is called for each of two users, on one server.
fn set_up_users(name: Str) -> Customer {
  (user, signed_out, admin) = (invited(name).0, invited("old-{name}").0, signed_in("admin"))
  expect signed_out.post("/_calls/sign_out", "").status() == 204
  ((lead, _), (leaver, leaver_id)) = (invited("lead-{name}", :lead), invited("left-{name}", :lead))
  activity_id = add_activity(lead, "{name} origami")
  for teacher in [copy user, copy leaver] {
    review_id = teacher.send(Server.reviews.add(activity_id, good(5)))
    _ = teacher.send(Server.reviews.update(review_id, Edit.of(good(5), good(6))))
  }

  Customer {
    people: [user],
    staff: [copy admin, copy lead],  // They may see every user's data.
    staff_only: ["/_calls/people/*", changes_to_the_list],
    refused: [(signed_out, only_for_members), (lead, only_for_admins)],
    leavers: [(leaver, admin.new_call(Server.people.set_disabled(leaver_id, true)))],
  }
}
