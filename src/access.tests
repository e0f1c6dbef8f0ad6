import server/access_test { Customer }
import server/scenarios { anonymous }
import server/two_worlds
import ./helpers/lab { import_text }
import ./helpers/users { invited, joined, lab_head, technician }
import ./helpers/wood { beam, oak }
import ./main { play }
import ./people
import ./practice
import ./reports { Report }

// Everyone in the lab works on the same samples, so this tests the roles. It finds each export by
// itself, including any that's added later.
test "each route refuses those who may not use it" with scenarios {
  set_time_limit(5m)
  access_test.run(play, set_up_users, [:shared("/*")])
}

// This plays a scene twice, changing only a secret, and fails if any route then sends an outsider
// something different.
test "only the lab head can tell what someone's email address is" with scenarios {
  set_time_limit(5m)
  two_worlds.run(play, worlds => {
    (head, bo) = (lab_head(), technician("bo"))
    _ = worlds.secretly_either(
      owner: head,
      outsiders: [bo, anonymous()],
      () => head.post_call(Server.people.invite("Ann", "ann@example.com", :technician)),
      () => head.post_call(Server.people.invite("Ann", "amy@example.com", :technician)),
    )

    expect bo.send(Server.practice.load()) fails e and e.kind is :forbidden
    _ = import_text(bo, a_file)
  })
}

test "a newcomer or a visitor can't tell whether a sample has been reported" with scenarios {
  set_time_limit(5m)
  two_worlds.run(play, worlds => {
    (ann, mal) = (technician("ann"), joined("mal"))
    _ = worlds.secretly(owner: ann, outsiders: [mal, anonymous()], () => {
      ann.post_call(Server.reports.add(oak))
    })

    expect import_text(mal, a_file) fails e and e.kind is :forbidden
  })
}

// The tests above can't make up a file, so they're given one that has the oak's code.
const a_file = "code,ring_count,narrow_rings,last_year\nOAK,12,3,"

// This lists what an outsider may use, so that a route that's added later is refused too.
const only_for_the_lab =
  "/_calls/* except /_calls/account/* /_calls/reset/* /_calls/session /_calls/sign_out"

// This is called for each of two users, on one server.
fn set_up_users(name: Str) -> Customer {
  (user, newcomer, head) = (technician(name), joined("new-{name}"), lab_head())
  _ = user.send(Server.reports.add(Report { ..oak, code: "oak-{name}" }))
  _ = user.send(Server.reports.add(Report { ..beam, code: "beam-{name}" }))
  _ = import_text(user, "code,ring_count,narrow_rings,last_year\npeg-{name},12,3,")
  (leaver, leaver_id) = invited("left-{name}", :lab_head)
  head.send(Server.people.set_disabled(leaver_id, true))
  Customer {
    people: [user],
    staff: [head],
    staff_only: ["/_calls/decisions/*", "/_calls/people/*", "/_calls/practice/*"],
    refused: [(newcomer, only_for_the_lab), (leaver, only_for_the_lab)],
  }
}
