import server/access_test { Customer }
import server/scenarios { anonymous }
import server/two_worlds
import ../share/ladder { usual_ladder }
import ./account { joined, signed_in }
import ./counts { Count }
import ./helpers/actions {
  accepting, add_model, amend, amending, build, closing, handing_in, withdrawing_amendment,
}
import ./helpers/dates { february, in_2027 }
import ./helpers/floor { Floor, open_floor }
import ./main { play }
import ./people { invited }
import ./places
import ./earnings
import ./models
import ./amendments
import ./sheets

// This fails if a user can see or change what's another's, or use what's only for staff. It finds
// each export by itself. What the app is meant to share is listed here.
test "each route keeps users apart" with scenarios {
  set_time_limit(5m)
  access_test.run(play_with_a_model, set_up_users, [:shared("/_calls/reset/*")])
}

// The test above lets a `:shared` route send anything. This one plays a scene twice, changing only
// a secret, and fails if any route then sends an outsider something different.
test "only staff can tell what a member's email address is" with scenarios {
  set_time_limit(5m)
  two_worlds.run(play, worlds => {
    (admin, (bo, _)) = (signed_in("admin"), invited("bo"))
    _ = worlds.secretly_either(
      owner: admin,
      outsiders: [bo, anonymous()],
      () => admin.post_call(Server.people.invite("Ann", "ann@example.com", :assembler)),
      () => admin.post_call(Server.people.invite("Ann", "amy@example.com", :assembler)),
    )

    k1 = add_model(admin, "K1")
    details = admin.send(Server.models.one(k1)).details
    for outsider in [copy bo, anonymous()] {
      expect add_model(outsider, "K2") fails e and e.kind is :forbidden | :signed_out
      expect outsider.send(Server.models.update(k1, calls.Edit.of(details, details))) fails e
        and e.kind is :forbidden | :signed_out
      expect outsider.send(closing(admin, in_2027(2))) fails e
        and e.kind is :forbidden | :signed_out
    }
  })
}

test "an assembler can't tell whether another has handed in work, or been paid" with scenarios {
  set_time_limit(5m)
  two_worlds.run(play, worlds => {
    Floor { admin, ann, k1, .. } = open_floor(usual_ladder())
    (bo, bo_id) = invited("bo")
    build(ann, february(25), k1, 4)
    _ = worlds.secretly(owner: bo, outsiders: [copy ann, anonymous()], () => {
      build(bo, february(24), k1, 12)
      admin.send(accepting(admin, "bo", february(24)))
      amend(bo, bo_id, february(24), k1, 2)
      bo.post_call(handing_in(bo, february(25), [(k1, 7)]))
    })

    estimating = Server.sheets.estimate(february(26), [Count { model_id: k1, units: 7 }])
    expect ann.send(estimating)?.pay == 204  // 6 × 30 + 24, from her own four units alone
    expect ann.send(Server.places.list(bo_id)) fails e and e.kind is :forbidden
    for outsider in [copy ann, anonymous()] {
      expect outsider.send(Server.amendments.day(bo_id, february(24))) fails e
        and e.kind is :forbidden | :signed_out
      expect outsider.send(Server.amendments.estimate(bo_id, february(24), [])) fails e
        and e.kind is :forbidden | :signed_out
    }
  })
}

// A new export fails this, until it's listed here and has its proof in privacy.stet.
test "each export that shows an assembler the saved data has a proof of privacy" with scenarios {
  play(() => {
    others = files_for_staff + ["/_calls/reset/*"]
    exports = scenarios.served_routes().filter_map(((_, path)) => {
      if others.any(it => path.starts_with(it.replace("*", ""))) { return none }
      Text(try path.strip_prefix("/_calls/"))
    })

    // These are the library's work, and aren't given the sheets.
    left_out = ["account/change_password", "account/sign_in", "live", "session", "sign_out"]
    expect exports.filter(it => not left_out.has(it)).sorted() == [
      "account/me", "amendments/day", "amendments/estimate", "amendments/withdraw",
      "amendments/write", "earnings/statement", "places/list", "sheets/day", "sheets/estimate",
      "sheets/hand_in", "sheets/withdraw",
    ]
  })
}

const files_for_staff: List<Text> = [
  "/_calls/people/*", "/_calls/models/*", "/_calls/orders/*", "/_calls/payroll/*",
  "/_calls/review/*",
]

// List what a lower role may use after `except`, so that a route that's added later is refused too.
const only_for_admins = """
  /_calls/people/* except /_calls/people/list /_calls/people/withdraw /_calls/people/set_disabled
  """

// Both users work on this model, so a figure that mixed their units would show.
fn play_with_a_model(scene: fn()) {
  play(() => {
    _ = add_model(signed_in("admin"), "K1")
    scene()
  })
}

// This is called for each of two users, on one server. If the test can't make an export work, it
// prints a line to add here, and a release waits for that.
fn set_up_users(name: Str) -> Customer {
  ((user, user_id), signed_out, admin) = (invited(name), joined("old-{name}"), signed_in("admin"))
  expect signed_out.post("/_calls/sign_out", "").status() == 204
  ((clerk, _), (leaver, leaver_id)) =
    (invited("clerk-{name}", :supervisor), invited("left-{name}", :supervisor))
  model_id = admin.send(Server.models.list())[0].id
  for day in 25..=27 {
    _ = user.send(handing_in(user, february(day), [(model_id, 4)], note: "from {name}"))
  }

  _ = user.send(Server.sheets.estimate(february(28), [Count { model_id, units: 5 }]))
  _ = user.send(Server.places.list(user_id))
  _ = user.send(Server.earnings.statement(user_id, in_2027(2)))
  for day in 22..=23 {
    build(user, february(day), model_id, 4)
    admin.send(accepting(admin, name, february(day)))
  }

  for day in 22..=23 {
    _ = user.send(amending(user, user_id, february(day), [(model_id, 3)], reason: "by {name}"))
  }

  user.send(withdrawing_amendment(user, user_id, february(22)))
  _ = user.send(Server.amendments.estimate(user_id, february(22), [Count { model_id, units: 5 }]))
  build(user, february(21), model_id, 4)
  admin.send(accepting(admin, name, february(21)))
  Customer {
    people: [user],
    staff: [copy admin, copy clerk],  // They may see every user's data.
    staff_only: files_for_staff,
    refused: [(signed_out, "/_calls/account/me"), (clerk, only_for_admins)],
    leavers: [(leaver, admin.new_call(Server.people.set_disabled(leaver_id, true)))],
  }
}
