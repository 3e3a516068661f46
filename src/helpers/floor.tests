// The small factory that most scenes begin with.
import time { Date }
import server/scenarios { TestClient, move_clock }
import ../../share/ladder { Ladder, round_ladder }
import ../account { signed_in }
import ../people { invited }
import ./actions { accept_all, add_model, build }
import ./dates { february, march }

// Ann is the only assembler, and Sue and Tom are supervisors. `k1` is the only model's id.
pub data Floor {
  admin: TestClient,
  sue: TestClient,
  tom: TestClient,
  ann: TestClient,
  ann_id: Text,
  k1: Text,
}

// K1 has this ladder, and Sue has accepted these days of Ann's on it.
pub fn open_floor(ladder: Ladder, accepted: [(Date, Int)] = [], today: Date = march(3)) -> Floor {
  move_clock(24h * time.days_between(march(1), today))
  ((ann, ann_id), (sue, _), (tom, _)) =
    (invited("ann"), invited("sue", :supervisor), invited("tom", :supervisor))
  k1 = add_model(sue, "K1", ladder)
  for (date, units) in accepted { build(ann, date, k1, units) }
  accept_all(sue)
  Floor { admin: signed_in("admin"), sue, tom, ann, ann_id, k1 }
}

// Ann built 12 units on 10 February, but 120 were accepted. February pays her ¥2,800.
pub fn floor_with_a_slip() -> Floor {
  open_floor(round_ladder(), [(february(10), 120), (february(11), 10)])
}
