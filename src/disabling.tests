import server/scenarios
import ./main { play }
import ./team { Team, can_sign_in, disable, enable, team }

test "a lead teacher can't enable someone whom an admin disabled" with scenarios {
  play(() => {
    Team { ada, kim, .. } = team()
    disable(ada, "ann")
    expect enable(kim, "ann") fails e and e.kind is :forbidden
    expect not can_sign_in("ann")
  })
}
