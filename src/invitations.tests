import server/scenarios
import ./main { play }
import ./roles { Role }
import ./team { Team, disable, invite, joins, team }

test "someone who is disabled can't get back in by their own invitation" with scenarios {
  play(() => {
    Team { ada, bea, lee, .. } = team()
    (name, sender, role) = each(("ada", copy ada, Role.admin), ("lee", copy lee, Role.teacher))
    link = invite(sender, "max", role)
    disable(bea, name)
    expect not joins("max", link)
  })
}
