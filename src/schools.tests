import server/scenarios { anonymous }
import ./account { joined }
import ./main { play }

test "a new server has no schools, and a visitor can't ask for them" with scenarios {
  play(() => {
    expect joined("ann").send(Server.schools.names()).is_empty()
    expect anonymous().send(Server.schools.names()) fails e and e.kind is :signed_out
  })
}
