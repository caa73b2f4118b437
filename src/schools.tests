import server/scenarios { anonymous }
import ./people { coordinator }
import ./main { play }

test "a new server has no schools, and a visitor can't ask for them" with scenarios {
  play(() => {
    expect coordinator("ann").send(Server.schools.names()).is_empty()
    expect anonymous().send(Server.schools.names()) fails e and e.kind is :signed_out
  })
}
