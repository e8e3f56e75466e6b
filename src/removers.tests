// What a purge or a rewind does with a request that says more than it can act on.
import server/scenarios { anonymous }
import ./scenes { file_of, fill, is_unknown, operator, with_server }

with scenarios

test "a purge or a rewind with a query, or a purge with a body, is refused and takes nothing" {
  with_server(() => {
    for timestep in 0..=5 { fill(timestep, ["aa"]) }
    for (client, status) in [(operator(), 400), (anonymous(), 401)] {
      expect client.delete("/runs/cmip?timestep=3").status() == status
      expect client.call("DELETE", "/runs/cmip", `{"timestep": 3}`).status() == status
      expect client.put("/runs/cmip/attempts/2?through=3", `{"from": 2}`).status() == status
    }

    for timestep in 0..=5 { expect file_of(timestep).body == "aa" }
    expect anonymous().get("/runs/cmip/attempts").body == `{"attempts":[{"attempt":1,"from":0}]}`

    range = `{"from": 2, "through": 3}`
    expect operator().put("/runs/cmip/attempts/2", range).status() == 201
    for timestep in 0..=5 { expect is_unknown(timestep) == (timestep is 2 | 3) }
    expect operator().put("/runs/cmip/attempts/2?through=3", range).status() == 400
  })
}
