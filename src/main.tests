// These tests run the real server on a simulated network, disk and clock.
import server/scenarios { anonymous, kill, start }

with scenarios

test "a declared size outlasts a crash, and can't be changed" {
  scenarios.run(main, () => {
    path = "/runs/cmip/timesteps/0/slabs/0"
    expect anonymous().put(path, `{"size":5}`).status() == 201
    kill()
    start([])
    expect anonymous().put(path, `{"size":5}`).status() == 200
    expect anonymous().put(path, `{"size":6}`).text_at("error") == "different_size"
  })
}
