// These tests run the real server on a simulated network, disk and clock.
import server/scenarios { Reply, anonymous, kill, start }
import ./fake_ranks { FakeRank }

with scenarios

fn with_server(scene: fn()) { scenarios.run(main, scene) }

fn first_timestep() -> Reply { anonymous().get("/runs/cmip/timesteps/0") }

test "a declaration outlasts a crash, and can't be changed" {
  with_server(() => {
    rank = FakeRank { rank: 0, of: 2 }
    expect rank.declare(5).status() == 201
    kill()
    start([])
    expect rank.declare(5).status() == 200
    expect rank.declare(6).text_at("error") == "different_size"
    expect FakeRank { rank: 1, of: 3 }.declare(5).text_at("error") == "different_ranks"
    expect FakeRank { rank: 1, of: 3, timestep: 1 }.declare(5).status() == 201
  })
}

test "a declaration that's out of range saves nothing" {
  with_server(() => {
    expect FakeRank { rank: 2, of: 2 }.declare(5).text_at("error") == "rank_out_of_range"
    expect FakeRank { rank: 0, of: 0 }.declare(5).status() == 400
    expect FakeRank { rank: 0, of: 65_537 }.declare(5).status() == 400
    expect FakeRank { rank: 0, of: 2 }.declare(-1).status() == 400
    expect FakeRank { rank: 0, of: 2 }.declare((1 << 40) + 1).status() == 400
    expect FakeRank { rank: -1, of: 2 }.declare(5).status() == 404
    expect FakeRank { rank: 0, of: 2, run: "a%20b" }.declare(5).status() == 404
    expect first_timestep().status() == 404
  })
}

test "the status names the missing and the incomplete ranks" {
  with_server(() => {
    _ = FakeRank { rank: 1, of: 4 }.declare(5)
    _ = FakeRank { rank: 2, of: 4 }.declare(0)
    _ = FakeRank { rank: 0, of: 4, timestep: 1 }.declare(0)
    _ = FakeRank { rank: 3, of: 4, run: "cmip2" }.declare(0)
    expect first_timestep().json_at("missing_ranks") == "[0,3]"
    expect first_timestep().json_at("incomplete_ranks") == "[1]"
  })
}
