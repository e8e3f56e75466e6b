import server/scenarios { anonymous, checkpoint, kill, start }
import ./fake_ranks { FakeRank }
import ./scenes {
  ask_to_rewind, begin_attempt, file_of, fill, is_unknown, operator, status_of, with_server,
}

with scenarios

test "a rewind takes back finished and half-sent timesteps, and the new attempt starts afresh" {
  with_server(() => {
    for timestep in 0..3 { fill(timestep, ["aa", "aa"]) }
    tag = file_of(1).header("etag")
    expect FakeRank { rank: 0, of: 2, timestep: 3 }.upload(["aa"]) == [201, 201]

    begin_attempt(2, from: 2)
    expect is_unknown(2) and is_unknown(3) and anonymous().get("/").contains("There are none.")

    fill(2, ["B", "CC", "DDD"], attempt: 2)
    expect file_of(2).body == "BCCDDD" and status_of(2).int_at("attempt") == 2
    expect status_of(1).int_at("attempt") == 1
    expect file_of(1).header("etag") == tag and file_of(1).body == "aaaa"

    page = anonymous().get("/runs/cmip")
    expect page.contains("<th>Timestep</th><th>Attempt</th>") and not page.contains("<td>3</td>")
    expect page.contains("<td>2</td><td>2</td>") and page.contains("<td>0</td><td>1</td>")
  })
}

test "an upload from another attempt than its timestep's is refused" {
  with_server(() => {
    fill(1, ["aa", "aa"])
    begin_attempt(2, from: 2)
    stale = FakeRank { rank: 0, of: 2, timestep: 9 }
    for rank in [stale, FakeRank { ..stale, attempt: 3 }, FakeRank { ..stale, rank: 2 }] {
      refused = rank.declare(2)
      expect refused.status() == 409 and refused.text_at("error") == "wrong_attempt"
      expect refused.text_at("message") == "the timestep belongs to attempt 2"
    }

    expect FakeRank { ..stale, attempt: 0 }.declare(2).status() == 400 and is_unknown(9)

    since = checkpoint()
    chunk = stale.send(0, 0, "aa")
    expect chunk.status() == 409 and chunk.text_at("error") == "wrong_attempt"
    expect since.was_logged(
      `"refused a chunk","run":"cmip","timestep":"9","rank":"0","chunk":"0","reason":"wrong_attempt"`
    )
    expect stale.send(0, 0, "").text_at("error") == "wrong_attempt"
    zipped = anonymous().with_header("content-encoding", "gzip")
    expect zipped.call_with_bytes("PUT", stale.chunk_path(0, 0), "aa").status() == 415

    kept = FakeRank { ..stale, timestep: 1 }
    expect kept.send(0, 0, "aa").status() == 200
    expect FakeRank { ..kept, attempt: 2 }.send(0, 0, "aa").text_at("error") == "wrong_attempt"
    expect FakeRank { ..stale, timestep: 0 }.declare(2).status() == 201

    unknown = FakeRank { ..stale, run: "other", attempt: 2 }
    expect unknown.declare(2).text_at("error") == "wrong_attempt"
    expect anonymous().get("/runs/other").status() == 404
  })
}

test "only an operator begins an attempt, only the next one, and only once" {
  with_server(() => {
    since = checkpoint()
    fill(0, ["aa", "aa"])
    expect anonymous().put("/runs/cmip/attempts/2", `{"from":0}`).status() == 401
    for attempt in [3, 1, 0, Int.min_value(), Int.max_value()] {
      refused = ask_to_rewind(attempt, from: 0)
      expect refused.status() == 409 and refused.text_at("error") == "wrong_attempt"
    }

    for range in [`{"from":5,"through":4}`, `{"from":-1}`, `{"from":0,"thru":4}`, `{}`] {
      expect operator().put("/runs/cmip/attempts/2", range).status() == 400
    }

    expect operator().put("/runs/other/attempts/2", `{"from":0}`).status() == 404
    expect anonymous().get("/runs/other/attempts").status() == 404
    expect file_of(0).body == "aaaa"

    begin_attempt(2, from: 0)
    fill(0, ["BB", "BB"], attempt: 2)
    expect ask_to_rewind(2, from: 0).status() == 200
    expect ask_to_rewind(2, from: 0, through: 7).text_at("error") == "wrong_attempt"
    expect file_of(0).body == "BBBB"
    [line] = since.log_lines().filter(line => line.contains("rewound a run")) else panic("once")
    expect line.contains(`"run":"cmip","attempt":2,"from":0`) and not line.contains("through")
  })
}

test "each timestep belongs to the latest attempt whose range holds it, even after a restart" {
  with_server(() => {
    for timestep in 0..=5 { fill(timestep, ["aa", "aa"]) }
    begin_attempt(2, from: 4)
    for timestep in 4..=5 { fill(timestep, ["BB", "BB"], attempt: 2) }
    begin_attempt(3, from: 1, through: 1)
    since = checkpoint()
    begin_attempt(4, from: 3, through: 4)
    expect since.was_logged(`"run":"cmip","attempt":4,"from":3,"through":4`)
    expect ask_to_rewind(2, from: 4).status() == 200

    if each(false, true) {
      kill()
      start([])
    }

    expect file_of(0).body == "aaaa" and file_of(2).body == "aaaa" and file_of(5).body == "BBBB"
    expect is_unknown(1) and is_unknown(3) and is_unknown(4)
    expect anonymous().get("/runs/cmip/attempts").body
      == `{"attempts":[{"attempt":1,"from":0},{"attempt":2,"from":4},{"attempt":3,"from":1,"through":1},{"attempt":4,"from":3,"through":4}]}`

    for timestep, owner in [1, 3, 1, 4, 4, 2, 2] {
      for attempt in 1..=5 {
        reply = FakeRank { rank: 0, of: 2, timestep, attempt }.declare(2)
        expect if attempt == owner { reply.status() < 300 } else { reply.status() == 409 }
      }
    }
  })
}
