import server/scenarios { anonymous, remove_file }
import ./fake_ranks { FakeRank }
import ./scenes { ask_to_rerun, reaches, with_server }

with scenarios

test "the pages name the ranks that each timestep is waiting for" {
  with_server(() => {
    expect anonymous().get("/").contains("There are none.")
    expect anonymous().get("/runs/cmip").status() == 404

    _ = FakeRank { rank: 0, of: 1 }.upload(["abc"])
    _ = FakeRank { rank: 3, of: 300, timestep: 1 }.upload(["a"])
    _ = FakeRank { rank: 7, of: 300, timestep: 1 }.declare(1)
    expect reaches("assembled")

    ranks = "<td class='ranks'>0-2,4-6,8-299</td><td class='ranks'>7</td>"
    file = "/runs/cmip/timesteps/0/file"
    (unfinished, run) = (anonymous().get("/"), anonymous().get("/runs/cmip"))
    expect unfinished.contains(ranks) and unfinished.contains("1 of 300 slabs complete")
    expect not unfinished.contains(file)
    expect run.contains(ranks) and run.contains(file)
    expect anonymous().get("/runs").contains("/runs/cmip")
  })
}

test "timesteps that don't fit on a page are on the next" {
  with_server(() => {
    for timestep in 0..=page_size { _ = FakeRank { rank: 0, of: 2, timestep }.declare(1) }
    for (path, left_over) in [("/", "<td>{page_size}</td>"), ("/runs/cmip", "<td>0</td>")] {
      first = anonymous().get(path)
      link = first.body.cut_text("href='?").1 else panic("there's a link to more")
      second = anonymous().get("{path}?{link.cut('\'').0}")
      expect not first.contains(left_over) and second.contains(left_over)
      expect second.body.count("slabs complete") == 1
    }
  })
}

test "a failed re-run is shown with its damaged chunk and its earlier file, until it's mended" {
  with_server(() => {
    (rank, bytes) = (FakeRank { rank: 0, of: 1, run: "r" }, "a".repeat(1500))
    expect rank.declare(1500).status() == 201 and rank.send(7, 0, bytes).status() == 201
    expect reaches("assembled", run: "r") and anonymous().get("/").contains("There are none.")

    remove_file(rank.chunk_file(7))
    expect ask_to_rerun(run: "r").status() == 202 and reaches("failed", run: "r")
    for path in ["/", "/runs/r"] {
      shown = anonymous().get(path).body
      expect shown.contains("failed: chunk 7 of rank 0 is damaged")
      expect shown.contains("<a href='/runs/r/timesteps/0/file'>1,500 bytes</a>")
    }

    expect rank.send(7, 0, bytes).status() == 200
    expect reaches("assembled", run: "r") and anonymous().get("/").contains("There are none.")
  })
}
