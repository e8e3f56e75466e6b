import server/scenarios {
  anonymous, becomes_true, checkpoint, count_files_containing, kill, set_disk_fault, start,
  write_file,
}
import ./fake_ranks { FakeRank }
import ./scenes { download, file_starting_with, operator, reaches, timestep_path, with_server }

with scenarios

fn expect_refused_until_rerun(right: Str) {
  since = checkpoint()
  reply = download()
  expect reply.status() == 503 and reply.text_at("error") == "file_damaged"
  expect since.was_logged("needs a re-run")
  expect operator().post("{timestep_path}/assembly", "").status() == 202
  expect reaches("assembled") and download().body == right
}

test "a finished file whose bytes have changed isn't sent, until a re-run mends it" {
  with_server(() => {
    _ = FakeRank { rank: 0, of: 1 }.upload(["<a", "b>"])
    expect reaches("assembled")
    write_file(file_starting_with("<ab>"), "<aX>")
    expect_refused_until_rerun("<ab>")
  })
}

test "nor is one that was damaged while its assembly was stopped" {
  with_server(() => {
    _ = FakeRank { rank: 0, of: 2 }.upload(["<a", "b", "c", "d", "e", "f", "g>"])
    set_disk_fault(:slow(1s))
    _ = FakeRank { rank: 1, of: 2 }.declare(0)
    expect becomes_true(1m, () => count_files_containing("<abc") == 1)
    kill()
    write_file(file_starting_with("<abc"), "<Xbc")
    set_disk_fault(:ok)
    start([])
    expect reaches("assembled")
    expect_refused_until_rerun("<abcdefg>")
  })
}
