type Number = Int where 0 <= it

test "a file's name gives its timestep and attempt" (
  numbers: (Number, Number, Number, Number),
  attempt: Attempt,
  bytes: List<u8>,
) {
  (timestep, rank, number, offset) = numbers
  key = ("a-run", timestep, rank, number)
  file = ChunkFile { folder_id: "id", key, offset, sha256: hash(bytes), attempt }
  expect origin_of(file.name()) == (timestep, attempt)
}

test "a file of attempt 1 has the name that earlier releases gave it" {
  file = ChunkFile { folder_id: "id", key: ("cmip", 7, 1, 2), offset: 3, sha256: "ab", attempt: 1 }
  expect file.name() == "7-1-2-3-ab"
}
