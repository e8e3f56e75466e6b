// What a purge or a rewind does with a request that says more than it can act on.
import server/scenarios { anonymous, stored_rows, wait }
import ./fake_ranks { send_and_half_close }
import ./scenes { file_of, fill, is_refused, is_unknown, operator, operator_token, with_server }

with scenarios

test "a purge or a rewind with a query, or a purge with a body, is refused and takes nothing" {
  with_server(() => {
    for timestep in 0..=5 { fill(timestep, ["aa"]) }
    for (client, status) in [(operator(), 400), (anonymous(), 401)] {
      expect client.delete("/runs/cmip?timestep=3").status() == status
      expect client.call("DELETE", "/runs/cmip", `{"timestep": 3}`).status() == status
      expect client.put("/runs/cmip/attempts/2?through=3", `{"from": 2}`).status() == status
    }

    for timestep in 0..=5 { expect file_of(timestep).body == "aa" }
    expect anonymous().get("/runs/cmip/attempts").body == `{"attempts":[{"attempt":1,"from":0}]}`

    range = `{"from": 2, "through": 3}`
    expect operator().put("/runs/cmip/attempts/2", range).status() == 201
    for timestep in 0..=5 { expect is_unknown(timestep) == (timestep is 2 | 3) }
    expect operator().put("/runs/cmip/attempts/2?through=3", range).status() == 400
  })
}

table Target       | line: Str                    | own_body: Str | status: Int {
  purge            | "DELETE /runs/cmip"          | ""            | 202
  purge_unknown    | "DELETE /runs/other"         | ""            | 404
  purge_bad_name   | "DELETE /runs/a%20b"         | ""            | 404
  rewind           | "PUT /runs/cmip/attempts/2"  | `{"from": 0}` | 201
  rewind_unknown   | "PUT /runs/other/attempts/2" | `{"from": 0}` | 404
  rewind_too_far   | "PUT /runs/cmip/attempts/9"  | `{"from": 0}` | 409
  rewind_no_number | "PUT /runs/cmip/attempts/x"  | `{"from": 0}` | 404
}

// A head of over 32 KB gets 431 before it reaches any route.
type Word = Text where it.size <= 20
type Query = List<(Word, Word?)> where it.size <= 3
type Body = own | other(Word) | too_large

fn Body.text(self, target: Target) -> Text {
  match self {
    :own => target.own_body
    :other(text) => text
    :too_large => target.own_body + " ".repeat(70_000)
  }
}

fn framed(body: Str, is_chunked: Bool) -> Text {
  if not is_chunked { return "content-length: {body.size}\r\n\r\n{body}" }
  parts = if body.is_empty() { "" } else { "{body.size.to_radix(16, 1)}\r\n{body}\r\n" }
  "transfer-encoding: chunked\r\n\r\n{parts}0\r\n\r\n"
}

fn expect_only_exact(target: Target, query: Str, body: Str, is_chunked: Bool, has_token: Bool) {
  fill(0, ["aa"])
  before = stored_rows()
  token = if has_token { "authorization: Bearer {operator_token}\r\n" } else { "" }
  head = "{target.line}{query} HTTP/1.1\r\nhost: localhost\r\ncontent-type: application/json\r\n"
  says_more = query != "" or body != target.own_body
  status = if not has_token { 401 } else if says_more { 400 } else { target.status }
  expect send_and_half_close("{head}{token}{framed(body, is_chunked)}") == [status]

  wait(1s)
  expect if status < 300 { is_unknown(0) } else { stored_rows() == before }
}

test "whatever is added to a purge or a rewind, it gets 400 or 401, and nothing changes" (
  target: Target,
  query: Query?,
  body: Body,
  is_chunked: Bool,
  has_token: Bool,
) {
  fields = (query else []).map(((name, value)) => {
    name.percent_encode() + (value.map(text => "={text.percent_encode()}") else "")
  })

  // A rewind's body is its range, which rewind.tests varies.
  text = if query is none and target.own_body != "" { target.own_body } else { body.text(target) }
  with_server(() => {
    suffix = if query is none { "" } else { "?{fields.join("&")}" }
    expect_only_exact(target, suffix, text, is_chunked, has_token)
  })
}

test "that comes before a bad path or a body that's too large, and even an empty query counts" {
  target = each(Target.all)
  (query, body) = each(("?", Body.own), ("?%zz", Body.own), ("?from=0", Body.too_large))
  with_server(() => expect_only_exact(target, query, body.text(target), each(false, true), true))
}

test "other routes ignore a query, and a purge's query is refused before its body" {
  with_server(() => {
    fill(0, ["aa"], run: "r")
    expect operator().post("/runs/r/timesteps/0/assembly?x=1", "").status() == 202
    file = anonymous().get("/runs/r/timesteps/0/file?x=1")
    expect file.status() == 200 and file.body == "aa"
    expect anonymous().get("/runs/r/attempts?x=1").status() == 200

    for (path, message) in [
      ("/runs/r?x=1", "a purge or a rewind takes no query"),
      ("/runs/r", "a purge takes no body, and removes the whole run"),
    ] {
      refused = operator().call("DELETE", path, `{"a": 1}`)
      expect is_refused(refused, 400, "bad_request") and refused.text_at("message") == message
    }
  })
}
