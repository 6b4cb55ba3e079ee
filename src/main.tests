// These tests run the real server on a simulated network, disk and clock.
import random
import tasks
import server/scenarios {
  Reply, TestClient, anonymous, as_user, count_files_containing, kill, start, write_file,
}

with scenarios

fn with_server(scene: fn()) {
  tokens = [
    "PUBLISHER_TOKENS=ann:[REDACTED],bo:bo-0123456789abcdef",
    "EDGE_TOKENS=edge:edge-0123456789abcdef",
    "OPERATOR_TOKENS=olga:olga-0123456789abcdef",
  ]

  scenarios.run(main, settings: tokens, scene)
}

fn client(name: Str) -> TestClient {
  as_user(name).with_header("authorization", "Bearer {name}-0123456789abcdef")
}

const film = "/files/ann/film"

// No two stretches of these bytes are alike, so a segment from the wrong place is noticed.
fn sample_bytes(size: Size) -> List<u8> {
  var rng = random.new(1)
  List.filled_by(size, _ => u8(rng.below(256)))
}

fn upload(bytes: [u8]) -> Reply { client("ann").call_with_bytes("PUT", film, bytes) }

test "a name keeps its first bytes, even after a crash" {
  with_server(() => {
    first = upload("abc")
    expect first.status() == 201 and first.int_at("size") == 3
    expect first.text_at("sha256")
      == "ba7816bf8f01cfea414140de5dae2223b00361a396177a9cb410ff61f20015ad"

    kill()
    start([])
    expect upload("abc").status() == 200
    expect upload("abd").text_at("error") == "name_taken"
  })
}

test "only its publisher uploads a file" {
  with_server(() => {
    expect anonymous().put(film, "abc", :text).status() == 401
    expect client("mallory").put(film, "abc", :text).status() == 401
    expect client(each("bo", "edge", "olga")).put(film, "abc", :text).status() == 403
    expect client("edge").put("/files/edge/film", "abc", :text).status() == 403
    expect client("ann").put("/files/ann/a%20b", "abc", :text).status() == 404
  })
}

test "when two uploads want one name, one gets it and the other leaves nothing behind" {
  with_server(() => {
    statuses = simulate(only: [], () => tasks.map_index(2, i => upload("version {i}").status()))
    expect statuses.sorted() == [201, 409]
    expect statuses.map(status => if status == 201 { 1 } else { 0 })
      == [count_files_containing("version 0"), count_files_containing("version 1")]
  })
}

test "a start removes what an interrupted upload left" {
  with_server(() => {
    _ = upload("the whole film")
    kill()
    write_file("data/contents/stray", "half a film")
    expect count_files_containing("half a film") == 1
    start([])
    expect count_files_containing("half a film") == 0
    expect count_files_containing("the whole film") == 1
  })
}
