// Reading a stored copy that's damaged or missing, and mending it.
import random
import tasks
import server/scenarios {
  Reply, checkpoint, count_files_containing, remove_file, start, write_file,
}
import ../main { with_server }
import ./steps {
  current_layout, fetch_all, has_all_of, is_refused, propose, publish, read_part, recover_embedded,
  report, sample_bytes, stored_path, upload, upload_popular_film,
}

with scenarios

fn with_byte_changed(take bytes: List<u8>, at: Int) -> List<u8> {
  bytes[at] ^= 1
  bytes
}

type Damage = changed | zeroed | overwritten_by_start | shifted | cut_short | grown

fn damaged(take bytes: List<u8>, damage: Damage, at: Int) -> List<u8> {
  stretch = min(1 << 20, bytes.size - at)
  match damage {
    :changed => return with_byte_changed(bytes, at)
    :zeroed => for i in 0..stretch { bytes[at + i] = 0 }
    :overwritten_by_start => for i in reverse 0..stretch { bytes[at + i] = bytes[i] }
    :shifted => bytes.insert(at, 0)
    :cut_short => bytes.truncate(at)
    :grown => bytes.push(0)
  }

  bytes
}

// `Reply.bytes` refuses a reply that was broken off.
fn arrived_in(reply: Reply) -> [u8] {
  if reply.binary.is_empty() { reply.body.bytes } else { reply.binary }
}

// Whether the read got a 500 that isn't for keeping, or was broken off with no wrong byte sent.
fn stops_short_of(reply: Reply, wanted: [u8]) -> Bool {
  match reply.end {
    :status(500) => not reply.contains("immutable")
    :truncated => {
      arrived = arrived_in(reply)
      arrived.size < wanted.size
        and wanted.starts_with(arrived)
        and reply.header_text.lines().has("content-length: {wanted.size}")
    }
    else => false
  }
}

// ## Reading

test "no segment is sent from a stored copy of the wrong size" {
  with_server(() => {
    upload_popular_film()
    _ = publish(propose(3, 10))
    write_file(stored_path(), sample_bytes(each(999, 1001)))
    expect read_part("segments/0/100").status() == 500
  })
}

test "a changed byte is never sent, the rest is still served, and an upload mends it" {
  set_time_limit(2m)
  with_server(() => {
    bytes = sample_bytes(12 << 20)
    (middle, its_bytes) = ("segments/4194304/8388608", bytes[4 << 20..8 << 20])
    expect upload(bytes).status() == 201 and fetch_all(current_layout()) == bytes

    write_file(stored_path(), with_byte_changed(bytes, 6 << 20))
    for restarts in [false, true] {
      if restarts { start([]) }
      since = checkpoint()
      expect has_all_of(read_part("segments/0/4194304"), bytes[..4 << 20])
      expect has_all_of(read_part("segments/8388608/12582912"), bytes[8 << 20..])
      expect stops_short_of(read_part(middle), its_bytes)
      expect stops_short_of(read_part("content"), bytes)
      expect read_part(middle, "bytes=2097152-2097152").status() == 500
      expect since.was_logged("ann/film")
    }

    expect upload(bytes).status() == 200
    expect fetch_all(current_layout()) == bytes and has_all_of(read_part("content"), bytes)
    expect has_all_of(read_part(middle, "bytes=2097152-2097152"), [bytes[6 << 20]])
  })
}

test "a changed byte isn't sent in a segment of either a new or a retiring layout" {
  with_server(() => {
    upload_popular_film()
    expect publish(propose(2, 10)).status() == 201
    write_file(stored_path(), with_byte_changed(sample_bytes(1000), 999))
    expect read_part(each("segments/100/1000", "segments/0/1000")).status() == 500
  })
}

test "a stored copy that's missing gets 503, and is logged by name" {
  with_server(() => {
    _ = upload("the whole film")
    remove_file(stored_path())
    since = checkpoint()
    expect read_part("content").status() == 503 and since.was_logged("ann/film")
  })
}

// The part of a file that's within 1 MiB of the bytes from `start` up to `end`.
fn around(file: [u8], start: Int, end: Int) -> [u8] {
  file.first_items(end + (1 << 20))
      .slice(max(start - (1 << 20), 0), min(end + (1 << 20), file.size))
    else []
}

// Draws a range of up to `size` bytes, with lengths of every order of magnitude.
fn draw_range(edit rng: random.Rng, size: Int) -> (Int, Int) {
  first = rng.below(size)
  (first, min(first + 1 + rng.below(1 << rng.below(22)), size))
}

test "whatever the damage, a read has only right bytes, and all of them if it's 1 MiB clear" {
  set_time_limit(2m)
  (damage, size) = (each(Damage.all), each(3 << 20, (3 << 20) + 12_345))
  with_server(() => {
    bytes = sample_bytes(size)
    _ = upload(bytes)
    _ = report([(0, 100, 1), (1_500_001, 2_000_003, 1), (size - 1, size, 1)])
    expect publish(propose(5, 0)).status() == 201

    var rng = random.new(u64(Int(damage))), parts: List<(Text, Int, Int)> = [("content", 0, size)]
    for (start, end) in [
      (0, size),
      (0, 100),
      (100, 1_500_001),
      (1_500_001, 2_000_003),
      (2_000_003, size - 1),
      (size - 1, size),
    ] {
      parts.push(("segments/{start}/{end}", start, end))
    }

    for at in [0, 1 << 20, rng.below(size), size - 1] {
      stored = damaged(bytes, damage, at)
      write_file(stored_path(), stored)
      for (part, start, end) in parts {
        for is_whole in [true, false, false] {
          (first, upto) = if is_whole {
            (0, end - start)
          } else {
            draw_range(edit rng, end - start)
          }

          since = checkpoint()
          reply = read_part(part, if is_whole { "" } else { "bytes={first}-{upto - 1}" })
          (from, to) = (start + first, start + upto)
          if has_all_of(reply, bytes[from..to]) { continue }

          expect stops_short_of(reply, bytes[from..to]) and since.was_logged("ann/film")
          expect around(stored, from, to) != around(bytes, from, to)
        }
      }
    }
  })
}

// ## Mending

// A backup that's half recovered can have the store, but not all of the bytes.
test "uploading the same bytes again mends a stored copy that's missing or damaged" {
  with_server(() => {
    _ = upload("the whole film")
    path = stored_path()
    match each(none, some("the whole"), some("the wrong film")) {
      some(damaged) => write_file(path, damaged)
      none => remove_file(path)
    }

    expect is_refused(upload("another film"), 409, "name_taken")
    expect upload("the whole film").status() == 200
    expect fetch_all(current_layout()) == "the whole film".bytes
    expect count_files_containing("the whole film") == 1
    expect count_files_containing("another film") == 0
  })
}

test "whatever fails while a damaged copy is mended, no read beside it gets a wrong byte" {
  with_server(() => {
    bytes = sample_bytes(140_000)
    _ = upload(bytes)
    write_file(stored_path(), with_byte_changed(bytes, 139_999))
    (mended, beside) = simulate(() => tasks.all(() => upload(bytes), () => read_part("content")))
    if beside.end is :status(200) | :truncated { expect bytes.starts_with(arrived_in(beside)) }

    after = read_part("content")
    expect has_all_of(after, bytes)
      or (mended.end is not :status(200) and stops_short_of(after, bytes))
  })
}

// ## Files without hashes

// The last version that kept no hashes wrote this store, on being sent `old_film` as ann/film.
const store_without_hashes = embed "../../test/store_without_hashes/"

fn old_film() -> List<u8> { List.filled_by(5 << 20, i => u8(i % 251)) }

fn start_on_old_data() {
  recover_embedded(store_without_hashes)
  write_file(stored_path(), old_film())
}

test "a file from before hashes were kept is served, and is checked once it's uploaded again" {
  with_server(() => {
    start_on_old_data()
    expect current_layout().int_at("segments.size") == 2
    expect fetch_all(current_layout()) == old_film()
    expect read_part("segments/4194304/5242880", "bytes=5-9").bytes()
      == old_film()[4194309..4194314]

    // An upload that's refused mustn't leave its hashes.
    expect is_refused(upload(with_byte_changed(old_film(), 0)), 409, "name_taken")
    expect fetch_all(current_layout()) == old_film()

    expect upload(old_film()).status() == 200 and fetch_all(current_layout()) == old_film()
    write_file(stored_path(), with_byte_changed(old_film(), 0))
    expect read_part("segments/0/4194304").status() == 500
  })
}

test "no part of a file without hashes is sent from a copy of the wrong size" {
  with_server(() => {
    start_on_old_data()
    write_file(stored_path(), damaged(old_film(), each(Damage.cut_short, Damage.grown), 4_500_000))
    since = checkpoint()
    expect read_part("content", "bytes=0-9").status() == 500 and since.was_logged("ann/film")
  })
}
