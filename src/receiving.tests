import server/scenarios { main_host, read_file, set_disk_fault, wait }
import ./helpers/scene {
  begin_upload, connect_and_send, crash_for, reply_on, restart_after, second, status, with_intake,
}

with scenarios

const hello_digest: Str = "2cf24dba5fb0a30e26e83b2ac5b9e29e1b161e5c1fa7425e73043362938b9824"

fn send_hello() -> protocol.Reply { reply_on(begin_upload("brief", 5, "hello")) }

fn incoming_files() -> List<Text> {
  main_host().edit_disk(disk => disk.files.keys().filter(name => name.contains("incoming/")))
}

test "a part arrives with its last byte, and outlasts a power cut" {
  with_intake(() => {
    connection = begin_upload("brief", 5, "he")
    wait(7s)
    connection.add("llo")
    :stored(arrival) = reply_on(connection) else panic("it was refused")
    expect second(arrival.at) == 7 and arrival.sha256 == hello_digest

    main_host().power_loss()
    restart_after(1m)
    expect status().parts[0].standing == :accepted(arrival)
    expect read_file("data/documents/{hello_digest}") == "hello"
  })
}

test "a slow disk delays the answer, and not the arrival time" {
  with_intake(() => {
    set_disk_fault(:slow(5s))
    expect send_hello() is :stored(arrival) and second(arrival.at) == 0
    expect second(Clock.now()) >= 15
  })
}

test "an upload that the filer drops is recorded, and doesn't count" {
  with_intake(() => {
    _ = begin_upload("brief", 5, "hel")
    wait(1s)
    expect status().parts[0].standing is :missing
    expect status().uploads is [upload] and upload.progress is :broke_off(_, 3)
    expect incoming_files().is_empty()
  })
}

test "an upload that the intake drops is never blamed on the filer" {
  with_intake(() => {
    _connection = begin_upload("brief", 5, "hel")
    wait(1s)
    expect incoming_files().size == 1
    if each(true, false) { main_host().kill() } else { main_host().send_sigterm() }
    restart_after(20s)
    expect status().uploads is [upload] and upload.progress is :under_way
    expect incoming_files().is_empty()
  })
}

test "a part that arrives on a full disk keeps its time when it's sent again" {
  with_intake(() => {
    set_disk_fault(:full)
    connection = begin_upload("brief", 5, "hello")
    wait(10s)
    set_disk_fault(:ok)
    expect reply_on(connection) == :refused(:not_stored)
    :not_stored(first) = status().parts[0].standing else panic("its arrival is saved")
    expect second(first.at) == 0

    crash_for(1h)
    expect send_hello() is :stored(_)
    wait(1s)
    expect status().parts[0].standing == :accepted(first)
  })
}

test "a filing's list of parts can't change" {
  with_intake(() => {
    expect send_hello() is :stored(_)
    expect reply_on(begin_upload("photo", 1, "x", ["brief", "photo"])) == :refused(:other_cover)
    expect reply_on(begin_upload("photo", 1, "x")) == :refused(:unlisted_part)
    expect reply_on(connect_and_send("hello\n")) == :refused(:bad_request)
    expect status().uploads.size == 1
  })
}
