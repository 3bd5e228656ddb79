// old_store/ has a store that was written in a scene, by the program as it was before busy_seconds
// and vouches. shown.txt is what that program printed of it.
import server/scenarios { main_host, wait, write_file }
import ./main
import ./scene { intake }

with scenarios

const store_files = embed "old_store/store/"
const shown: [u8] = embed "old_store/shown.txt"

test "an old store opens, and its receipts read as they did" {
  files: [(Str, [u8])] = [(scene.boot_id, "second boot\n"), ("court.json", scene.rules)]
  scenarios.run(main.main, autostart: false, files: files, () => {
    wait(1h)
    for (name, contents) in store_files { write_file("data/store/{name}", contents) }
    main_host().start_service("-s socket serve --data data --rules court.json")
    wait(500ms)

    names = ["timely", "unlisted", "corrected", "late", "doubtful"]
    expect names.map(name => intake("show {name}").stdout).join("").bytes == shown

    write_file("brief", "hello")
    write_file("photo", "hello")
    expect intake("file open --deadline answer brief photo").stdout.contains("\nReceipt 6,")
  })
}
