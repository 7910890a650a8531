import system { FakeDisk }
import unix { FileControl, FileInfo }
import ./layout { Fold, Pair, Reading }
import ./on_disk as disk

with Fs, Disk, FileInfo, FileControl = FakeDisk.new()

test "a journal has the text that earlier releases wrote" {
  text = `{"old_folders":["/a"],"readings":[`
    + `{"pair":{"legacy":"/l/a","home":"/b"},"meaning":{"fold":{"legacy":"/a","home":"/b"}}},`
    + `{"pair":{"legacy":"/c","home":"/b"},"meaning":"absent"}]}`
  intent = Intent {
    old_folders: ["/a"],
    readings: [
      Reading {
        pair: Pair { legacy: "/l/a", home: "/b" },
        meaning: :fold(Fold { legacy: "/a", home: "/b" }),
      },
      Reading { pair: Pair { legacy: "/c", home: "/b" }, meaning: :absent },
    ],
  }

  root = disk.write(".foldroot-work/")
  _ = write(root, 0, intent)
  expect root.read_text(".foldroot-work/run-0/journal") == text
  expect read_all(root, ["/run-0/journal"]) == [intent]
}
