// Files that earlier versions wrote.
import codec
import server/scenarios { write_file }
import ../main { ask, with_program }

// The first version wrote this. It has a snapshot that was taken during two moves, and then a
// record of a remove, a step and an add.
const first_version_file =
  "bXV0dWFsczHihcaP3byOxsgAAAAAAAAAJxJiVswbxc1lAAAAAAAAAIUOE1wv3JeypL/egsG6A9YEAYQ0EbFSs5N64oGv"
    + "mWQNYQEMYQGBr5lsAWIKCwpiAQICZAoLDA0LYgECDGIBAg1iAQKBr5liAWINDGCGOAGDECRz+IkrrgzVAAgICgICYgEC"
    + "YgECQPZWK3INKt4jAAAAAAAAAIFj7GPBb86C0CUghAELwEvdwU0pgtAlIIQCH/////////9/GExr+ktaCrI="

test "a file from the first version opens, and takes changes" with scenarios {
  with_program(() => {
    ask("init")
    write_file("db/journal", codec.from_base64(first_version_file) else panic("bad base64"))
    expect ask("stats")
      == "accounts=7 links=8 heavy=1 moving=1 stored_counts=1 updates=10 work=17 max_work=3 "
        + "promotions=2 demotions=0 threshold=4 step=1"
    expect ask("count 1 2") == "3 plan=patch work=3"

    expect ask("remove 2 9223372036854775807") == "removed work=2 moved=1 counts=0"
    if each(false, true) { ask("compact") }
    expect ask("step") == "stepped work=2 moved=1 counts=1 2:heavy"
    expect ask("count 1 2") == "3 plan=lookup work=1" and ask("verify") == "ok"
  })
}

// The second version wrote this. Its snapshot has a hub with removes in its history and a promotion
// under way, and its record starts a demotion.
const second_version_file =
  "bXV0dWFsczJc+M5IyDQaUpwBAAAAAAAA6NM6qX1EdnAQAAAAAAAAgMH0YYO6OZ7YXugMGQAEGGBc6t1bVhJhcVUAAAAA"
    + "AACAwmu5SwEKAgsMDQ4PEBEDhNdnLHaAkA+gUQEGAAADCAAACwYFBQYHCAkAVAMDAQEDCwMLAQMLAQMLAQMLAQMLTAAP"
    + "AQ8CAwIDAwMDD0gBAwMBAwMDB0/plw4T/cT6LgAAAAAAAIDB2A+jBIRL2F2uyxPuAQFMCAcJBgUKBAIEBAYCAQECSAkK"
    + "CAcGBQQCAwEDQQoL8DEO5cnL3zk4AAAAAAAAAIQOE9yXsqR64oLBugPWBgGGOAGDECRz+IkrrgzVABgaFBgvAwRBC6MD"
    + "0CUghEXkAAEGAAIBAQIBiTLPZQKAz/9hAAAAAAAAAAAMAAAAAAAAAAEAAAAAAAAAEAAAAAAAAAABAAAAAAAAAA4AAAAA"
    + "AAAAAQAAAAAAAAAAAAAAAAAAAAAAAAAAAAAAAAAAAAAAAAAAAAAAAAAAAAsAAAAAAAAAAQAAAAAAAABYergVClyffA=="

test "a file from the second version opens in the state that it was left in" with scenarios {
  with_program(() => {
    ask("init")
    write_file("db/journal", codec.from_base64(second_version_file) else panic("bad base64"))
    expect ask("stats")
      == "accounts=11 links=16 heavy=2 moving=1 stored_counts=3 updates=30 work=71 max_work=6 "
        + "promotions=3 demotions=1 threshold=6 step=1"
    expect ask("show 1") == "demoting links=2 stored=1" and ask("verify") == "ok"
    expect ask("count 1 2") == "2 plan=patch work=2" and ask("settle") == "settled work=3 steps=1"
  })
}
