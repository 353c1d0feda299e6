// Runs that can't finish, because a file can't be read or the old code disagrees.
import server/scenarios { CommandResult }
import ../main { run_on }
import ../old_codec { OldCodec }
import ./files { bench, healthy }

test "a missing file exits with 2" with scenarios {
  expect run_on([], "peaks x")
    == CommandResult { exit_code: 2, stderr: "readings: \"x\": no such file or folder\n" }
}

test "if the old code disagrees, nothing is printed" with scenarios {
  file = healthy()
  OldCodec.next_block.answer_next(none)
  stderr = "readings: the old unpacker disagrees about the next block from byte 0\n"
  expect run_on(file, each("peaks in", "samples in", "repack in"))
    == CommandResult { exit_code: 4, stderr }
}

test "if a block repacks differently, nothing is printed" with scenarios {
  file = healthy()
  OldCodec.pack.answer_next(copy file[1..])
  stderr = "readings: the old packer doesn't restore the block at byte 0\n"
  expect run_on(file, each("peaks in", "samples in", "repack in"))
    == CommandResult { exit_code: 4, stderr }
}

test "there's no verdict if the recording can't be read, or the old code disagrees" with scenarios {
  file = bench()
  expect run_on(file, "check x limits", "a 1 0 1 0 1 0")
    == CommandResult { exit_code: 2, stderr: "readings: \"x\": no such file or folder\n" }

  OldCodec.next_block.answer_next(none)
  stderr = "readings: the old unpacker disagrees about the next block from byte 0\n"
  expect run_on(file, "check in limits", "a 1 0 1 0 1 0") == CommandResult { exit_code: 4, stderr }
}
