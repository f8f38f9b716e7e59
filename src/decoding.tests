import io
import system { FakeDisk }
import ./fake_project { positions }
import ./survey { take_survey }

with Fs, Disk, FileInfo, FileControl = FakeDisk.new()

test "line endings and a byte-order mark are dropped, and Latin-1 is read" {
  expect source_lines(concat(["\u{feff}é\r\n", [u8(0xe8)], "\n"])) == ["é", "è", ""]
}

test "a file whose name is in Latin-1 is found" {
  name: List<u8> = [0xe9, '.', 'c']
  io.save("./{system.decode_file_name(name)}", "x\n")
  io.save("list", concat([name, ":1: bad"]))
  expect positions(take_survey("list", Map())).size == 1
}

test "a message in Latin-1 doesn't garble its file's name" {
  io.save("é.c", "x\n")
  io.save("list", concat(["é.c:1: ", [u8(0xe8)]]))
  survey = take_survey("list", Map())
  expect positions(survey) == ["é.c:1"] and survey.dossiers[0].cases[0].warning.message == "è"
}
