import codec
import system { FakeDisk }
import ./sounds { speech }

with Fs, Disk, FileInfo, FileControl = FakeDisk.new()

expect codec.hex(header(6000))
  == "52494646e45d000057415645666d74201000000001000200" + "44ac000010b102000400100064617461c05d0000"

test "the longest sound just fits the header's sizes" {
  expect header(1_073_741_814).le32(4) == 0xffff_fffc
  expect header(1_073_741_814).le32(40) == 0xffff_ffd8
  expect Length.of(1_073_741_815) is none
}

test "all of the sound follows the header, and nothing else does" {
  length = each(0, 1, 44_099, 44_100, 44_101, 100_000)
  sound = drive.to_bytes(speech(length))
  io.save("sound", sound)
  io.save("copy", "an older copy, which is longer than the shortest of the new ones")
  save("copy", io.open("sound"), length)
  expect io.read("copy") == header(length) + sound
}

test "a sound that has been cut short leaves the old file" {
  io.save("sound", drive.to_bytes(speech(49_999)))
  io.save("copy", "old")
  expect save("copy", io.open("sound"), 50_000) fails io.Error { reason: :changed, .. }
  expect io.read_text("copy") == "old"
}
