import system { FakeDisk }
import ./old_files

with Fs, Disk, FileInfo, FileControl = FakeDisk.new()

fn is_safe_for(contents: [u8]) -> Bool {
  Fs.files["out"] = contents
  is_safe("out")
}

expect is_safe("missing")
expect is_safe_for("")

test "a file may be replaced just if every line is a card" (seed: u32) {
  expect is_safe_for(old_files.draw(seed, none))
  for line in old_files.other_lines { expect not is_safe_for(old_files.draw(seed, line)) }
}

test "a lone CR doesn't end the last card" {
  expect not is_safe_for("1       1".pad_end(each(79, 80)) + "\r")
}
