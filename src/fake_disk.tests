// A disk for the tests that save files.
import system { FakeDisk }

// This lets `file_text` see the calling test's disk as a fake.
with Fs = FakeDisk.new()

pub fn disk_with_index(text: Str) -> FakeDisk {
  var disk = FakeDisk.new()
  disk.files["index.txt"] = copy text.bytes
  disk
}

pub fn file_text(name: Str) -> Text { Fs.files[name].utf8_lossy() }
