// Reading and saving the file that holds the work in progress.
import io
import ./app { App }
import ./rough

// `known` is what the file held when it was last read or saved here. `tried` has the saves that
// have failed since, any of which may have replaced it all the same.
pub type IndexFile { path: Path, pub readonly known: Frozen<Text>, tried: List<Frozen<Text>> = [] }

pub type ChangedElsewhere {}

pub fn IndexFile.open(path: Path) -> IndexFile {
  IndexFile { path, known: Frozen.of(io.read_text(path)) }
}

// Unless `overwrites`, this won't replace what another program or person has saved meanwhile.
pub fn IndexFile.save(edit self, edit app: App, overwrites: Bool = false) {
  text = rough.write(app.draft.entries, app.layout.ranges)
  io.update(@path, wait: 5s, found => {
    is_foreign = found is some(bytes) and bytes != text.bytes and not @is_ours(bytes)
    if is_foreign and not overwrites { fail ChangedElsewhere {} }
    copy text.bytes
  }) catch io.Error(error) {
    @tried.push(Frozen.of(text))
    app.mark_save_failed()
    fail error
  }

  @known = Frozen.of(text)
  @tried.clear()
  app.mark_saved()
}

fn IndexFile.is_ours(self, bytes: [u8]) -> Bool {
  bytes == @known.value.bytes or @tried.any(text => bytes == text.value.bytes)
}
