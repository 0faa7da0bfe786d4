// Reading and saving the file that holds the work in progress.
import io
import ./app { App }
import ./rough

// `known` is what the file held when it was last read or saved here.
pub type IndexFile { path: Path, pub readonly known: Frozen<Text> }

pub type ChangedElsewhere {}

pub fn IndexFile.open(path: Path) -> IndexFile {
  IndexFile { path, known: Frozen.of(io.read_text(path)) }
}

// Unless `overwrites`, this won't replace what another program or person has saved meanwhile.
pub fn IndexFile.save(edit self, edit app: App, overwrites: Bool = false) {
  text = rough.write(app.draft.entries)
  io.update(@path, wait: 5s, found => {
    // An earlier try may have written the text and still failed.
    is_foreign = found is some(bytes) and bytes != @known.value.bytes and bytes != text.bytes
    if is_foreign and not overwrites { fail ChangedElsewhere {} }
    copy text.bytes
  })

  @known = Frozen.of(text)
  app.mark_saved()
}
