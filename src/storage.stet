// Reading and saving the file that holds the work in progress, and writing the finished index.
import io
import unicode
import ./app { App }
import ./typeset { is_closing_note }
import ./words { is_blank, without_invisibles }
import ./working_file

// `known` is what the file held when it was last read or saved here. `tried` has the saves that
// have failed since, any of which may have replaced it all the same.
pub type IndexFile { path: Path, pub readonly known: Frozen<Text>, tried: List<Frozen<Text>> = [] }

pub type ChangedElsewhere {}

pub fn IndexFile.open(path: Path) -> IndexFile {
  IndexFile { path, known: Frozen.of(io.read_text(path)) }
}

// Unless `overwrites`, this won't replace what another program or person has saved meanwhile.
pub fn IndexFile.save(edit self, edit app: App, overwrites: Bool = false) {
  text = working_file.write(app.draft.entries, app.layout.ranges)
  io.update(@path, wait: 5s, found => {
    is_foreign = found is some(bytes) and bytes != text.bytes and not @is_ours(bytes)
    if is_foreign and not overwrites { fail ChangedElsewhere {} }
    copy text.bytes
  }) catch io.Error(error) {
    @tried.push(Frozen.of(text))
    app.mark_save_failed()
    fail error
  }

  @known = Frozen.of(text)
  @tried.clear()
  app.mark_saved()
}

fn IndexFile.is_ours(self, bytes: [u8]) -> Bool {
  bytes == @known.value.bytes or @tried.any(text => bytes == text.value.bytes)
}

pub type HoldsOtherWork {}

// Unless `overwrites`, this won't replace anything but a finished index. The editor may have
// swapped the names of her two files.
pub fn save_finished(path: Path, text: Str, overwrites: Bool) {
  // A device such as /dev/null holds nothing, and can't be updated.
  if overwrites or io.stat(path)?.kind is some(:char_device) { return io.save(path, text) }
  io.update(path, wait: 5s, found => {
    if found is some(bytes) and not is_finished_or_blank(bytes) { fail HoldsOtherWork {} }
    copy text.bytes
  })
}

fn is_finished_or_blank(bytes: [u8]) -> Bool {
  visible = without_invisibles(bytes.utf8_lossy())
  text = unicode.trim_where(visible, char => is_blank(char))
  (_, last_line) = unicode.split_suffix_where(text, char => char is not '\n' | '\r')
  text.is_empty() or is_closing_note(last_line)
}
