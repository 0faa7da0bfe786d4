import sim
import system { FakeLog }
import tasks
import ./fake_disk { disk_with_index, file_text }
import ./helpers { at }
import ./rough
import ./typeset { Layout }

const original = "cats, 3\ndogs, 5\n"

with Fs, Disk, FileInfo, FileControl = disk_with_index(original), Log = FakeLog.new()

type Editor { app: App, file: IndexFile }

// Opens the file, and renames "cats".
fn editor_renaming(name: Str) -> Editor {
  file = IndexFile.open("index.txt")
  var app = App.new(rough.read(file.known.value), Layout { style: :indented, width: 40 })
  app.change(at(name), (edit index) => {
    index.move(at("cats"), at(name))
    "Renamed."
  })

  Editor { app, file }
}

test "whatever fails, the file is whole, and holds the work unless that's shown as unsaved" {
  var editor = editor_renaming("bats")
  simulate(() => editor.file.save(edit editor.app) catch _ {})
  if each(false, true) { editor.app.undo() }

  expect file_text("index.txt") == original or file_text("index.txt") == "bats, 3\ndogs, 5\n"
  expect editor.app.has_unsaved_changes
    or file_text("index.txt") == working_file.write(editor.app.draft.entries)
}

test "a save that wrote the file and still failed isn't taken for finished, or for someone else's" {
  var editor = editor_renaming("bats")
  simulate(
    replay: "lost_request(Disk.sync_yielding, 2), error(Disk.sync, 1, failed(other))",
    () => editor.file.save(edit editor.app) catch _ {},
  )
  editor.app.undo()
  expect file_text("index.txt") != original and editor.app.has_unsaved_changes

  editor.file.save(edit editor.app)
  expect file_text("index.txt") == original and not editor.app.has_unsaved_changes
}

test "a save outlasts a power cut" {
  var editor = editor_renaming("bats")
  simulate(() => editor.file.save(edit editor.app) catch _ {})
  Disk.restart(Sim.below(9))
  expect file_text("index.txt") == "bats, 3\ndogs, 5\n"
    or (file_text("index.txt") == original and editor.app.has_unsaved_changes)
}

test "of three editors who save at once, one succeeds and the others are told" {
  names: List<Text> = ["ants", "bats", "cows"]
  editors = names.map(name => editor_renaming(name))
  saved = simulate(only: [], () => tasks.map_index(3, at_editor => {
    var editor = copy editors[at_editor]
    editor.file.save(edit editor.app) catch ChangedElsewhere(_) {}
    not editor.app.has_unsaved_changes
  }))

  expect saved.count(is_saved => is_saved) == 1
  expect file_text("index.txt") == "{names[saved.find(true) else panic("one saved")]}, 3\ndogs, 5\n"
}
