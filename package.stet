stet 55 sha384:26ddffcae810c9e652173bd82c143449b901fbec22662ef3d37be99e9c436ea6b13803723d2f2c6d0cbd96cded67af8a

// All that this program may access: the files that its command line names.
limits src/main.stet
  may edit args
  // No command can invent a page, or make a range behind the editor's back.
  only src/rough may use src/index.Index.add
  only src/edits may use src/index.Index.join
  only src/dialogs may use src/edits.join
  // Pages are corrected only from what the editor types in a dialog.
  only src/edits may use src/index.Index.set_pages
  only src/dialogs may use src/edits.set_pages
  only src/edits may use src/index.Index.repaginate
  only src/dialogs may use src/edits.repaginate
