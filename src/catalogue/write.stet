// Writes files out as a catalogue or as a list.
part of catalogue

pub fn catalogue_text(files: [File]) -> Text {
  has_labels = files.any(file => file.cartridge != "")
  var text = "# name\taddress\tblocks{if has_labels { "\tcartridge" } else { "" }}\n"
  for file in files {
    text.add("{file.name}\t{file.address}\t{file.blocks}")
    if has_labels { text.add("\t{file.cartridge}") }
    text.add("\n")
  }

  text
}

pub fn list_text(files: [File]) -> Text {
  claim if can_all_be_listed(files) and not files.any(file => is_folder(file.name)) {
    is_list_of(result.lines(), files)
  }

  text_lines.text_of(files.map(file => file.name))
}
