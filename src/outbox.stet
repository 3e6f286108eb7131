// Saves the drafts as text files.
import file_details
import io
import ./app { App }
import ./note

const usual_mode = 0x1ff  // This is 777 in octal, which the umask narrows.

// Returns the name of the new folder that holds the notes. Using a new one each time means that
// the clerk's edits are never overwritten, and a note from outdated records is never among them.
pub fn save_notes(sale_folder: Path, state: App) -> Text {
  name = make_next_folder(sale_folder)
  for paddle in state.recipients {
    io.save_new("{sale_folder}/{name}/paddle-{paddle}.txt", note.letter(state.account_for(paddle)))
  }

  name
}

fn make_next_folder(sale_folder: Path) -> Text {
  var number = 0
  loop {
    number += 1
    name = "notes-{number}"
    file_details.make_folder(
      "{sale_folder}/{name}",
      usual_mode,
    ) catch io.Error { reason: :exists, .. } {
      continue
    }

    return name
  }
}
