// Saves the drafts as text files.
import file_details
import io
import ./app { App }
import ./bidding { Paddle }
import ./disclosure
import ./note

const usual_mode = 0x1ff  // This is 777 in octal, which the umask narrows.

// Returns the name of the new folder that holds the notes. Using a new one each time means that
// the clerk's edits are never overwritten, and a note from outdated records is never among them.
pub fn save_notes(sale_folder: Path, state: App) -> Text {
  // Each file has the letter to the bidder that it's named for, and nothing else.
  claim before save_letter(_, _, paddle, text) {
    text == note.letter(disclosure.account_for(paddle, state.records, state.played))
  }

  claim never uses files except [save_letter, file_details.make_folder]
  claim if succeeds {
    every recipient in state.recipients { save_letter(paddle: recipient) returned _ }
  }

  name = make_next_folder(sale_folder)
  for paddle in state.recipients {
    save_letter(sale_folder, name, paddle, note.letter(state.account_for(paddle)))
  }

  name
}

fn save_letter(sale_folder: Path, name: Str, paddle: Paddle, text: Str) {
  claim before io.save_new(_, contents, _) { contents == text.bytes }
  claim never uses files except [io.save_new]
  claim if succeeds { io.save_new returned _ }

  io.save_new("{sale_folder}/{name}/paddle-{paddle}.txt", text)
}

fn make_next_folder(sale_folder: Path) -> Text {
  var number = 0
  loop {
    number += 1
    name = "notes-{number}"
    file_details.make_folder(
      "{sale_folder}/{name}",
      usual_mode,
    ) catch io.Error { reason: :exists, .. } {
      continue
    }

    return name
  }
}
