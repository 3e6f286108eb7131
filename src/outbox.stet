// Saves the drafts as text files, with a list of the notes that are held.
import file_details
import io
import ./app { App }
import ./bidding { Paddle }
import ./disclosure
import ./note
import ./queries
import ./sale_folder { SaleFolder }

const usual_mode = 0x1ff  // This is 777 in octal, which the umask narrows.

type SavedFile = letter(Paddle) | held_list

// Returns the name of the new folder that holds the notes. Using a new one each time means that
// the clerk's edits are never overwritten, and a note from outdated records is never among them.
pub fn save_notes(folder: SaleFolder, state: App) -> Text {
  // These are its only ways to the disk, so the claims below cover all that it writes.
  claim never uses files except [
    SaleFolder.check_unchanged,
    io.exists,
    file_details.make_folder,
    save_file,
    mark_finished,
  ]

  // Nothing is made or written until the sale's files have been found as they were read.
  claim before file_details.make_folder(_, _) { SaleFolder.check_unchanged returned _ }
  claim before save_file(_, _, _, _) { SaleFolder.check_unchanged returned _ }

  // Each file belongs in the save, and has the right text.
  claim before save_file(_, _, file, text) { may_be_saved(file, text, state) }

  // A folder is marked as finished only once it's whole, and only then does the save succeed.
  claim before mark_finished(_, number) { has_saved_every_file(number, state) }
  claim if succeeds { mark_finished returned _ }

  // Everyone who lost a lot by the results has a saved note, unless it's held.
  claim if succeeds { has_answered_every_loser(state) }

  proof queries.losers_are_known(state.records, state.played)
  folder.check_unchanged()
  number = make_unfinished_folder(folder.path)
  for paddle in state.recipients {
    if state.is_held(paddle) { continue }
    account = state.account_for(paddle)
    proof queries.unheld_account_matches(account, paddle, state.records, state.played)
    save_file(folder.path, number, :letter(paddle), note.letter(account))
  }

  if not state.audit.held.is_empty() {
    save_file(folder.path, number, :held_list, held_list(state))
  }

  mark_finished(folder.path, number)
}

fn save_file(parent: Path, number: Int, file: SavedFile, text: Str) {
  claim before io.save_new(_, contents, _) { contents == text.bytes }
  claim never uses files except [io.save_new]
  claim if succeeds { io.save_new returned _ }

  name: Text = match file {
    :letter(paddle) => "paddle-{paddle}.txt"
    :held_list => "held.txt"
  }

  io.save_new("{unfinished_path(parent, number)}/{name}", text)
}

// A line for each held note, by paddle number.
fn held_list(state: App) -> Text {
  state.recipients
    .filter(paddle => state.is_held(paddle))
    .map(paddle => {
      lots = state.audit.held[paddle].map(at => "lot {state.records.lots[at].number}")
      "paddle {paddle}: {lots.join(", ")}\n"
    })
    .join("")
}

fn finished_name(number: Int) -> Text { "notes-{number}" }
fn finished_path(parent: Path, number: Int) -> Path { "{parent}/{finished_name(number)}" }
fn unfinished_path(parent: Path, number: Int) -> Path { "{parent}/notes-{number}-unfinished" }

// The lowest number above `after` for which neither name is taken.
fn free_number(parent: Path, after: Int) -> Int {
  var number = after + 1
  while io.exists(unfinished_path(parent, number)) or io.exists(finished_path(parent, number)) {
    number += 1
  }

  number
}

fn make_unfinished_folder(parent: Path) -> Int {
  var number = 0
  loop {
    number = free_number(parent, number)
    path = unfinished_path(parent, number)
    file_details.make_folder(path, usual_mode) catch io.Error { reason: :exists, .. } { continue }
    return number
  }
}

// Renames the unfinished folder, and returns its new name. That has a later number if someone else
// has taken this one's meanwhile.
fn mark_finished(parent: Path, number: Int) -> Text {
  claim never uses files except [io.rename_new, io.sync_parent, io.exists]

  unfinished = unfinished_path(parent, number)
  var final_number = number
  loop {
    finished = finished_path(parent, final_number)
    io.rename_new(unfinished, finished, durable: false) catch io.Error { reason: :exists, .. } {
      final_number = free_number(parent, final_number)
      continue
    }

    // The sync is separate so that, if it fails, the folder is known to have moved and can go back.
    io.sync_parent(finished) catch e {
      io.rename_new(finished, unfinished, durable: false)
      fail e
    }

    return finished_name(final_number)
  }
}

// The rules, as the claims above use them.

// A note that's held is never saved. Any other is the letter to the bidder that its file is named
// for, and doesn't contradict the results. The list is saved only if there's a note to put on it.
spec fn may_be_saved(file: SavedFile, text: Str, state: App) -> Bool {
  match file {
    :letter(paddle) => {
      account = disclosure.account_for(paddle, state.records, state.played)
      not state.is_held(paddle)
        and text == note.letter(account)
        and queries.matches_results(account, paddle, state.records.lots)
    }
    :held_list => not state.audit.held.is_empty() and text == held_list(state)
  }
}

// The folder with this number has every note that isn't held, and the list if any is.
spec fn has_saved_every_file(number: Int, state: App) -> Bool {
  (every paddle in state.recipients {
    state.is_held(paddle) or save_file(number: number, file: :letter(paddle)) returned _
  }) and (state.audit.held.is_empty() or save_file(number: number, file: :held_list) returned _)
}

spec fn has_answered_every_loser(state: App) -> Bool {
  every loser: Paddle {
    if queries.lost_by_results(loser, state.records.lots) {
      state.recipients.has(loser)
        and (state.is_held(loser) or save_file(file: :letter(loser)) returned _)
    }
  }
}
