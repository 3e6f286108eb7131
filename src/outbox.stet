// Saves the drafts as text files, with a list of the notes that are held.
import file_details
import io
import ./app { App }
import ./bidding { Paddle }
import ./disclosure
import ./note
import ./queries
import ./sale_folder { SaleFolder }

const usual_mode = 0x1ff  // This is 777 in octal, which the umask narrows.

fn finished_name(number: Int) -> Text { "notes-{number}" }
fn unfinished_name(number: Int) -> Text { "notes-{number}-unfinished" }

// Returns the name of the new folder that holds the notes. Using a new one each time means that
// the clerk's edits are never overwritten, and a note from outdated records is never among them.
pub fn save_notes(folder: SaleFolder, state: App) -> Text {
  // Nothing is made or written until the sale's files have been found as they were read.
  claim before file_details.make_folder(_, _) { SaleFolder.check_unchanged returned _ }
  claim before save_letter(_, _, _, _) { SaleFolder.check_unchanged returned _ }
  claim before save_held_list(_, _, _) { SaleFolder.check_unchanged returned _ }

  // Each file has the letter to the bidder that it's named for, and nothing else.
  claim before save_letter(_, _, paddle, text) {
    text == note.letter(disclosure.account_for(paddle, state.records, state.played))
  }

  // No saved note contradicts the results.
  claim before save_letter(_, _, paddle, _) {
    queries.matches_results(
      disclosure.account_for(paddle, state.records, state.played),
      paddle,
      state.records.lots,
    )
  }

  // Everyone who lost a lot by the results has a saved note, unless it's held.
  claim if succeeds {
    every loser: Paddle {
      if queries.lost_by_results(loser, state.records.lots) {
        state.recipients.has(loser)
          and (state.is_held(loser) or save_letter(paddle: loser) returned _)
      }
    }
  }

  // A note that's held is never saved, and the list is saved only if there's one to put on it.
  claim before save_letter(_, _, paddle, _) { not state.is_held(paddle) }
  claim before save_held_list(_, _, text) {
    not state.audit.held.is_empty() and text == held_list(state)
  }

  // A folder is marked as finished only once every other note and that list have been saved in it.
  claim before mark_finished(_, marked) {
    every recipient in state.recipients {
      state.is_held(recipient) or save_letter(number: marked, paddle: recipient) returned _
    }
  }

  claim before mark_finished(_, marked) {
    state.audit.held.is_empty() or save_held_list(number: marked) returned _
  }

  claim never uses files except [
    SaleFolder.check_unchanged,
    save_letter,
    save_held_list,
    mark_finished,
    file_details.make_folder,
    io.exists,
  ]
  claim if succeeds {
    every recipient in state.recipients {
      state.is_held(recipient) or save_letter(paddle: recipient) returned _
    }
  }

  claim if succeeds { mark_finished returned _ }

  proof queries.losers_are_known(state.records, state.played)
  folder.check_unchanged()
  sale_folder = folder.path
  number = make_unfinished_folder(sale_folder)
  for paddle in state.recipients {
    if state.is_held(paddle) { continue }
    account = state.account_for(paddle)
    proof queries.unheld_account_matches(account, paddle, state.records, state.played)
    save_letter(sale_folder, number, paddle, note.letter(account))
  }

  if not state.audit.held.is_empty() { save_held_list(sale_folder, number, held_list(state)) }
  mark_finished(sale_folder, number)
}

fn save_letter(sale_folder: Path, number: Int, paddle: Paddle, text: Str) {
  claim before io.save_new(_, contents, _) { contents == text.bytes }
  claim never uses files except [io.save_new]
  claim if succeeds { io.save_new returned _ }

  io.save_new("{sale_folder}/{unfinished_name(number)}/paddle-{paddle}.txt", text)
}

// A line for each held note, by paddle number.
fn held_list(state: App) -> Text {
  state.recipients
    .filter(paddle => state.is_held(paddle))
    .map(paddle => {
      lots = state.audit.held[paddle].map(at => "lot {state.records.lots[at].number}")
      "paddle {paddle}: {lots.join(", ")}\n"
    })
    .join("")
}

fn save_held_list(sale_folder: Path, number: Int, text: Str) {
  claim before io.save_new(_, contents, _) { contents == text.bytes }
  claim never uses files except [io.save_new]
  claim if succeeds { io.save_new returned _ }

  io.save_new("{sale_folder}/{unfinished_name(number)}/held.txt", text)
}

// The lowest number above `after` for which neither name is taken.
fn free_number(sale_folder: Path, after: Int) -> Int {
  var number = after + 1
  while io.exists("{sale_folder}/{unfinished_name(number)}")
      or io.exists("{sale_folder}/{finished_name(number)}") {
    number += 1
  }

  number
}

fn make_unfinished_folder(sale_folder: Path) -> Int {
  var number = 0
  loop {
    number = free_number(sale_folder, number)
    file_details.make_folder(
      "{sale_folder}/{unfinished_name(number)}",
      usual_mode,
    ) catch io.Error { reason: :exists, .. } {
      continue
    }

    return number
  }
}

// Renames the unfinished folder, and returns its new name. That has a later number if someone else
// has taken this one's meanwhile.
fn mark_finished(sale_folder: Path, number: Int) -> Text {
  claim never uses files except [io.rename_new, io.sync_parent, io.exists]

  unfinished: Path = "{sale_folder}/{unfinished_name(number)}"
  var final_number = number
  loop {
    name = finished_name(final_number)
    finished: Path = "{sale_folder}/{name}"
    io.rename_new(unfinished, finished, durable: false) catch io.Error { reason: :exists, .. } {
      final_number = free_number(sale_folder, final_number)
      continue
    }

    // The sync is separate so that, if it fails, the folder is known to have moved and can go back.
    io.sync_parent(finished) catch e {
      io.rename_new(finished, unfinished, durable: false)
      fail e
    }

    return name
  }
}
