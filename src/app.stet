// Where the clerk is in a sale, and how he moves about in it.
import unicode
import ./bidding { Paddle }
import ./disclosure { Account }
import ./queries { Audit }
import ./replay { PlayedLot }
import ./sale { Sale }

pub type Screen = lots | notes
pub data Search { query: Text = "", has_failed: Bool = false }

// The state is copied for every key, so the large parts are frozen.
pub type App {
  pub readonly records: Frozen<Sale>,
  pub readonly played: Frozen<List<PlayedLot>>,
  pub readonly audit: Frozen<Audit>,
  // Everyone who has a note, whether it's drafted or held, by paddle number.
  pub readonly recipients: Frozen<List<Paddle>>,
  pub readonly screen: Screen = :lots,
  // What came of a save, until the clerk dismisses it.
  pub notice: Text? = none,
  pub search: Search? = none,
  pub note_at: Size = 0,
  pub readonly lot_at: Size = 0,
  // How much of the lot has been shown. The hammer counts as one more than its steps.
  pub readonly shown: Size = 0,
  pub order_at: Size = 0,
}
  // The proofs about notes are for the replay of these very records.
  claim replay.play(@records) returns replayed and @played == replayed
  claim replay.is_replay(@played, @records)
  claim @audit == queries.audit(@records, @played)
  claim @recipients == recipients_of(@played, @audit)
  claim every paddle: Paddle {
    @audit.held.has(paddle) == queries.must_hold(paddle, @records.lots, @played)
  }
  claim every paddle: Paddle {
    @recipients.has(paddle)
      == (@audit.held.has(paddle) or any lot in @played { disclosure.has_lost(paddle, lot) })
  }

pub fn App.new(take records: Sale) -> App {
  require not records.lots.is_empty()

  played = replay.play(records)
  audit = queries.audit(records, played)
  recipients = recipients_of(played, audit)
  App {
    records: Frozen.of(records),
    played: Frozen.of(played),
    audit: Frozen.of(audit),
    recipients: Frozen.of(recipients),
  }
}

fn recipients_of(played: [PlayedLot], audit: Audit) -> List<Paddle> {
  Set.of(disclosure.disappointed(played) + audit.held.keys()).keys().sorted()
}

pub fn App.account_for(self, paddle: Paddle) -> Account {
  disclosure.account_for(paddle, @records, @played)
}

pub fn App.is_held(self, paddle: Paddle) -> Bool { @audit.held.has(paddle) }

pub fn App.show_lots(edit self) { @screen = :lots }

// Opens at someone who lost the current lot or whose note is held for it, and prefers the note that
// was last open.
pub fn App.show_notes(edit self) {
  @screen = :notes
  concerned = if @audit.queried.has(@lot_at) {
    queries.parties(@records.lots[@lot_at])
  } else {
    disclosure.losers(@played[@lot_at])
  }

  first = concerned.first() else return
  if not concerned.has(@recipients[@note_at]) {
    @note_at = @recipients.find(first) else panic("each of them has a note, drafted or held")
  }
}

pub fn App.select_lot(edit self, at: Size) {
  require at < @records.lots.size

  if at != @lot_at { (@lot_at, @shown, @order_at) = (at, 0, 0) }
}

pub fn App.step_count(self) -> Size { @played[@lot_at].outcome.steps.size }
pub fn App.steps_shown(self) -> Size { min(@shown, @step_count()) }
pub fn App.is_at_hammer(self) -> Bool { @shown > @step_count() }

pub fn App.skip_to_hammer(edit self) { @shown = @step_count() + 1 }

pub fn App.step_forward(edit self) {
  if not @is_at_hammer() {
    @shown += 1
  } else if @lot_at + 1 < @records.lots.size {
    @select_lot(@lot_at + 1)
  }
}

pub fn App.step_back(edit self) {
  if @shown > 0 {
    @shown -= 1
  } else if @lot_at > 0 {
    @select_lot(@lot_at - 1)
    @skip_to_hammer()
  }
}

// Goes to the hammer of the next queried lot after this one, wrapping round.
pub fn App.go_to_next_queried(edit self) {
  for ahead in 1..=@records.lots.size {
    at = (@lot_at + ahead) % @records.lots.size
    if @audit.queried.has(at) {
      @select_lot(at)
      @skip_to_hammer()
      return
    }
  }
}

// Selects what the query names on the current screen. Returns false if nothing matches.
pub fn App.go_to_match(edit self, query: Str) -> Bool {
  match @screen {
    :lots => {
      entries = @records.lots.map(lot => Entry { number: lot.number, words: lot.title })
      @select_lot(find_entry(entries, query, @lot_at) else return false)
    }
    :notes => {
      entries =
        @recipients.map(paddle => Entry { number: "{paddle}", words: @records.name_of(paddle) })
      @note_at = find_entry(entries, query, @note_at) else return false
    }
  }

  true
}

type Entry { number: Text, words: Text }

// Finds the entry with this very number, or else the next one whose words contain the query.
fn find_entry(entries: [Entry], query: Str, current: Size) -> Size? {
  wanted = unicode.lower(query)
  if entries.find_where(entry => unicode.lower(entry.number) == wanted) is some(at) { return at }
  for ahead in 1..=entries.size {
    at = (current + ahead) % entries.size
    if unicode.lower(entries[at].words).contains(wanted) { return at }
  }

  none
}
