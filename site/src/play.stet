// The visit that's in play. visits.stet says what a move does to it, and this ties it to the
// address, the browser's storage and the mud's voice.
import browser
import storage
import ./address
import ./board { Board }
import ./course
import ./keeping
import ./medals { Medal }
import ./puzzle { Puzzle }
import ./spinning
import ./stacks { start_from }
import ./visits { Move, Visit }
import ./voice
import ./vowels

live saved_curves = storage.slot("curves", true)

pub var challenge = address.wanted

// This goes up whenever a puzzle opens, even if it's the one that was already there.
pub var openings = 0

var visit = open(address.cut_wanted())
pub live game = @visit.history.board
pub live can_undo = @visit.history.can_undo()
pub live shows_curves = @visit.help.shows_curves
pub live is_as_left = @visit.is_as_left
pub live earned = @visit.earned
pub live hinted_lid = @visit.hinted_lid

pub live word = @game.puzzle.word
pub live attempt = @game.attempt()
pub live is_solved = @game.is_solved()

task follow_address {
  restart on address.wanted

  if address.wanted != @challenge { arrive() }
}

// Back and Forward can lead to the puzzle that's already here, whose stack may have changed since.
task follow_back_and_forward {
  window.on_popstate(_ => arrive())

  // The browser has woken a page that was left, and its vars are all as they were then.
  window.on_pageshow(event => {
    if not event.persisted { return }
    address.choose_home_again()
    arrive()
  })
}

// The switch is shared by every tab, so it isn't only `toggle_curves` that moves it.
task follow_curves {
  restart on @saved_curves.value

  @visit.switch_curves(@saved_curves.value)
}

// Curves can cost a star between moves, or as a stack comes back.
task keep_cost_of_curves {
  run while @shows_curves
  restart on @openings

  keeping.note_curves(@challenge)
}

fn open(puzzle: Puzzle) -> Visit {
  Visit(start_from(keeping.recall(address.wanted), puzzle, @saved_curves.value))
}

fn arrive() {
  is_another = address.wanted != @challenge
  begin(open(if is_another { address.cut_wanted() } else { @game.puzzle }))
  @challenge = address.wanted
  @openings += 1
  if is_another { Window.scroll("html", 0, 0) }
}

pub fn start_again() {
  begin(Visit(start_from(none, @game.puzzle, @saved_curves.value)))
  keeping.forget(@challenge)
}

fn begin(next: Visit) {
  voice.stop()
  spinning.let_all_go()
  @visit = next
}

pub fn make(move: Move) {
  if move == :hint and @is_solved { return }
  (before, earned_before) = (copy @game, @earned)
  @visit.make(move)
  follow_move(before, earned_before)
}

pub fn undo() {
  if not @can_undo { return }

  // A drag can't carry on a move that's been taken back.
  spinning.let_all_go()
  (before, earned_before) = (copy @game, @earned)
  @visit.undo()
  follow_move(before, earned_before)
}

// Whatever follows a move follows an Undo too, so both are silent just for a turn on the shelf.
fn follow_move(before: Board, earned_before: Medal?) {
  keeping.keep(@challenge, @game, @visit.help.medal())
  if earned_before is none { save_stars() }
  if not @game.differs_only_by_turns_on_shelf(before) { say_attempt(after_move: true) }
}

fn save_stars() {
  if @earned is some(medal) and @challenge is :lesson(lesson) { course.award(lesson, medal) }
}

pub fn toggle_curves() { @saved_curves.set(not @shows_curves) }

pub fn say_target() { voice.say(vowels.pronounce(@word), [:target]) }

pub fn compare(blurp: Int) { voice.compare(blurp, @word[blurp].losses, @attempt[blurp]) }

pub fn say_attempt(after_move: Bool = false) {
  voice.say(
    @attempt,
    if @is_solved { [:attempt, :word] } else { [:attempt] },
    after_move: after_move,
  )
}
