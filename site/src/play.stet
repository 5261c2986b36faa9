// The puzzle that's being played, and the moves that the player can make.
import browser
import storage
import ./address
import ./course
import ./history { History }
import ./keeping
import ./medals { Medal }
import ./puzzle { Puzzle }
import ./spinning
import ./stacks { Start, is_half_finished, start_from }
import ./voice
import ./vowels

live saved_curves = storage.slot("curves", true)

pub var challenge = address.wanted

// This goes up whenever a puzzle opens, even if it's the one that was already there.
pub var visit = 0

// The history and the help get their first values from this one reading of what was kept.
var first_start = open(address.cut_wanted())
var history = History(@first_start.board)
pub live game = @history.board
pub live can_undo = @history.can_undo()
var help = @first_start.help
pub live shows_curves = @help.shows_curves

// Whether these lids came back from an earlier visit, and haven't been moved since.
pub var is_as_left = is_half_finished(@game)

// The medal for this puzzle, which is settled when it's first solved.
pub var earned: Medal? = none

// The lid that a hint has just placed.
pub var hinted_lid: Int? = none

pub live word = @game.puzzle.word
pub live attempt = @game.attempt()
pub live is_solved = @game.is_solved()

task follow_address {
  restart on address.wanted

  if address.wanted != @challenge { arrive() }
}

// Back and Forward can lead to the puzzle that's already here, whose stack may have changed since.
task follow_back_and_forward {
  window.on_popstate(_ => arrive())

  // The browser has woken a page that was left, and its vars are all as they were then.
  window.on_pageshow(event => {
    if not event.persisted { return }
    address.choose_home_again()
    arrive()
  })
}

// The switch is shared by every tab, so it isn't only `toggle_curves` that moves it.
task follow_curves {
  restart on @saved_curves.value

  @help.note(:switch_curves(@saved_curves.value))
}

// Curves can cost a star between moves, or as a stack comes back.
task keep_cost_of_curves {
  run while @shows_curves
  restart on @visit

  keeping.note_curves(@challenge)
}

fn open(puzzle: Puzzle) -> Start {
  start_from(keeping.recall(address.wanted), puzzle, @saved_curves.value)
}

fn arrive() {
  is_another = address.wanted != @challenge
  begin(open(if is_another { address.cut_wanted() } else { @game.puzzle }))
  @challenge = address.wanted
  @visit += 1
  if is_another { Window.scroll("html", 0, 0) }
}

fn begin(start: Start) {
  voice.stop()
  spinning.let_all_go()
  @history = History(start.board)
  @is_as_left = is_half_finished(start.board)
  @help = start.help
  @earned = none
  @hinted_lid = none
}

pub fn start_again() {
  begin(start_from(none, @game.puzzle, @saved_curves.value))
  keeping.forget(@challenge)
}

pub fn turn(id: Int, clicks: Int, is_same_move: Bool = false) {
  var next = copy @game
  next.turn(id, clicks)
  if is_same_move { @history.extend(next) } else { @history.advance(next) }
  note_move()
  if @game.positions[id].is_on_pot { say_attempt(after_move: true) }
}

pub fn toggle(id: Int) {
  var next = copy @game
  next.toggle(id)
  @history.advance(next)
  note_move()
  say_attempt(after_move: true)
}

pub fn move(id: Int, is_on_pot: Bool, above: Int?) {
  var next = copy @game
  next.move(id, is_on_pot, above)
  @history.advance(next)
  note_move()
  say_attempt(after_move: true)
}

pub fn hint() {
  var next = copy @game
  id = next.hint() else return
  @history.advance(next)
  @help.note(:hint)
  note_move()
  if not @is_solved { @hinted_lid = id }
  say_attempt(after_move: true)
}

pub fn undo() {
  if not @can_undo { return }

  // A drag can't carry on a move that's been taken back.
  spinning.let_all_go()
  before = copy @game
  @history.undo()
  note_move()
  if not @game.differs_only_by_turns_on_shelf(before) { say_attempt(after_move: true) }
}

fn note_move() {
  @hinted_lid = none
  @is_as_left = false
  @help.note(:move)
  keeping.keep(@challenge, @game, @help.medal())
  if not @is_solved or @earned is not none { return }

  medal = @help.medal()
  @earned = medal
  :lesson(lesson) = @challenge else return
  course.award(lesson, medal)
}

pub fn toggle_curves() { @saved_curves.set(not @shows_curves) }

pub fn say_target() { voice.say(vowels.pronounce(@word), [:target]) }

pub fn compare(blurp: Int) { voice.compare(blurp, @word[blurp].losses, @attempt[blurp]) }

pub fn say_attempt(after_move: Bool = false) {
  voice.say(
    @attempt,
    if @is_solved { [:attempt, :word] } else { [:attempt] },
    after_move: after_move,
  )
}
