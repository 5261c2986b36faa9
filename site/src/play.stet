// The puzzle that's being played, and the moves that the player can make.
import router
import ./board { Board }
import ./challenges { Challenge, read_code }
import ./cutter { cut_puzzle }
import ./lessons { Lesson }
import ./spinning
import ./voice
import ./vowels

// This is the lesson to play when the address names no puzzle.
const home = Lesson.why

live code = router.query("puzzle")
live linked = read_code(@code else "")
live wanted: Challenge = @linked else :lesson(home)
pub live has_bad_link = @code is not none and @linked is none

pub var challenge = @wanted
pub var game = deal(@challenge)

pub live word = @game.puzzle.word
pub live attempt = @game.attempt()
pub live is_solved = @game.is_solved()

task follow_address {
  restart on @wanted

  if @wanted == @challenge { return }
  voice.stop()
  spinning.let_go()
  @challenge = @wanted
  @game = deal(@wanted)
}

fn deal(chosen: Challenge) -> Board {
  Board(cut_puzzle(chosen.recipe()) else panic("no fair puzzle was found"))
}

pub fn turn(id: Int, clicks: Int) {
  @game.turn(id, clicks)
  if @game.positions[id].is_on_pot { answer_move() }
}

pub fn toggle(id: Int) {
  @game.toggle(id)
  answer_move()
}

pub fn move(id: Int, is_on_pot: Bool, above: Int?) {
  @game.move(id, is_on_pot, above)
  answer_move()
}

pub fn say_target() { voice.say(vowels.pronounce(@word), [:target]) }

pub fn say_attempt(after_move: Bool = false) {
  voice.say(
    @attempt,
    if @is_solved { [:attempt, :word] } else { [:attempt] },
    after_move: after_move,
  )
}

fn answer_move() { say_attempt(after_move: true) }
