// Works out which puzzle the page's address asks for.
import router
import ./challenges { Challenge, read_code }
import ./course
import ./cutter { cut_puzzle }
import ./lessons { Lesson }
import ./puzzle { Puzzle }

// This is the lesson to play when the address names no puzzle. It's chosen as the page opens, so
// that it doesn't move on at the moment that it's solved.
var home = choose_home()

live code = router.query("puzzle")
live linked = read_code(@code else "")
pub live has_bad_link = @code is not none and @linked is none

// Only cutting a link's tangle shows whether there is one.
live asks_for_tangle = @linked?.recipe().is_tangle == true

live linked_tangle = if @asks_for_tangle and @linked is some(linked) {
  cut_puzzle(linked.recipe())
} else {
  none
}

pub live has_no_tangle = @asks_for_tangle and @linked_tangle is none

pub live wanted: Challenge = if @has_no_tangle {
  :lesson(@home)
} else {
  @linked else :lesson(@home)
}

fn choose_home() -> Lesson { course.progress.first_unsolved() else Lesson.why }

pub fn choose_home_again() { @home = choose_home() }

pub fn cut_wanted() -> Puzzle {
  @linked_tangle else cut_puzzle(@wanted.recipe()) else panic("no fair puzzle was found")
}
