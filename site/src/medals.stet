// What the player has earned in each lesson.
import json { Json }
import ./lessons { Lesson }

// These run from the least to the best.
pub table Medal | title: Str {
  hinted        | "Solved with a hint"
  unaided       | "Solved with no hints"
  by_ear        | "Solved with no hints or curves"
}

pub Medal is Json

pub fn Medal.stars(self) -> Int { Int(self) + 1 }

// The help that's been had since a puzzle was dealt. The page draws the curves only while
// `shows_curves` is true, so they can't be seen without this knowing.
pub type Help {
  pub readonly shows_curves: Bool,
  has_moved: Bool = false,
  had_hint: Bool = false,
  had_curves: Bool = false,
}
  claim @has_moved or not (@had_hint or @had_curves)
  claim if @has_moved and @shows_curves { @had_curves }

pub type Deed = move | hint | switch_curves(is_on: Bool)

pub fn Help.new(shows_curves: Bool) -> Help {
  claim result.shows_curves == shows_curves and not result.has_moved and result.medal() == :by_ear

  Help { shows_curves }
}

// The help behind a stack that comes back, which could still have earned `medal` when it was left.
pub fn Help.resumed(medal: Medal, shows_curves: Bool) -> Help {
  claim result.shows_curves == shows_curves and result.has_moved
  claim result.medal().stars() == min(medal.stars(), if shows_curves { 2 } else { 3 })

  Help {
    shows_curves,
    has_moved: true,
    had_hint: medal == :hinted,
    had_curves: shows_curves or medal == :unaided,
  }
}

pub fn Help.note(edit self, deed: Deed) {
  claim @has_moved == (old @has_moved or deed is :move | :hint)
  claim @shows_curves == if deed is :switch_curves(is_on) { is_on } else { old @shows_curves }

  // A hint leaves one star, and curves from the first move on leave at most two. Nothing else costs
  // a star, and nothing wins one back.
  claim @medal().stars() == min(
    old @medal().stars(),
    if deed == :hint { 1 } else if @has_moved and @shows_curves { 2 } else { 3 },
  )

  match deed {
    :switch_curves(is_on) => @shows_curves = is_on
    :move => @has_moved = true
    :hint => {
      @has_moved = true
      @had_hint = true
    }
  }

  if @has_moved and @shows_curves { @had_curves = true }
}

pub fn Help.medal(self) -> Medal {
  if @had_hint { :hinted } else if @had_curves { :unaided } else { :by_ear }
}

// What a kept stack that could have earned this medal can earn once its curves have been seen.
pub fn Medal.after_curves(self) -> Medal {
  claim result.stars() == min(@stars(), 2)

  Help.resumed(self, true).medal()
}

// A medal is kept under its lesson's name, so that lessons can be added or reordered.
pub data Progress { medals: Map<Text, Medal> = Map() }

pub Progress is Json

pub fn Progress.medal(self, lesson: Lesson) -> Medal? { @medals.get(lesson.name) }

pub fn Progress.award(edit self, lesson: Lesson, medal: Medal) {
  claim @medal(lesson) is some(held) and Int(held) >= Int(medal)

  // No medal is held that wasn't earned in its own lesson.
  claim every name, held in @medals {
    (old @medals).get(name) == held or (name == lesson.name and held == medal)
  }

  // Playing again never costs a medal.
  claim every name, earned in old @medals {
    @medals.get(name) is some(kept) and Int(kept) >= Int(earned)
  }

  if @medal(lesson) is some(best) and Int(best) >= Int(medal) { return }
  @medals[lesson.name] = medal
}

pub fn Progress.first_unsolved(self) -> Lesson? {
  Lesson.all.first_where(lesson => @medal(lesson) is none)
}
