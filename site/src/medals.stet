// What the player has earned in each lesson.
import json { Json }
import ./lessons { Lesson }

// These run from the least to the best.
pub table Medal | title: Str {
  hinted        | "Solved with a hint"
  unaided       | "Solved with no hints"
  by_ear        | "Solved with no hints or curves"
}

pub Medal is Json

// The help that's been had since a puzzle was opened.
pub data Help { had_hint: Bool = false, had_curves: Bool = false }

pub fn Help.medal(self) -> Medal {
  if @had_hint { :hinted } else if @had_curves { :unaided } else { :by_ear }
}

// A medal is kept under its lesson's name, so that lessons can be added or reordered.
pub data Progress { medals: Map<Text, Medal> = Map() }

pub Progress is Json

pub fn Progress.medal(self, lesson: Lesson) -> Medal? { @medals.get(lesson.name) }

pub fn Progress.award(edit self, lesson: Lesson, medal: Medal) {
  claim @medal(lesson) is some(held) and Int(held) >= Int(medal)

  // Playing again never costs a medal.
  claim every name, earned in old @medals {
    @medals.get(name) is some(kept) and Int(kept) >= Int(earned)
  }

  if @medal(lesson) is some(best) and Int(best) >= Int(medal) { return }
  @medals[lesson.name] = medal
}

pub fn Progress.first_unsolved(self) -> Lesson? {
  Lesson.all.first_where(lesson => @medal(lesson) is none)
}
