// What's shown while the mud is saying the word right.
import icons { Icon }
import ./challenges { Challenge }
import ./lesson_list { Stars }
import ./lessons { Lesson }
import ./play
import ./voice
import ./word_maker

pub view Victory() {
  live next: Lesson? = if play.challenge is :lesson(lesson) { lesson.next() } else { none }

  <div class="victory">
    <div class="words">
      <h2>"It speaks! " <q>{play.challenge.phrase()}</q></h2>
      if play.earned is some(medal) { <p><Stars medal={medal}/>" {medal.title}"</p> }
    </div>
    <button on.click={voice.say(play.attempt, [:word])}>
      <Icon name={icons.play}/>"Say it again"
    </button>
    if @next is some(next) {
      <a class="button primary" href={Challenge.lesson(next).link()}>
        "Next lesson" <Icon name={icons.arrow_right}/>
      </a>
    } else {
      <button class="primary" on.click={word_maker.open_another(play.challenge.recipe())}>
        "Another word" <Icon name={icons.dices}/>
      </button>
    }
  </div>
}
