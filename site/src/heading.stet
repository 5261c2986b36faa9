// Says what this puzzle asks for, and leads to the others.
import browser
import icons { Icon }
import router
import widgets/dialog
import widgets/toasts
import ./guide { Guide }
import ./lesson_list { LessonList }
import ./lessons { Lesson, tip_for }
import ./play
import ./vowels { spell }
import ./wheels { glaze_of }
import ./word_maker { WordMaker }

table Panel | title: Str {
  lessons   | "Lessons"
  own_word  | "Your own word"
  guide     | "How to play"
}

pub view Heading() {
  var panel: Panel? = none

  <header>
    <Task/>
    <nav>
      for choice in Panel.all {
        <button class="ghost" on.click={@panel = choice}>{choice.title}</button>
      }
    </nav>
    <Tip/>
  </header>
  if @panel is some(panel) { <PanelDialog panel={panel} on.close={@panel = none}/> }
}

view Tip() {
  <p class="tip" aria-live="polite">
    if play.hinted_lid is some(id) {
      <HintNote id={id}/>
    } else if play.challenge is :lesson(lesson) {
      {tip_for(lesson)}
    } else {
      "A friend can try these very lids. "
      <button class="link" on.click={await copy_link()}>"Copy the link"</button>
    }
  </p>
}

view HintNote(id: Int) {
  <span class="hint-note">
    if play.game.positions[id].is_on_pot {
      "{glaze_of(id).title} goes on the pot, turned just like this."
    } else {
      "{glaze_of(id).title} is a spare, so leave it on the shelf."
    }
  </span>
}

fn copy_link() {
  if await Clipboard.write(window.origin + router.url) {
    toasts.show("The link is copied.", kind: :success)
  } else {
    toasts.show("This browser wouldn't copy it, so use the address bar.", kind: :error)
  }
}

view Task() {
  live recipe = play.challenge.recipe()
  live name = match play.challenge {
    :lesson(lesson) => "Lesson {lesson.number()} of {Lesson.all.size}"
    :custom(_) => "A made-up word"
  }

  live lids = if @recipe.spares == 0 {
    @recipe.needed.with_noun("lid", "lids")
  } else {
    "{@recipe.needed} of the {@recipe.needed + @recipe.spares} lids"
  }

  live kind = if @recipe.is_tangle { " · a tangle" } else { "" }

  <div>
    <p class="kicker">"{@name}{@kind} · use {@lids}"</p>
    <h2>"Make it say " <em>{spell(play.word, ", ")}</em></h2>
  </div>
}

view PanelDialog(panel: Panel, on.close) {
  <dialog.Dialog class="panel" aria-label={panel.title} on.close={on.close()}>
    <div class="panel-top">
      <h2>{panel.title}</h2>
      <button class="icon ghost" aria-label="Close" on.click={on.close()}>
        <Icon name={icons.x}/>
      </button>
    </div>
    match panel {
      :lessons => <LessonList on.choose={on.close()}/>
      :own_word => <WordMaker on.choose={on.close()}/>
      :guide => <Guide/>
    }
  </dialog.Dialog>
}
