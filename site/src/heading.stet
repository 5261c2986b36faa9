// Says what this puzzle asks for, and leads to the others.
import icons { Icon }
import widgets/dialog
import ./lesson_list { LessonList }
import ./lessons { Lesson, tip_for }
import ./play
import ./vowels { spell }

table Panel | title: Str {
  lessons   | "Lessons"
}

pub view Heading() {
  var panel: Panel? = none

  <header>
    <Task/>
    <nav>
      for choice in Panel.all {
        <button class="ghost" on.click={@panel = choice}>{choice.title}</button>
      }
    </nav>
    if play.challenge is :lesson(lesson) { <p class="tip">{tip_for(lesson)}</p> }
  </header>
  if @panel is some(panel) { <PanelDialog panel={panel} on.close={@panel = none}/> }
}

view Task() {
  live recipe = play.challenge.recipe()
  live name = match play.challenge {
    :lesson(lesson) => "Lesson {lesson.number()} of {Lesson.all.size}"
    :custom(_) => "A made-up word"
  }

  live lids = if @recipe.spares == 0 {
    @recipe.needed.with_noun("lid", "lids")
  } else {
    "{@recipe.needed} of the {@recipe.needed + @recipe.spares} lids"
  }

  <div>
    <p class="kicker">"{@name} · use {@lids}"</p>
    <h2>"Make it say " <em>{spell(play.word, ", ")}</em></h2>
  </div>
}

view PanelDialog(panel: Panel, on.close) {
  <dialog.Dialog class="panel" aria-label={panel.title} on.close={on.close()}>
    <div class="panel-top">
      <h2>{panel.title}</h2>
      <button class="icon ghost" aria-label="Close" on.click={on.close()}>
        <Icon name={icons.x}/>
      </button>
    </div>
    match panel {
      :lessons => <LessonList on.choose={on.close()}/>
    }
  </dialog.Dialog>
}
