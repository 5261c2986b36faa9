// The lids, in two lists: those on the pot, and those on the shelf.
import icons { Icon }
import extra/sortable
import ./lids { Lid }
import ./outlines { chart_width, strip, strip_height }
import ./play
import ./spinning
import ./wheels { Wheel, glaze_of }

const pot_list = 0
const shelf_list = 1
const longest_stride = 120.0

pub view Rack() {
  live lists: List<List<Int>> = [play.game.on_pot(), play.game.on_shelf()]
  live sorting = sortable.board(
    @lists,
    id => id,
    id => glaze_of(id).title,
    on.move: play.make(:place(value.id, value.to.list == pot_list, value.before)),
  )

  <section class="rack on-pot">
    <h2>"On the pot"</h2>
    <p class="as-left" role="status">
      if play.is_as_left { "This puzzle is as you left it." }
    </p>
    <sortable.Column board={@sorting} index={pot_list} label="On the pot" by_handle_only>
      view row(id) { <LidRow id={id}/> }
    </sortable.Column>
    if @lists[pot_list].is_empty() { <p class="vacant">"The pot is bare. Stack a lid on it."</p> }
  </section>
  <section class="rack on-shelf">
    <h2>"On the shelf"</h2>
    <sortable.Column board={@sorting} index={shelf_list} label="On the shelf" by_handle_only>
      view row(id) { <LidRow id={id}/> }
    </sortable.Column>
    if @lists[shelf_list].is_empty() { <p class="vacant">"Every lid is on the pot."</p> }
  </section>
}

view LidRow(id: Int) {
  live glaze = glaze_of(id)
  live lid = play.game.lid(id)
  live verb = if play.game.positions[id].is_on_pot { "Lift" } else { "Stack" }

  <div class="ledger lid lid-{@glaze.name}" style.color={@glaze.color}>
    <div class="controls">
      <svg
        class="dial"
        viewBox="-102 -102 204 204"
        role="presentation"
        on.click={play.make(:turn(id, 1))}
      >
        <Wheel lid={@lid} clicks={@lid.turn}/>
      </svg>
      <b>{@glaze.title}</b>
      <div class="buttons">
        <button
          class="icon small"
          aria-label="Turn {@glaze.title} left"
          on.click={play.make(:turn(id, -1))}
        >
          <Icon name={icons.rotate_ccw}/>
        </button>
        <button
          class="icon small"
          aria-label="Turn {@glaze.title} right"
          on.click={play.make(:turn(id, 1))}
        >
          <Icon name={icons.rotate_cw}/>
        </button>
        <button
          id="toggle-{id}"
          class="small toggle"
          aria-label="{@verb} {@glaze.title}"
          on.click={toggle(id)}
        >
          {@verb}
        </button>
      </div>
    </div>
    <Rim id={id} lid={@lid}/>
  </div>
}

// The row is drawn afresh in the other list, so the focus has to be sent after it.
fn toggle(id: Int) {
  play.make(:toggle(id))
  Window.focus("toggle-{id}")
}

// A lid's rim, rolled out so that each sector lies under the blurp that passes through it.
view Rim(id: Int, lid: Lid) {
  <div
    class="blurps rim"
    on.pointerdown={spinning.grab(
      id,
      event,
      min(event.width / F64(lid.sectors.size), longest_stride),
    )}
    on.pointermove={spinning.follow(event)}
  >
    for blurp in 0..lid.sectors.size {
      sector = lid.sector_for(blurp)
      <div class="sector">
        <svg
          viewBox="0 0 {chart_width} {strip_height}"
          preserveAspectRatio="none"
          aria-hidden="true"
        >
          <path d={strip(sector)}/>
        </svg>
        <div class="digits">
          for band, notch in sector key band { <span class.uncut={notch == 0}>"{notch}"</span> }
        </div>
      </div>
    }
  </div>
}
