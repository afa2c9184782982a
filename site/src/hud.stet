// The words and buttons that lie over the cave while she's underground.
import icons { Icon }
import widgets/shortcuts { KeyCaps }
import ./controls
import ./game
import ./rules/advice
import ./rules/caver { breath_ticks }
import ./sheet { Thumbnail }

pub view Hud() {
  <Whereabouts/>
  <button class="thumbnail" aria-label="Survey" on.click={game.open_survey()}>
    <Thumbnail
      hollow={game.hollow}
      entries={game.entries}
      air={game.surveyed_air}
      helmet={game.trip.caver.pose().helmet}
    />
    <span>"Survey" <KeyCaps keys="s"/></span>
  </button>
  <footer class="moves">
    <Advice/>
    <div class="move-buttons"><BackButton/><BreathButton/><RollButton/></div>
  </footer>
}

view Whereabouts() {
  live pose = game.trip.caver.pose()

  <header class="whereabouts">
    <small class="cave-number">"Cave {game.number}"</small>
    <h1>{game.trip.passage_name()}</h1>
    <p>
      "{(@pose.helmet.y / 100.0).to_fixed(1)} m down · {advice.posture(@pose)} · "
      <span>"chest {@pose.chest().to_fixed(0)} cm"</span>
    </p>
  </header>
}

view Advice() {
  live tip = advice.tip(game.trip)

  <div role="status">
    if @tip is some(tip) {
      <p class="tip" class.urgent={tip.is_urgent()}>{advice.words(tip)}</p>
    }
  </div>
}

// This works for as long as it's held. The empty handler keeps hold of a pointer that slides off.
view BackButton() {
  <button
    class="move"
    aria-label="Back out"
    on.pointerdown={controls.press_back_button(event)}
    on.pointermove={}
    on.pointerup={controls.release(event)}
    on.pointercancel={controls.release(event)}
    on.contextmenu={event.prevent_default()}
    on.keydown.enter={controls.hold_enter_on_back_button()}
  >
    <span><Icon name={icons.undo_2}/>"Back out"</span>
    <small>"hold" <KeyCaps keys="b"/></small>
  </button>
}

view BreathButton() {
  live is_holding = game.trip.caver.is_holding_breath()
  live label = if @is_holding { "Breathe in" } else { "Breathe out" }
  live ticks = if @is_holding { game.trip.caver.breath_left } else { breath_ticks }

  <MoveButton label={@label} on.press={game.toggle_breath()}>
    if @is_holding {
      <i class="breath" style.width="{@ticks * 100 / breath_ticks}%"></i>
    }
    <span><Icon name={icons.wind}/>{@label}</span>
    <small>"{@ticks.ceil_div(caver.ticks_a_second)} s" <KeyCaps keys="space"/></small>
  </MoveButton>
}

view RollButton() {
  live has_room = game.trip.caver.has_room_to_roll()

  <MoveButton label="Roll over" on.press={game.roll()}>
    <span><Icon name={icons.refresh_cw}/>"Roll over"</span>
    <small>
      <b class.roomy={@has_room}>
        if @has_room { "room here" } else { "cramped" }
      </b> <KeyCaps keys="r"/>
    </small>
  </MoveButton>
}

// A browser sends no click for one finger while another is steering, so this acts as the pointer
// goes down. A click with no count comes from a keyboard or a screen reader.
view MoveButton(label: Str, on.press, children: view()) {
  <button
    class="move"
    aria-label={label}
    on.pointerdown={if event.button == 0 { on.press() }}
    on.click={if event.click_count == 0 { on.press() }}
  >
    children()
  </button>
}
