// The buttons, which change as a dance is drawn, danced and judged.
import icons { Icon }
import ./actions
import ./draft
import ./game
import ./keepsakes

pub view Controls() {
  live is_blank = draft.path.steps() == 0

  <div class="controls">
    // This stays one button in every phase, so that it keeps the keyboard's focus. A double
    // click would go on twice, so its second half is ignored.
    <button
      class="primary main"
      disabled={@is_blank}
      on.click={if event.click_count < 2 { actions.perform(:go_on) }}
    >
      match game.phase {
        :drawing => { <Icon name={icons.music}/>"Dance" }
        :dancing => { <Icon name={icons.skip_forward}/>"Skip to the end" }
        :finished if game.is_guest_dance => { <Icon name={icons.pencil}/>"Try it yourself" }
        :finished if game.is_won => { <Icon name={icons.arrow_right}/>"Next room" }
        :finished => { <Icon name={icons.pencil}/>"Change the line" }
      }
    </button>
    if game.phase == :drawing {
      <button disabled={not draft.can_undo} on.click={actions.perform(:undo)}>
        <Icon name={icons.undo_2}/>"Undo"
      </button>
      <button disabled={not draft.can_redo} on.click={actions.perform(:redo)}>
        <Icon name={icons.redo_2}/>"Redo"
      </button>
      <button disabled={not draft.can_twirl} on.click={actions.perform(:twirl)}>
        <Icon name={icons.refresh_cw}/>"Twirl"
      </button>
      <button disabled={@is_blank} on.click={actions.perform(:rub_out)}>
        <Icon name={icons.eraser}/>"Rub out"
      </button>
      <button disabled={@is_blank} on.click={actions.perform(:clear)}>
        <Icon name={icons.rotate_ccw}/>"Clear"
      </button>
      if game.room.has_stars() {
        <button aria-pressed={game.shows_hint} on.click={actions.perform(:hint)}>
          <Icon name={icons.lightbulb}/>"Hint"
        </button>
      }
    }
    if game.phase == :dancing {
      <button on.click={game.return_to_drawing()}><Icon name={icons.square}/>"Stop"</button>
    }
    if game.is_won {
      <button on.click={game.return_to_drawing()}>
        <Icon name={icons.pencil}/>"Change the line"
      </button>
    }
    if game.phase == :finished {
      <button on.click={game.dance()}><Icon name={icons.play}/>"Watch again"</button>
      <button on.click={keepsakes.copy_link()}><Icon name={icons.link}/>"Copy link"</button>
      <button on.click={keepsakes.save_picture()}><Icon name={icons.image}/>"Save picture"</button>
    }
  </div>
}
