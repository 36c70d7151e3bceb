// What's beside the floor: the room's advice, the count of its tiles, and the buttons.
import ./controls { Controls }
import ./draft
import ./extras { Extras }
import ./game
import ./progress
import ./rules/couple
import ./rules/score
import ./tally { Tally }
import ./verdict { Verdict }

pub view Panel() {
  before = draft.path.plan.tiles

  <section class="panel">
    <hgroup>
      <h2>"{game.room_number + 1}. {game.room.title}"</h2>
      if progress.best_score(game.room) is some(best) {
        <p class="best">"Best {verdict.points(best)}"</p>
      }
      <p class="advice">
        if game.is_guest_dance { "Someone has sent you their dance." } else { {game.room.advice} }
      </p>
    </hgroup>
    match game.phase {
      :drawing => {
        <MusicLeft steps_used={draft.path.steps()}/>
        <Tally title="If they dance this line" result={score.of_floor(before, draft.forecast)}/>
      }
      :dancing => {
        <MusicLeft steps_used={game.points_passed - 1}/>
        <Tally title="One, two, three…" result={score.of_floor(before, game.tiles)}/>
      }
      :finished => <Verdict result={score.of_dance(draft.path)} has_stars={game.room.has_stars()}/>
    }
    <Controls/>
    <Extras/>
  </section>
}

view MusicLeft(steps_used: Int) {
  live steps = draft.path.plan.max_steps() - steps_used

  <div class="music">
    <p>{describe_music(@steps)}</p>
    <div class="bars" aria-hidden="true">
      for bar in 0..Int(draft.path.plan.bars) {
        left = (@steps - bar * couple.steps_per_bar).clamp(0, couple.steps_per_bar)
        <div><div style.width="{100 * left / couple.steps_per_bar}%"></div></div>
      }
    </div>
  </div>
}

fn describe_music(steps: Int) -> Text {
  bars = steps / couple.steps_per_bar
  beats = steps % couple.steps_per_bar / couple.steps_per_beat
  match (bars, beats) {
    (0, 0) => if steps == 0 { "The music has run out" } else { "Less than a beat of music left" }
    (0, _) => "{beats.with_noun("beat")} of music left"
    (_, 0) => "{bars.with_noun("bar")} of music left"
    else => "{bars.with_noun("bar")} and {beats.with_noun("beat")} of music left"
  }
}

expect describe_music(0) == "The music has run out"
expect describe_music(15) == "Less than a beat of music left"
expect describe_music(47) == "2 beats of music left"
expect describe_music(112) == "2 bars and 1 beat of music left"
