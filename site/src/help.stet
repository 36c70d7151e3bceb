// The rules and the keys, in a dialog.
import widgets/dialog
import widgets/shortcuts
import ./keys
import ./rules/score
import ./rules/tile { Tile }
import ./tally { Mark }
import ./verdict { Stars }

pub view Help(on.close) {
  <dialog.Dialog class="help" aria-label="How to play" on.close={on.close()}>
    <h2 tabindex="-1" autofocus>"How to play"</h2>
    <p>
      "You draw the path of the couple’s joined hands. The "<b class="broom">"broom"</b>" and the "
      <b class="mop">"mop"</b>
      " circle it once in each bar, which is the distance between two large "
      "dots. Only the line’s length turns them, so half a bar more swaps who arrives first."
    </p>
    <p>
      "Drag or click to draw, in as many strokes as you like. Drag back from the tip to rub it out. "
      "Press Twirl to have them change places at the tip, in a little loop that takes half a bar."
    </p>
    <p>
      "To bend the line, take hold of its middle and pull. Half a bar on each side follows, so the "
      "couple dance the rest later or earlier. A wall, a table or the music can stop it."
    </p>
    <div class="columns">
      <section>
        <h3>"Each dusty tile"</h3>
        <ul>
          <Outcome kind={:shining} cause="Broom, then mop"/>
          <Outcome kind={:swept} cause="Broom only"/>
          <Outcome kind={:muddy} cause="Mop first"/>
        </ul>
        <h3>"Stars"</h3>
        <ul>
          <li><Stars count={1}/>"The broom is first to half."</li>
          <li><Stars count={2}/>"The broom is first to all."</li>
          <li><Stars count={3}/>"They all shine."</li>
        </ul>
        <p>"With three stars, each beat to spare adds {score.points_per_spare_beat} points."</p>
      </section>
      <section class="wide-only">
        <h3>"Keys"</h3>
        <shortcuts.Sheet commands={keys.all_commands}/>
      </section>
    </div>
    <button class="primary" on.click={on.close()}>"Shall we dance?"</button>
  </dialog.Dialog>
}

view Outcome(kind: Tile, cause: Str) {
  <li><Mark kind={kind}/>"{cause}: {verdict.points(score.points_for(kind))} points"</li>
}
