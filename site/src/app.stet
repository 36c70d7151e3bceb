// A game in which a mop and a broom waltz along the line that the player draws.
import widgets/toasts
import ./bend_note { BendNote }
import ./dance_card { DanceCard }
import ./game
import ./keys
import ./panel { Panel }
import ./rules/records
import ./speakers { Speakers }
import ./stage { Stage }

// Nothing is recorded until a dance has finished.
claim never uses records.Records.add_dance except [game.finish]

with Speakers = speakers.WebAudio {}

view Page() {
  <main class="dark" on.keydown={keys.press(event)}>
    <header><h1><small>"Waltz of "</small>"Mop "<em>"and"</em>" Broom"</h1></header>
    <div class="ballroom"><Stage/><BendNote/><DanceCard/></div>
    <Panel/>
    <toasts.ToastList/>
  </main>
}
