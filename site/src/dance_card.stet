// A link to each room, with the stars that have been won there.
import ./game
import ./progress
import ./rules/rooms
import ./verdict { Stars }

pub view DanceCard() {
  <nav aria-label="Rooms">
    for number, room in rooms.all {
      <a href="#{room.id}" aria-current={if number == game.room_number { "page" } else { "false" }}>
        <span class="numeral" aria-hidden="true">"{number + 1}"</span>
        <span class="name">{room.title}</span>
        if room.has_stars() {
          <Stars count={progress.stars(room)}/>
        } else {
          <span class="free" aria-hidden="true">"♫"</span>
        }
      </a>
    }
  </nav>
}
