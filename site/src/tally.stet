// How many of the dusty tiles have come to each end. It's also the key to the floor's marks.
import icons { Icon }
import ./rules/score { Score }
import ./rules/tile { Tile }

pub const kinds: List<Tile> = [:shining, :swept, :muddy, :dusty]

pub view Tally(title: Str, result: Score) {
  <div class="tally">
    <h3>{title}</h3>
    <ul>
      for kind in kinds {
        <li class.none={result.count(kind) == 0}>
          <Mark kind={kind}/>
          <b>"{result.count(kind)} "</b>
          {kind.name}
        </li>
      }
    </ul>
  </div>
}

pub view Mark(kind: Tile) {
  <span class="mark mark-{kind.name}">
    match kind {
      :shining => <Icon name={icons.sparkle}/>
      :swept => <Icon name={icons.check}/>
      :muddy => <Icon name={icons.x}/>
      else => <Icon name={icons.grip}/>
    }
  </span>
}
