// The stars and the score that a dance has earned.
import ./rules/score { Score }
import ./rules/tile { Tile }
import ./tally { Mark }

pub view Verdict(result: Score, has_stars: Bool) {
  <div class="verdict" role="status">
    if has_stars {
      <Stars count={result.stars()}/>
      <p class="remark">{remark(result)}</p>
    } else {
      <p class="remark">"This is the floor that they’ll find in the morning."</p>
    }
    <ul>
      for kind in tally.kinds {
        count = result.count(kind)
        if count == 0 { continue }
        <li>
          <Mark kind={kind}/>"{count} {kind.name} "<b>{points(count * score.points_for(kind))}</b>
        </li>
      }
      if result.bonus() > 0 {
        <li>
          <span class="note" aria-hidden="true"></span>
          "{result.spare_beats.with_noun("beat")} to spare "<b>{points(result.bonus())}</b>
        </li>
      }
      <li class="total">"Score "<b>{points(result.total())}</b></li>
    </ul>
  </div>
}

pub view Stars(count: Int) {
  <span class="stars" role="img" aria-label="{count} of 3 stars">
    for star in 1..=3 { <span class.won={star <= count}>"★"</span> }
  </span>
}

pub fn points(number: Int) -> Text { number.with_commas().replace("-", "−") }

fn remark(result: Score) -> Str {
  if result.stars() == 3 { return "All of the dust has turned to gold!" }
  if result.stars() == 2 {
    return "The broom led all the way. Mop what’s swept for a third star."
  }

  if result.count(:muddy) > 0 {
    return "The mop cut in. A longer approach changes who’s first."
  }

  "There’s still some dust for the broom to reach."
}

expect remark(Score { tiles: [:swept, :shining] }).starts_with("The broom led")
expect remark(Score { tiles: [:dusty, :shining] }).starts_with("There’s still some dust")
