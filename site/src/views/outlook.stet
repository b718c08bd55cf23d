// The clear nights to come, for judging which targets can wait.
import ../rules/calendar { Night }
import ../rules/game { Game }
import ../rules/moon
import ../words

pub view Outlook(game: Game) {
  <div class="outlook">
    <h3>"Clear nights ahead"</h3>
    <ol>
      for ahead, night in nights_ahead(game) key night.day {
        <li>
          <MoonIcon night={night}/>
          <span>
            {night.date()}
            <small>"Moon {moon.percent_lit(night)}% · {words.hours(night.dark_minutes())}"</small>
            if game.shining() is some(star) and star.shines_on(game.night_number + 1 + ahead) {
              <small class="supernova">"Supernova"</small>
            }
          </span>
        </li>
      }
    </ol>
  </div>
}

fn nights_ahead(game: Game) -> List<Night> {
  var nights = List<Night>()
  for _ in 0..3 {
    nights.push(game.clear_night_after(nights.last() else game.night))
  }

  nights
}

view MoonIcon(night: Night) {
  live bulge = F64(moon.percent_lit(night)) / 50.0 - 1.0
  live sweep = if @bulge > 0.0 { 1 } else { 0 }

  <svg viewBox="-1 -1 2 2" aria-hidden="true" class.waning={moon.phase(night) > 0.5}>
    <circle r="1"/>
    <path d="M 0 -1 A 1 1 0 0 1 0 1 A {@bulge.abs()} 1 0 0 {@sweep} 0 -1"/>
  </svg>
}
