// The stations along the top of the page, with the train among them.
import ../game
import ../rules/route { Station }

pub view RouteLine() {
  live progress = game.journey.train.progress(game.now)
  live percent = (@progress * 100.0 / F64(Station.all.size - 1)).round_to(1)
  live next = if game.journey.train.is_in_station(game.now) {
    game.journey.train.station()
  } else {
    route.destination(game.journey.train.leg)
  }

  <div class="route">
    <div class="track"><span style.width="{@percent}%"></span></div>
    <ol aria-label="Stations">
      for station in Station.all {
        <li class.passed={F64(Int(station)) <= @progress} class.next={station == @next}>
          <span>{station.title} " " <time>{station.time}</time></span>
        </li>
      }
    </ol>
  </div>
}
