// The end of the move, and the tour that follows it.
import icons { Icon }
import ../game
import ../story/tour { Stop }
import ../walk

pub view Ending() {
  <section class="sheet bar" aria-label="The end of the move">
    <p>
      <strong>"The bridge is closed, and everybody is out. "</strong>
      <span class="tally">{tour.tally(game.village)}</span>
    </p>
    <button class="primary" autofocus on.click={walk.begin()}>
      "Fifty years later"<Icon name={icons.arrow_right}/>
    </button>
  </section>
}

pub view Steps() {
  live is_last = walk.position == walk.stops.size - 1

  <nav class="sheet bar" aria-label="The tour">
    <button disabled={walk.position == 0} on.click={walk.go_to(walk.position - 1)}>
      <Icon name={icons.arrow_left}/>"Back"
    </button>
    <span class="progress">"Stop {walk.position + 1} of {walk.stops.size}"</span>
    <button
      class="primary"
      autofocus
      on.click={if @is_last { walk.leave() } else { walk.go_to(walk.position + 1) }}
    >
      if @is_last { "Finish" } else { "Walk on"<Icon name={icons.arrow_right}/> }
    </button>
  </nav>
}

pub view Speech(stop: Stop) {
  <section class="sheet speech" aria-label="The guide" aria-live="polite">
    <small class="topic">{stop.topic}</small>
    <h2>{stop.title}</h2>
    for paragraph in stop.speech { <p>{paragraph}</p> }
  </section>
  <ol class="itinerary" aria-label="Stops">
    for i, each in walk.stops key i {
      <li>
        <button class="plain" aria-current={i == walk.position} on.click={walk.go_to(i)}>
          {each.title}
        </button>
      </li>
    }
  </ol>
}
