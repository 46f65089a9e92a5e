// The title cards. They hang in the sky, so that they never get in the way of playing.
import ./performance
import ./story { Card }

var passing: Card? = none

task watch_milestones {
  loop {
    reached = story.milestone(performance.latest.arrived)
    await until story.milestone(performance.latest.arrived) != reached
    show_milestone()
  }
}

// The card's fade in cards.css takes the same time.
action show_milestone() {
  restart if running

  @passing = story.milestone(performance.latest.arrived)
  await sleep(7s)
  @passing = none
}

pub view TitleCards() {
  <div class="cards" class.above-buttons={not performance.has_begun} role="status">
    if story.finale(performance.latest) is some(card) {
      <TitleCard key={card.title} card={card} is_passing={false}/>
    } else if not performance.has_begun {
      <div class="title-card opening">
        <h1>"A Million Footsteps"</h1>
        <p>"Each pilgrim makes one footfall on the bridge."</p>
        <p>"A crowd that crosses fast enough becomes a note."</p>
      </div>
    } else if @passing is some(card) {
      <TitleCard key={card.title} card={card} is_passing={true}/>
    }
  </div>
}

view TitleCard(card: Card, is_passing: Bool) {
  <div class="title-card" class.passing={is_passing}>
    <h2>{card.title}</h2>
    <p>{card.line}</p>
  </div>
}
