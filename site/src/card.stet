// The card that tells of the singer whom the viewer has picked.
import icons { Icon }
import ./procession/companion { Companion }
import ./state/chosen
import ./state/timeline
import ./state/tonight
import ./state/viewpoint

pub view CompanionCard(companion: Companion) {
  live whereabouts = match companion.singer.stage(
    tonight.procession.legs, timeline.playback.clock,
  ) {
    :in_square => "Waiting in the square"
    :walking(company) => "Sharing this street with {company.with_noun("other", "others")}"
    :nearly_home => "Turning in at the door"
    :home => "Home, by the fire"
  }

  <section class="panel companion" aria-label="Your companion">
    <header>
      <h2>{companion.name}</h2>
      <button class="ghost icon small" aria-label="Say good night" on.click={chosen.let_go()}>
        <Icon name={icons.x}/>
      </button>
    </header>
    <p>"Lives with {companion.housemates.with_noun("other singer", "other singers")}"</p>
    <p>{@whereabouts}</p>
    <dl>
      <div><dt class="route">"Route"</dt><dd>"{companion.journey.meters.with_commas()} m"</dd></div>
      <div>
        <dt class="shortest">"Shortest way"</dt>
        <dd>"{companion.journey.shortest_meters.with_commas()} m"</dd>
      </div>
    </dl>
    <button
      class="small"
      on.click={
        if viewpoint.is_walking_along { viewpoint.stand_back() } else { viewpoint.walk_along() }
      }
    >
      if viewpoint.is_walking_along { "Stand back" } else { "Walk along" }
    </button>
  </section>
}
