// How to play. It opens by itself on a first visit.
import widgets/dialog
import ../rules/sky { Place }
import ../rules/target { Target, confidence }
import ./photo { Photo }

// This galaxy is in nobody's sky, so the guide spoils nothing.
const specimen = Target {
  name: "Specimen",
  number: "0",
  kind: :spiral,
  is_famous: true,
  unlocked_by: 0,
  place: Place { best_day: 0.0, declination: 0.0 },
  faintness: 1,
  rarity: 100,
  features: [:body, :companion],
  seed: 12,
}

const exposures: List<(Text, Int)> = [
  ("1 hour", 4), ("4 hours", 8), ("16 hours", 16), ("64 hours", 32),
]

pub view Guide(children: view(), on.close) {
  <dialog.Dialog class="guide" aria-label="How to play" on.close={on.close()}>
    <h2>"Another Hour of Starlight"</h2>
    <p class="lead">
      "Every picture begins as static, and twice the clarity takes four times as long."
    </p>
    <div class="exposures">
      for (time, clarity) in exposures key clarity {
        <figure>
          <Photo target={specimen} clarity={F64(clarity)} width={280}/>
          <figcaption>{time} <small>"clarity {clarity}"</small></figcaption>
        </figure>
      }
    </div>
    <ol>
      <li>
        <strong>"Book the dark hours."</strong>
        "Taller bars are better light, with the target high and the Moon out of the way. Reddish gas shines through moonlight best. A booked row shows what you can expect from it by dawn, in bounties and new prints, and the night's bar adds those up. A smudge may bring more than it shows."
      </li>
      <li>
        <strong>"Watch the noise clear."</strong>
        "A feature pays once, when its signal is {confidence} times its noise, or {confidence}σ. Polish a known beauty, or gamble on a smudge."
      </li>
      <li>
        <strong>"Grow the observatory."</strong>
        "Sell prints, and buy a larger mirror, a cooler camera or a darker site. Find every feature to finish the survey."
      </li>
      <li>
        <strong>"Catch a supernova."</strong>
        "Every fourth night one flares in a galaxy that you know, and shines for three nights, counting half as much each night. Book its host until it reaches {confidence}σ. An hour on all three nights earns its light curve too."
      </li>
    </ol>
    <footer>
      children()
      <button class="primary" autofocus on.click={on.close()}>"Go outside"</button>
    </footer>
  </dialog.Dialog>
}
