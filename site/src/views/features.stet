// The features that a picture is known to have, and how near each is to being confirmed.
import ../rules/picture { Picture }
import ../rules/planning
import ../rules/target { Feature, confidence }
import ../words
import ./bounty { Signal, SignalRow }
import ./section { Section }

// What tonight holds for a picture.
pub data Prospect { light_by_dawn: Size, light_by_slot: List<Size> }

pub view Features(picture: Picture, prospect: Prospect) {
  live listed = picture.target.features.filter(it => picture.is_listed(it))

  <Section class="features" title="Features" note="Each pays once, at {confidence}σ confidence">
    <ul>
      for feature in @listed key feature {
        <FeatureRow picture={picture} feature={feature} prospect={prospect}/>
      }
    </ul>
    if not picture.is_identified() {
      <p>"It could be a marvel, or nothing at all. There's one way to find out."</p>
    } else if @listed.size < picture.target.features.size {
      <p>"Something fainter is still hiding in the noise."</p>
    } else if picture.is_complete() {
      <p>"There's nothing more to find here."</p>
    }
  </Section>
}

view FeatureRow(picture: Picture, feature: Feature, prospect: Prospect) {
  live signal = Signal {
    now: picture.sigma_tenths(feature),
    by_dawn: picture.target.sigma_tenths(feature, prospect.light_by_dawn),
  }

  <SignalRow
    title={if picture.is_identified() { feature.title } else { "What is it?" }}
    signal={@signal}
    pay={picture.target.bounty(feature)}
  >
    {time_needed(picture, feature, prospect)}
  </SignalRow>
}

fn time_needed(picture: Picture, feature: Feature, prospect: Prospect) -> Text {
  missing = picture.target.light_for(feature.clarity) - picture.light
  minutes = planning.minutes_to_gather(missing, prospect.light_by_slot) else return "Not up"
  "Needs {words.hours(minutes)}"
}
