// A picture's five editions, and the button that sells those that are ready.
import icons { Icon }
import ../rules/picture { Picture }
import ../rules/target { Edition }
import ../words
import ./section { Section }

pub view Prints(picture: Picture, on.sell) {
  <Section class="prints" title="Prints" note="Each edition sells once, at its clarity">
    <button
      class="small"
      class.primary={picture.offer() > 0}
      disabled={picture.offer() == 0}
      on.click={on.sell()}
    >
      if picture.offer() > 0 { "Sell for {words.dollars(picture.offer())}" } else { "None ready" }
    </button>
    <ol>
      for edition in Edition.all {
        <li class.sold={picture.is_sold(edition)} class.ready={picture.is_for_sale(edition)}>
          <small>{edition.title} <span>"at {edition.clarity}"</span></small>
          <strong>
            if picture.is_sold(edition) {
              <Icon name={icons.check}/>
              "Sold"
            } else if picture.is_identified() {
              {words.dollars(picture.target.price(edition))}
            } else {
              "?"
            }
          </strong>
        </li>
      }
    </ol>
  </Section>
}
