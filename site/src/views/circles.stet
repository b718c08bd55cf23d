// The labeled circles on a large picture, round what has been found in it.
import ../art/labels { Label }
import ../art/plate
import ../rules/picture { Picture }
import ../rules/supernova { Supernova }
import ./photo { full_width }

// Placing labels is slow. So their places depend on just the target and the night of a catch, which
// more light doesn't change, and they're kept while the circles aren't shown.
pub view Circles(picture: Picture, supernova: Supernova?, is_shown: Bool) {
  live target = picture.target
  live caught_night = if supernova is some(star) and star.is_caught() {
    some(star.first_night)
  } else {
    none
  }

  live feature_labels = labels.for_features(@target, photo.marks_of(@target))
  live supernova_label = if @caught_night is some(night) {
    photo.mark_of_supernova(@target, full_width, night)
      .map(mark => labels.place_beside(mark, @feature_labels))
  } else {
    none
  }

  if is_shown {
    for feature in @target.features key feature {
      label = @feature_labels.first_where(it => it.mark.subject == :feature(feature)) else continue
      if picture.is_confirmed(feature) { <Circle label={label}/> }
    }
    if @supernova_label is some(label) { <Circle label={label}/> }
  }
}

view Circle(label: Label) {
  live mark = label.mark
  live reach = label.anchor() - @mark.at

  <div
    class="circle"
    style.left="{50.0 + 50.0 * @mark.at.x / plate.aspect}%"
    style.top="{50.0 + 50.0 * @mark.at.y}%"
    style.height="{100.0 * @mark.radius}%"
    style.--anchor-x="{50.0 + 50.0 * @reach.x / @mark.radius}%"
    style.--anchor-y="{50.0 + 50.0 * @reach.y / @mark.radius}%"
  >
    <i
      style.width="{50.0 * label.tie_length() / @mark.radius}%"
      style.rotate="{(-@reach.y).atan2(-@reach.x)}rad"
    ></i>
    <span style.translate="{-100.0 * label.anchor_share().x}% {-100.0 * label.anchor_share().y}%">
      {@mark.title()}
    </span>
  </div>
}
