// Every picture on one wall, and a closer look at any of them.
import browser
import icons { Icon }
import extra/zoomable { Zoomable }
import widgets/dialog
import widgets/toasts
import ../rules/game { Game, TargetId }
import ../rules/picture { Picture }
import ../rules/supernova { Supernova }
import ../words
import ./photo { Photo }

const card_width = 320
const closeup_width = 960

pub view Gallery(game: Game) {
  var opened: TargetId? = none

  <ul class="wall">
    for id, picture in game.pictures key id {
      <li>
        if game.is_charted(id) {
          <Card picture={picture} supernova={game.pictured_supernova(id)} on.open={@opened = id}/>
        } else {
          <p class="blank">"Charted at {picture.target.unlocked_by} discoveries"</p>
        }
      </li>
    }
  </ul>
  if @opened is some(id) and game.is_charted(id) {
    <Closeup
      picture={game.pictures[id]}
      supernova={game.pictured_supernova(id)}
      on.close={@opened = none}
    />
  }
}

view Card(picture: Picture, supernova: Supernova?, on.open) {
  <button class="plain panel" aria-label="Open {picture.title()}" on.click={on.open()}>
    <Photo
      target={picture.target}
      clarity={picture.clarity()}
      width={card_width}
      supernova={supernova}
    />
    <strong>{picture.title()}</strong>
    <small>{caption(picture)}</small>
  </button>
}

fn caption(picture: Picture) -> Text {
  if picture.light == 0 { return "Not yet observed" }
  "{words.hours(picture.minutes)} · clarity {words.tenths(picture.clarity_tenths())}"
}

view Closeup(picture: Picture, supernova: Supernova?, on.close) {
  live is_developing = picture.light > 0 and not photo.is_painted(picture.target, closeup_width)
  live found = picture.target.features.filter(it => picture.is_confirmed(it))

  <dialog.Dialog class="closeup" aria-label={picture.title()} on.close={on.close()}>
    <Zoomable label="Picture of {picture.title()}" most={4.0}>
      <Photo
        target={picture.target}
        clarity={picture.clarity()}
        width={closeup_width}
        supernova={supernova}
        id="closeup"
      />
    </Zoomable>
    <div class="label">
      <hgroup>
        <h2>{picture.title()}</h2>
        <p>"{words.kind_of(picture)} · {caption(picture)}"</p>
        if not @found.is_empty() {
          <p class="found">{@found.map(it => it.title).join(" · ")}</p>
        }
      </hgroup>
      <button disabled={@is_developing} on.click={await download("{picture.title()}.png")}>
        <Icon name={icons.download}/>
        if @is_developing { "Developing…" } else { "Save picture" }
      </button>
      <button class="primary" autofocus on.click={on.close()}>"Close"</button>
    </div>
  </dialog.Dialog>
}

fn download(name: Str) {
  canvas = document.element("canvas#closeup")
  match await canvas.blob("image/png") {
    some(png) => Files.download(File([png], name, type: "image/png"))
    none => toasts.show("This browser wouldn't save the picture.", kind: :error)
  }
}
