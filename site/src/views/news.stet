// A strip along the top of the window. It's there, at one height, whether or not it has any news,
// so news covers nothing and moves nothing.
import widgets/dialog
import ../observatory

pub view News() {
  var shows_all = false
  live latest_first = observatory.news.reversed()
  live tonight = @latest_first.filter(it => it.night_number == observatory.game.night_number)

  <section class="news" aria-label="News">
    if @tonight.is_empty() { <p class="quiet">"No news tonight"</p> }
    <div role="log">
      for item in @tonight { <p><span>{item.text}</span></p> }
    </div>
    <button class="link" disabled={@latest_first.is_empty()} on.click={@shows_all = true}>
      "All news ({@latest_first.size})"
    </button>
  </section>
  if @shows_all {
    <dialog.Dialog class="all-news" aria-label="All news" on.close={@shows_all = false}>
      <header>
        <h2>"News"</h2>
        <button autofocus on.click={@shows_all = false}>"Close"</button>
      </header>
      <ul class="list">
        for item in @latest_first {
          <li><div>{item.text} <small>"Night {item.night_number}"</small></div></li>
        }
      </ul>
    </dialog.Dialog>
  }
}
