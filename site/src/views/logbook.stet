// Every discovery and sale so far.
import fields
import extra/data_table
import ../rules/game { Entry, Game }
import ../words

data Line { number: Int, night: Int, target: Text, what: Text, pay: Int }
Line is fields.Fields

fn line_for(game: Game, number: Int, entry: Entry) -> Line {
  picture = game.pictures[entry.id]
  what: Text = match entry.event {
    :confirmed(:body) if not picture.target.is_famous =>
      "Identified: {picture.target.kind.title.lower_ascii()}"
    :confirmed(feature) => feature.title
    :sold_prints => "Sold prints"
    :supernova(_, prize) => prize.title
  }

  Line { number, night: entry.night_number, target: picture.title(), what, pay: entry.pay }
}

pub view Logbook(game: Game, on.start_over) {
  live newest_first =
    List.filled_by(game.logbook.size, at => line_for(game, at, game.logbook[at])).reversed()
  live columns = [
    data_table.column("target", "Target"),
    data_table.column("what", "Entry"),
    data_table.column("night", "Night", numeric: true),
    data_table.column("pay", "Paid", numeric: true),
  ]
  live table = data_table.table(@newest_first, line => "{line.number}", @columns)

  <div class="logbook">
    <dl class="stats">
      <div>
        <dt>"Light gathered"</dt><dd>{words.hours(game.pictures.sum(it => it.minutes))}</dd>
      </div>
      <div>
        <dt>"Targets finished"</dt>
        <dd>"{game.pictures.count(it => it.is_complete())} of {game.pictures.size}"</dd>
      </div>
      <div>
        <dt>"From discoveries"</dt><dd>{words.dollars(game.pictures.sum(it => it.bounties()))}</dd>
      </div>
      <div>
        <dt>"From prints"</dt><dd>{words.dollars(game.pictures.sum(it => it.print_sales()))}</dd>
      </div>
      <div>
        <dt>"From supernovae"</dt>
        <dd>{words.dollars(game.supernovae.sum(it => it.earnings()))}</dd>
        <dd>{words.supernova_tally(game)}</dd>
      </div>
    </dl>
    <data_table.Table
      table={@table}
      label="Logbook"
      empty="Nothing yet. Your first discovery goes here."
    >
      view cell(line, field) {
        if field == "pay" { {words.dollars(line.pay)} } else { {@table.cell_text(line, field)} }
      }
    </data_table.Table>
    if not game.logbook.is_empty() { <data_table.Footer table={@table}/> }
    <button class="ghost" on.click={on.start_over()}>"Start over with a new sky"</button>
  </div>
}
