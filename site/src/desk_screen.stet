// The newsroom's first screen, which lists the editions.
import icons { Icon }
import locale
import extra/data_table { DataTable }
import ../../src/account
import ../../src/editions { ListedEdition }
import ./edition_forms { StartEditionDialog }
import ./layout { Newsroom }
import ./wording { limits_phrase, stage_name }

view DeskScreen() at "/desk" in Newsroom {
  live editions = await Server.editions.list()
  live is_editor = await Server.account.is_editor()
  live under_way = @editions.filter(edition => edition.stage is not :published)
  live published = @editions.filter(edition => edition.stage is :published)
  var is_starting = false

  <title>"Desk"</title>
  <header>
    <hgroup>
      <h1>"Desk"</h1>
      <p>"Enter the day's stories, vote for those you'd run, and watch the page fill."</p>
    </hgroup>
    if @is_editor {
      <button class="primary" on.click={@is_starting = true}>
        <Icon name={icons.plus}/>
        "Start an edition"
      </button>
    }
  </header>
  <section>
    <h2>"Under way"</h2>
    if @under_way.is_empty() { <p class="empty">"No edition is under way."</p> }
    <ul class="edition-cards">
      for edition in @under_way.reversed() { <EditionCard edition={edition}/> }
    </ul>
  </section>
  if not @published.is_empty() {
    <section>
      <h2>"Published"</h2>
      <PublishedEditions editions={@published}/>
    </section>
  }
  if @is_starting {
    <StartEditionDialog editions={@editions} on.close={@is_starting = false}/>
  }
}

view EditionCard(edition: ListedEdition) {
  <li class="card edition-card">
    <span class="badge" class.success={edition.stage is :voting}>{stage_name(edition.stage)}</span>
    <h3><a href="/desk/{edition.day}">{locale.date(edition.day, :full)}</a></h3>
    <p class="muted">{limits_phrase(edition.limits)}</p>
    <p class="row">
      <strong>{edition.story_count.with_noun("story", "stories")}</strong>
      <span class="invitation end">
        if edition.stage is :voting { "Go and vote" } else { "Add yours" }
        <Icon name={icons.arrow_right}/>
      </span>
    </p>
  </li>
}

view PublishedEditions(editions: List<ListedEdition>) {
  live columns = [
    data_table.column("day", "Day"),
    data_table.column("lead", "Lead story", cell_class: "wrap"),
    data_table.column("story_count", "Candidates"),
    data_table.column("limits.slots", "Slots"),
    data_table.column("limits.per_topic", "Per topic"),
    data_table.column("limits.per_source", "Per source"),
  ]

  live table =
    data_table.table(editions, edition => "{edition.day}", @columns, default_sort: "-day")

  <DataTable table={@table} label="Published editions">
    view cell(edition, field) {
      match field {
        "day" => <a class="row-link" href="/desk/{edition.day}">{locale.date(edition.day)}</a>
        else => "{@table.cell_text(edition, field)}"
      }
    }
  </DataTable>
}
