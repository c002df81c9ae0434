// Who has done what to a tree.
import avatar { Avatar }
import widgets/relative_time { RelativeTime }
import ../../src/trees { ListedEvent }

pub view HistoryTab(tree_id: Text) {
  var before: Text? = none
  live history = Server.trees.history(tree_id, @before)

  page = @history else return

  <div class="stack">
    <ul class="list events">
      for entry in page.items { <EventRow entry={entry}/> }
    </ul>
    <div class="row">
      if @before is not none { <button on.click={@before = none}>"Newest"</button> }
      if page.next is some(next) {
        <button class="end" on.click={@before = next}>"Older"</button>
      }
    </div>
  </div>
}

view EventRow(entry: ListedEvent) {
  <li>
    <Avatar name={entry.author}/>
    <div>
      <p>{entry.summary}</p>
      <small>"{entry.author}, "<RelativeTime at={entry.at} is_past={true}/></small>
    </div>
  </li>
}
