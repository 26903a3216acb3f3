// A fault's history, and the box for a comment.
import icons { Icon }
import widgets/relative_time { RelativeTime }
import ../../src/history { ListedEntry }
import ../../src/model/entry { EntryKind }

pub view Timeline(number: Int, entries: [ListedEntry]) {
  <section class="card stack" aria-label="History">
    <h2>"History"</h2>
    <form
      class="comment"
      on.submit={
        await Server.history.comment(number, form)
        form.reset()
      }
    >
      <div>
        <textarea
          name="text"
          aria-label="Your comment"
          placeholder="Add a comment"
          required
        ></textarea>
      </div>
      <button>"Comment"</button>
    </form>
    <ol class="timeline">
      for i, entry in entries key entries.size - i { <TimelineEntry entry={entry}/> }
    </ol>
  </section>
}

view TimelineEntry(entry: ListedEntry) {
  <li class="entry-{entry.event.kind.name}">
    <span class="marker"><Icon name={icon_for(entry.event.kind)}/></span>
    <div>
      <p class="headline">
        <span class="summary"><strong>{entry.author}</strong> " {entry.event.summary}"</span>
        <small class="muted"><RelativeTime at={entry.at} is_past={true}/></small>
      </p>
      if not entry.event.note.is_blank() { <p class="typed">{entry.event.note}</p> }
    </div>
  </li>
}

table icon_for(kind: EntryKind) -> icons.Drawing {
  :opened     => icons.flag
  :edited     => icons.pencil
  :commented  => icons.message_square
  :found_good => icons.check
  :found_bad  => icons.x
  :set_aside  => icons.eraser
  :handed_off => icons.arrow_right
  :ordered    => icons.gavel
  :asked      => icons.hand
  :declined   => icons.ban
  :closed     => icons.check_check
  :reopened   => icons.rotate_ccw
}
