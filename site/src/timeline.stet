// A fault's history, newest first.
import icons { Icon }
import widgets/relative_time { RelativeTime }
import ../../src/history { ListedEntry }
import ../../src/model/entry { EntryKind }
import ./comment_form { CommentForm }

pub view Timeline(number: Int, entries: [ListedEntry]) {
  <section class="card stack" aria-label="History">
    <h2>"History"</h2>
    <CommentForm number={number}/>
    <ol class="timeline">
      for entry in entries { <TimelineEntry number={number} entry={entry}/> }
    </ol>
  </section>
}

view TimelineEntry(number: Int, entry: ListedEntry) {
  <li class="entry-{entry.event.kind.name}">
    <span class="marker"><Icon name={icon_for(entry.event.kind)}/></span>
    <div>
      <p class="headline">
        <span class="summary"><strong>{entry.author}</strong> " {entry.event.summary}"</span>
        <small class="muted"><RelativeTime at={entry.at} is_past={true}/></small>
      </p>
      if not entry.event.note.is_blank() { <p class="typed">{entry.event.note}</p> }
      if entry.event.replaced is some(replaced) {
        <OldValue field="title" text={replaced.title}/>
        <OldValue field="site" text={replaced.site}/>
        <OldValue field="severity" text={replaced.severity?.title}/>
        <OldValue field="description" text={replaced.description}/>
      }
      if entry.file is some(file) {
        <a class="attachment" href="/files/{number}/{entry.id}" rel="external" target="_blank">
          if file.is_picture {
            <img src="/files/{number}/{entry.id}" alt="" loading="lazy"/>
          }
          {file.name}
        </a>
      }
    </div>
  </li>
}

view OldValue(field: Str, text: Str?) {
  shown = text else return

  <p class="typed">
    if shown.is_blank() {
      <strong>"The {field} was blank."</strong>
    } else {
      <strong>"The {field} was: "</strong> {shown}
    }
  </p>
}

table icon_for(kind: EntryKind) -> icons.Drawing {
  :opened       => icons.flag
  :edited       => icons.pencil
  :commented    => icons.message_square
  :attached     => icons.paperclip
  :found_good   => icons.check
  :found_bad    => icons.x
  :set_aside    => icons.eraser
  :handed_off   => icons.arrow_right
  :ordered      => icons.gavel
  :asked        => icons.hand
  :declined     => icons.ban
  :closed       => icons.check_check
  :reopened     => icons.rotate_ccw
  :repaired     => icons.wrench
  :path_changed => icons.waypoints
}
