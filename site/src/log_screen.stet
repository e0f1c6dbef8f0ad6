// Everything that has been done to the lab's samples.
import avatar { Avatar }
import widgets/relative_time { RelativeTime }
import ../../src/logbook { Line }
import ./layout { Shell }

view LogScreen(before: Text? = none) at "/log" in Shell {
  live page = await Server.logbook.recent(before)

  <title>"Log"</title>
  <main class="flow form-page">
    <hgroup>
      <h1>"Log"</h1>
      <p>"Every report, correction and decision, newest first."</p>
    </hgroup>
    if @page.lines.is_empty() { <p class="empty">"Nothing has happened yet."</p> }
    <LogLines lines={@page.lines} shows_codes={true}/>
    <nav class="row">
      if before is not none { <a href="/log">"Newest entries"</a> }
      if @page.next is some(next) { <a href="/log?before={next}" class="end">"Older entries"</a> }
    </nav>
  </main>
}

pub view LogLines(lines: List<Line>, shows_codes: Bool = false) {
  <ul class="list log">
    for line in lines {
      <li>
        <Avatar name={line.by}/>
        <div>
          <p>
            if shows_codes {
              <strong>
                if line.sample_id is some(id) {
                  <a href="/samples/{id}">{line.code}</a>
                } else {
                  "{line.code}"
                }
              </strong>
              ": "
            }
            "{line.by} {line.deed}."
          </p>
          if not line.note.is_blank() { <blockquote class="prose">{line.note}</blockquote> }
          <small><RelativeTime at={line.at} is_past={true}/></small>
        </div>
      </li>
    }
  </ul>
}
