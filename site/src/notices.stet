// The latest report and refusal. Each moves about as it must, to keep off what it speaks of.
import page { Rect }
import shading { vec2 }
import ./notice { Layout, Notice }
import ./state

pub view Notices() {
  <div role="status">
    if state.report is some(report) { <NoticeBox kind="report" notice={report}/> }
    if state.refusal is some(refusal) { <NoticeBox kind="refusal" notice={refusal}/> }
  </div>
}

view NoticeBox(kind: Literal, notice: Notice) {
  var layout: Layout? = none
  live box = @layout.map(measured => notice.box(measured, state.evening, state.camera))

  // Panels come, go and change size, so they're measured at every frame.
  task follow_layout {
    restart on notice

    loop {
      await next_draw()
      measured = measure(kind)
      if measured != @layout { @layout = measured }
      _ = await Window.next_frame()
    }
  }

  <p class="notice {kind}" style.left="{@box?.x else 0}px" style.top="{@box?.y else 0}px">
    {notice.text}
  </p>
}

// A refusal gives way to a report.
fn measure(kind: Str) -> Layout? {
  own = try page.rect(".notice.{kind}")
  var panels = rects([".drifts", ".put-back", ".stretch", ".playback", ".companion"])
  if kind == "refusal" { panels.append(rects([".notice.report"])) }
  Layout {
    size: vec2(F32(own.width), F32(own.height)),
    dock: try page.rect(".dock"),
    panels,
    words: rects([".title", ".census"]),
  }
}

// Each has a little room round it.
fn rects(selectors: [Str]) -> List<Rect> {
  selectors.filter_map(selector => {
    box = try page.rect(selector)
    Rect { x: box.x - 2, y: box.y - 2, width: box.width + 4, height: box.height + 4 }
  })
}
