// Keeps the latest report and refusal, and shows them. Each moves about as it must, to keep off
// what it speaks of.
import page { Rect }
import shading { vec2 }
import ../rules/report { Report }
import ../state/tonight
import ../state/viewpoint
import ./placing { Surroundings, box_for }
import ./wording { describe_report }

// It speaks of these `streets` of the town.
data Notice { text: Text, streets: List<Size> }

var report: Notice? = none
var refusal: Notice? = none

pub fn announce(outcome: Report, streets: [Size]) {
  @report = Notice { text: describe_report(outcome), streets }
}

pub action refuse(text: Text, streets: List<Size>) {
  restart if running

  @refusal = Notice { text, streets }
  await sleep(5s)
  @refusal = none
}

pub fn clear() { (@report, @refusal) = (none, none) }

pub view Notices() {
  <div role="status">
    if @report is some(report) { <NoticeBox kind="report" notice={report}/> }
    if @refusal is some(refusal) { <NoticeBox kind="refusal" notice={refusal}/> }
  </div>
}

view NoticeBox(kind: Literal, notice: Notice) {
  var surroundings: Surroundings? = none
  live box =
    @surroundings.map(around => box_for(notice.streets, around, tonight.evening, viewpoint.camera))

  // Panels come, go and change size, so they're measured at every frame.
  task follow_surroundings {
    restart on notice

    loop {
      await next_draw()
      measured = measure(kind)
      if measured != @surroundings { @surroundings = measured }
      _ = await Window.next_frame()
    }
  }

  <p class="notice {kind}" style.left="{@box?.x else 0}px" style.top="{@box?.y else 0}px">
    {notice.text}
  </p>
}

// A refusal gives way to a report.
fn measure(kind: Str) -> Surroundings? {
  own = try page.rect(".notice.{kind}")
  var panels = rects([".drifts", ".put-back", ".stretch", ".playback", ".companion"])
  if kind == "refusal" { panels.append(rects([".notice.report"])) }
  Surroundings {
    size: vec2(F32(own.width), F32(own.height)),
    dock: try page.rect(".dock"),
    panels,
    words: rects([".title", ".census"]),
  }
}

// Each has a little room round it.
fn rects(selectors: [Str]) -> List<Rect> {
  selectors.filter_map(selector => {
    box = try page.rect(selector)
    Rect { x: box.x - 2, y: box.y - 2, width: box.width + 4, height: box.height + 4 }
  })
}
