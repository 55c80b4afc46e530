// Dragging with a mouse or a finger.
import browser
import page
import extra/sortable/dragging
import widgets/floating { Placement }
import ../desk
import ../hand
import ../rules/bracket { Place }
import ../rules/reshaping { can_lift }
import ../rules/targets { Target }
import ./preview { Preview }

live drag = dragging.drag<Place>(
  on.lift: hand.lift(value),
  on.follow: aim(),
  on.drop: drop(),
  on.cancel: hand.let_go(),
)

pub live is_dragging = @drag.is_lifted

pub fn press(place: Place, event: PointerEvent) {
  if can_lift(desk.night.tree, place) { @drag.begin(place, event.handle) }
}

fn is_over(selector: Str) -> Bool {
  point = page.Rect { x: @drag.pointer.x, y: @drag.pointer.y, width: 1.0, height: 1.0 }
  page.rect(selector)?.overlaps(point) == true
}

// A part of the board that has been scrolled out of sight takes no drops.
fn target_under_pointer() -> Target? {
  if not is_over("#felt") or is_over(hand.strip_selector) { return none }
  box = try page.rect("#board")
  x = (@drag.pointer.x - box.x) * desk.board.width / box.width
  desk.board.target_at(x, @drag.pointer.y - box.y)
}

fn aim() {
  under = target_under_pointer()
  target = copy hand.open_targets.first_where(open => open == under)
  if target != hand.aimed { hand.aim(target) }
}

fn drop() {
  if copy hand.aimed is some(target) { hand.put_down(target) } else { hand.let_go() }
}

// If the tree changes under a press, its place may have become someone else's.
task drop_stale_press {
  restart on desk.night.tree

  @drag.stop()
}

task scroll_at_edges {
  run while @is_dragging

  felt = document.get_element_by_id("felt")?.as<HTMLElement>() else return
  var last_frame = await Window.next_frame()
  loop {
    frame = await Window.next_frame()
    @drag.scroll_near_edges(felt, frame - last_frame)
    last_frame = frame
    aim()
  }
}

// The note that follows the pointer, and says what a drop there would do.
pub view DragNote() {
  if @is_dragging and hand.held is some(place) { <DragNotePanel place={place}/> }
}

const beside_mouse = Placement { gap: 14, align_offset: 18 }
const above_finger = Placement { side: :top, align: :center, gap: 36 }

// The window, without its scroll bars.
fn visible_size() -> (F64, F64) {
  (F64(document.document_element.client_width), F64(document.document_element.client_height))
}

// It's a view of its own so that each drag measures the window afresh.
view DragNotePanel(place: Place) {
  var is_touch_screen = Window.matches_media("(pointer: coarse)")
  var room = visible_size()

  // A mouse can be dragged out of the window, and the panel would follow it there.
  live x = @drag.pointer.x.clamp(0.0, @room.0)
  live y = @drag.pointer.y.clamp(0.0, @room.1)

  <floating.Panel
    id="drag-note"
    popup_class="drag-note"
    anchor={:point(@x, @y)}
    placement={if @is_touch_screen { above_finger } else { beside_mouse }}
  >
    <div aria-hidden="true">
      <strong>{desk.section_name(place)}</strong>
      if hand.aimed is some(target) { <Preview from={place} target={target}/> }
    </div>
  </floating.Panel>
}
