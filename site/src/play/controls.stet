// The player's two hands on the picture, the pointer's and the marker's, and the view that they
// move about in.
import shading { Vec2, vec2 }
import extra/gestures
import ../house/house { House }
import ./hand { Hand, Tool }
import ./marker { Direction, Marker }
import ./viewport { Viewport }

// Something that the player did on the picture. Places are in the canvas's pixels. A drag is a
// gesture by one pointer. A finger that has tapped goes by `linger`, which leaves the hand there.
pub type Control =
  | press(Vec2)
  | move(Vec2)
  | lift(is_tap: Bool)
  | leave
  | linger
  | gesture(gestures.Motion)
  | show_marker
  | hide_marker
  | step_marker(Direction)
  | press_marker
  | let_go_with_marker

// A press may yet turn out to be a pinch, and a small move may be a slip during a tap.
pub spec fn Control.only_looks(self, marker: Marker) -> Bool {
  match self {
    :press(_) | :move(_) | :leave | :linger => true
    :lift(is_tap) => not is_tap
    :gesture(gesture) => gesture.pointer_count != 1
    :show_marker | :hide_marker | :let_go_with_marker => true
    :step_marker(_) => marker.hand.held is none
    :press_marker => false
  }
}

type Leader = pointer | marker

// `hand` is the pointer's, and `pointer` is in the canvas's pixels. The `leader` has the note.
pub type Controls {
  pub readonly hand: Hand = Hand(),
  pub readonly marker: Marker = Marker(),
  pub viewport: Viewport = Viewport { size: vec2(1, 1) },
  pointer: Vec2? = none,
  leader: Leader = :pointer,
}

pub fn Controls.new() -> Controls { Controls {} }

// The hand that has the note.
pub fn Controls.leading_hand(self) -> read Hand {
  if @leader == :marker { @marker.hand } else { @hand }
}

// Whichever moved last leads, but a marker that's hidden can't.
fn Controls.leader_after(self, control: Control) -> Leader {
  match control {
    :press(_) | :hide_marker => :pointer
    :move(pixel) if @pointer != pixel => :pointer
    :show_marker | :step_marker(_) | :press_marker => :marker
    :move(_) | :lift(_) | :leave | :linger | :gesture(_) | :let_go_with_marker => @leader
  }
}

pub fn Controls.choose(edit self, tool: Tool) {
  @hand.tool = tool
  @marker.choose(tool)
}

// The picture can move under a marker or a pointer that's still, as it does in a zoom or a resize.
pub fn Controls.aim(edit self) {
  if @leader == :marker { @viewport.reveal(@marker.place()) }
  if @pointer is some(pixel) { @hand.at = @viewport.place_under(pixel) }
}

pub fn Controls.obey(edit self, edit house: House, control: Control) {
  @leader = @leader_after(control)
  match control {
    :press(pixel) => {
      @pointer = pixel
      @hand.press(house.fittings, @viewport.place_under(pixel))
    }
    :move(pixel) => if @pointer != pixel {
      @pointer = pixel
      @hand.move(@viewport.place_under(pixel))
    }
    :lift(is_tap) => if is_tap { @hand.tap(edit house) } else { @hand.let_go() }
    :leave => if @pointer is not none { (@pointer, @hand.at) = (none, none) }
    :linger => @pointer = none
    :gesture(gesture) => @follow(edit house, gesture)
    :show_marker => @marker.show()
    :hide_marker => @marker.hide()
    :step_marker(direction) => @marker.step(edit house, direction)
    :press_marker => @marker.press(edit house)
    :let_go_with_marker => @marker.let_go()
  }
}

// A gesture moves the picture, unless the hand is at work.
fn Controls.follow(edit self, edit house: House, gesture: gestures.Motion) {
  // A second finger means a pinch, whatever the first was doing.
  if gesture.pointer_count > 1 { @hand.let_go() }
  if not @hand.is_working() {
    @viewport.follow(gesture)
  } else if gesture.pointer_count == 1 {
    @hand.drag(edit house, @viewport.place_under(vec2(F32(gesture.x), F32(gesture.y))))
  }
}
