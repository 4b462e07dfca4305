// The stroke that's under way. It's only a preview until it ends, so it can always be called off.
import widgets/toasts
import ../rules/experiment { Experiment }
import ../rules/grid { Position }
import ../rules/stroke { Effect, Stroke }
import ./document
import ./palette
import ./tools

pub type Hand = pointer(id: Int) | keyboard

var stroke: Stroke? = none
var holder = Hand.keyboard

// The well that the pointer or the arrow keys were last on.
pub var cursor: Position = 0

pub live preview: Experiment = with_stroke()
pub live touched: List<Position> = @stroke?.positions() else []

fn with_stroke() -> Experiment {
  var plate = copy document.experiment
  if @stroke is some(stroke) { stroke.apply(edit plate) }
  plate
}

// A second finger doesn't disturb the first one's stroke.
fn is_locked_against(hand: Hand) -> Bool { @stroke is not none and @holder != hand }

pub fn begin(hand: Hand, position: Position) {
  if is_locked_against(hand) and @holder != :keyboard { return }
  @cursor = position
  @holder = hand
  @stroke = ready_effect().map(effect => Stroke(effect, position))
}

pub fn move_to(hand: Hand, position: Position) {
  if is_locked_against(hand) or position == @cursor { return }
  @cursor = position
  if edit @stroke is some(stroke) { stroke.extend(position) }
}

pub fn finish(hand: Hand) {
  if is_locked_against(hand) { return }
  if @stroke.take() is some(stroke) { document.change(it => stroke.apply(edit it)) }
}

pub fn abandon(hand: Hand) {
  if not is_locked_against(hand) { cancel() }
}

pub fn cancel() { @stroke = none }

pub fn point_out(position: Position) { move_to(:keyboard, position) }

// With the keys, a rectangle takes a press at each corner, and any other stroke just one.
pub fn press() {
  if @stroke is none {
    begin(:keyboard, @cursor)
    if @stroke?.is_rectangle() == true { return }
  }

  finish(:keyboard)
}

pub fn fill(from: Position, to: Position) {
  effect = ready_effect() else return
  document.change(it => Stroke.filling(effect, from, to).apply(edit it))
}

// Says what's missing if the tool can't be used, and otherwise makes sure that its work will show.
fn ready_effect() -> Effect? {
  if tools.tool == :inspect { return none }
  liquid = palette.liquid else {
    toasts.show("Add a sample, a reagent or a control to paint with.")
    return none
  }

  match tools.effect {
    none if tools.amount is none => toasts.show("Enter a concentration from 0.0001 to a billion.")
    none => toasts.show("Enter a whole fold from 2 to 20.")
    some(:erase_layers(_)) => {}
    some(_) => palette.show(liquid.role.layer)
  }

  tools.effect
}
