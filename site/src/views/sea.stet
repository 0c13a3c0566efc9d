// The picture of the sea. It's in layers, so that a moving duck doesn't repaint the scenery.
import ../sea/point { sea_height, sea_width }
import ../state/gestures
import ./cursor { Cursor }
import ./ducks { Ducks }
import ./pieces { Pieces }
import ./scenery { Land, Lanes }
import ./shapes
import ./sites { Sites }
import ./sketch { Sketch }
import ./water { Water }

pub view Sea() {
  <div class="sea" style.--token-scale={shapes.token_scale}>
    <Lanes/>
    <Water/>
    <Land/>
    <svg viewBox="0 0 {sea_width} {sea_height}" aria-hidden="true"><Sites/></svg>
    <svg
      id="sea"
      viewBox="0 0 {sea_width} {sea_height}"
      role="group"
      aria-label="The sea"
      on.pointerdown={gestures.begin(event)}
      on.pointermove={gestures.follow(event)}
      on.pointerup={gestures.finish(event.id)}
      on.pointercancel={gestures.abandon(event.id)}
    >
      <Pieces/><Cursor/>
    </svg>
    <svg class="ducks" viewBox="0 0 {sea_width} {sea_height}" aria-hidden="true">
      <Ducks/><Sketch/>
    </svg>
  </div>
}
