// The picture of the sea. It's in layers, so that a moving duck doesn't repaint the scenery.
import ../sea/point { sea_height, sea_width }
import ./ducks { Ducks }
import ./pieces { Pieces }
import ./scenery { Land, Lanes }

pub view Sea() {
  <div class="sea">
    <Lanes/>
    <Land/>
    <svg id="sea" viewBox="0 0 {sea_width} {sea_height}" role="group" aria-label="The sea">
      <Pieces/>
    </svg>
    <svg class="ducks" viewBox="0 0 {sea_width} {sea_height}" aria-hidden="true"><Ducks/></svg>
  </div>
}
