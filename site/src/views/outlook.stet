// The forecast in words, along the foot of the picture.
import icons { Icon }
import ../captions
import ../rules/game { Game }

pub view Outlook(game: Game) {
  <div class="outlook-slot" role="status">
    if captions.outlook(game) is some(words) {
      <p class="outlook"><Icon name={icons.wind}/>{words}</p>
    }
  </div>
}
