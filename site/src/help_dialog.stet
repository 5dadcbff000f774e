// How to play, with a list of the keys.
import icons { Icon }
import widgets/dialog
import widgets/shortcuts
import ./buttons { Button }
import ./commands
import ./controls
import ./hunt { clicks_per_moth, first_clicks }

pub view HelpDialog() {
  <dialog.Dialog aria-label="How to play" on.close={controls.close_panel()}>
    <h2>"Seeing by clicks"</h2>
    // Only this part scrolls. It starts with the focus, so that the keys can scroll it.
    <div class="instructions" role="region" aria-label="Instructions" tabindex="0" autofocus>
      <p>
        "Each click is a "
        <span class="air">"ripple of air"</span>
        ". When one comes back, the bird paints an "
        <span class="wall">"arc"</span>
        " at the distance that it must have come from. Arcs from several perches pile up into walls."
      </p>
      <p>
        "A ripple that bounces twice comes back late, and paints a "
        <span class="phantom">"ghost"</span>
        " where there may be nothing. Click again too soon, and old echoes are mistaken for new ones."
      </p>
      <p>
        "Press, drag or use the arrow keys to fly. Ripples light up "
        <span class="moth">"moths"</span>
        " for the chicks. Reach the nest, and you'll see how true your map was."
      </p>
      <p>
        <Icon name={icons.route}/>
        " Lost? “Show the way” draws a dotted line from the bird to the nest. It bends round the rock that the bird has heard or touched, trusts the air that it has flown through, and takes the dark for open, so click as you go. It never steers or costs a click, and a hunt still counts."
      </p>
      <h3>"Hunting"</h3>
      <p>
        <Icon name={icons.crosshair}/>
        " Hunt begins this cave afresh, with {first_clicks} clicks. The opening click takes one, and after that the bird clicks only for Space or the Click button. Each moth gives {clicks_per_moth} more, the first time that it's caught."
      </p>
      <p>
        "Touching rock is a "
        <span class="knock">"knock"</span>
        ", at most once in two seconds, and frees the moth that you caught last. Turn on “Let it fly” or “Show the rock” before the nest, and the hunt won't count. Slow motion is allowed."
      </p>
      <p>
        <Icon name={icons.book_open}/>
        " The logbook keeps your best in each cave, and can take you to any cave. More moths at the nest is better, then fewer clicks, fewer knocks and fewer seconds."
      </p>
      <shortcuts.Sheet commands={commands.all}/>
    </div>
    <footer><Button class="primary" on.press={controls.close_panel()}>"Close"</Button></footer>
  </dialog.Dialog>
}
