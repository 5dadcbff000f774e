// The page: on each frame it passes input to the game, moves that on, and draws it.
import browser
import gpu
import graphics
import widgets/shortcuts
import widgets/tooltips
import ./caption { Caption }
import ./carving { Sketch }
import ./commands
import ./controls
import ./drawing/picture
import ./game { Game }
import ./help_dialog { HelpDialog }
import ./hint { Hint }
import ./hud
import ./logbook_dialog { LogbookDialog }
import ./overlay
import ./report { Recording, Report }
import ./saved

// A test can give the page a first cave of its own, to see what's drawn of it.
pub port FirstCave {
  sketch() -> Sketch?
}

data Carved {}

Carved is FirstCave {
  fn sketch(self) -> Sketch? { none }
}

with FirstCave = Carved {}

var screen: HTMLCanvasElement? = none
var has_gpu: Bool? = none
var progress: Report? = none
var recording = Recording {}

// A browser may take its GPU away, as after a long sleep, and then have none for a while.
task find_gpu {
  loop {
    @has_gpu = await gpu.start()
    if @has_gpu == true {
      await gpu.lost()
      @has_gpu = none
    }

    await sleep(2s)
  }
}

// The game keeps nothing on the GPU, so it just waits while there's none.
task play {
  run while @screen is some(canvas)

  var game = Game(saved.resume(), sketch: FirstCave.sketch()), hint = Hint()
  var last_frame = await Window.next_frame()
  loop {
    now = await Window.next_frame()
    seconds = F32(now - replace(edit last_frame, now)) / 1000
    if @has_gpu != true { continue }

    graphics.resize_to_display(canvas, most_pixels: 2_600_000)
    game.resize(F32(max(canvas.width, 1)) / F32(max(canvas.height, 1)))
    game.keep_bird_in(overlay.clearing())
    if controls.panel is none {
      visit = game.visit
      if controls.play_frame(edit game, seconds) is some(entry) { saved.write_down(entry) }
      if game.visit != visit { saved.note_cave(game.number) }
    }

    picture.draw(canvas, game, hint.line(game, controls.shows_way), overlay.share_above_trace())
    (@progress, @recording) = (Report.of(game), Recording.of(game.world.ear))
  }
}

view Page() {
  var listener = shortcuts.Listener()

  fn key_down(event: KeyEvent) {
    if not controls.is_for_the_game(event) {
      // Space or Enter would press the button that opened the help or the logbook.
      event.prevent_default()
      return
    }

    controls.key_down(event)
    action = @listener.press(event, commands.all) else return

    // A key that's held down repeats, which only suits clicking.
    if not event.repeat or action == :click { controls.run(action, is_key: true) }
  }

  <main class="dark" on.keydown={key_down(event)} on.keyup={controls.key_up(event)}>
    <canvas
      role="img"
      aria-label="A swiftlet in a dark cave. Its clicks spread as glowing ripples, and their echoes paint a map."
      on.mount={@screen = element}
      on.pointerdown={controls.press(event)}
      on.pointermove={controls.drag(event)}
      on.pointerup={controls.release(event)}
      on.pointercancel={controls.release(event)}
    ></canvas>
    if @has_gpu == false {
      <p class="caption">"This page needs WebGPU."</p>
    } else if @progress is some(progress) {
      <hud.Heading report={progress}/>
      <hud.Toolbar/>
      <div class="clearing"></div>
      // A hunt's result needs their room, or on a phone it would lie across the bird.
      if progress.hunt?.score is none {
        <hud.Trace recording={@recording}/>
        if progress.hunt is some(hunt) { <hud.ClickButton clicks_left={hunt.clicks_left}/> }
      }
      <Caption report={progress}/>
    }
    if controls.panel == :help { <HelpDialog/> }
    if controls.panel == :logbook { <LogbookDialog/> }
    <tooltips.Tooltips/>
  </main>
}
