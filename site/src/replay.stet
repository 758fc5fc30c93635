// Plays the deal back slowly. It only changes what's shown, and never what's saved.
import ./morning
import ./story { Scene }
import ./yard { Yard }

const time_for_a_turn = 1100ms

// There are no scenes unless a replay is open.
pub var scenes: List<Scene> = []
pub var turn = 0
pub var is_playing = false

pub live scene: Scene? = @scenes.get(@turn)
pub live is_open = @scene is not none
pub live shown: Yard = @scene?.yard else morning.current.split.yard

pub fn open() {
  @scenes = story.scenes_of(morning.current.split, morning.stock)
  @turn = 0
  @is_playing = true
}

pub fn close() {
  @scenes = []
  @is_playing = false
}

pub fn go_to(chosen: Int) {
  @turn = chosen
  @is_playing = false
}

pub fn play_or_pause() {
  @is_playing = not @is_playing
  if @turn == @scenes.size - 1 { @turn = 0 }
}

task play {
  run while @is_playing

  while @turn < @scenes.size - 1 {
    await sleep(time_for_a_turn)
    @turn += 1
  }

  @is_playing = false
}

task close_at_a_change {
  restart on morning.current

  close()
}
