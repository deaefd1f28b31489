// Plays noise through the sketch, as far as the point that's plotted.
import icons { Icon }
import widgets/toasts
import ../notation/cursor { path_to }
import ../pad
import ../signal/audio { noise, process, turned_down }
import ../speaker { Speaker }

var is_listening = false

task play {
  run while @is_listening
  restart on pad.text, pad.point

  // Making the sound takes a while, so it waits for a slider or the pointer to slow down.
  await sleep(60ms)
  sketch = pad.sketch else return
  samples = turned_down(process(path_to(sketch, pad.point), noise(sketch.rate)))
  if await Speaker.repeat(samples, sketch.rate) is not :started {
    toasts.show("This browser can't play sound.", kind: :error)
    @is_listening = false
  }
}

task hush {
  run while not @is_listening

  _ = await Speaker.hush()
}

pub view Listen() {
  <button
    class="small"
    class.primary={@is_listening}
    data-tip="Noise, as it sounds at this point"
    on.click={@is_listening = not @is_listening}
  >
    if @is_listening {
      <Icon name={icons.square}/>"Stop"
    } else {
      <Icon name={icons.volume_2}/>"Listen"
    }
  </button>
}
