// One pass at a time, as it would look at the lathe.
import icons { Icon }
import ../playhead
import ../rules/sequence { Sequence }
import ./collar { Collar }
import ./scene { Scene }

pub view Stage(sequence: Sequence) {
  live shown = playhead.index_in(sequence)
  live is_last = @shown == sequence.passes.size - 1
  live pass = sequence.passes[@shown]

  // What was being played means nothing once the plan has changed.
  task start_afresh {
    restart on sequence

    playhead.show(sequence, @shown)
  }

  task run_the_lathe {
    run while playhead.is_playing

    var last_frame = await Window.next_frame()
    loop {
      now = await Window.next_frame()

      // A hidden tab gets no frames, and shouldn't skip ahead when it comes back.
      playhead.advance(sequence, min(now - last_frame, 100.0))
      last_frame = now
    }
  }

  <section class="card stage">
    <header>
      <h2 aria-live="polite">
        "Pass {@shown + 1} of {sequence.passes.size}, {if @pass.cut.kind is :finish { "the finishing cut" } else { "a rough cut" }}"
        if sequence.shaft.is_stepped() { " of step {@pass.step + 1}" }
      </h2>
      <button
        class="primary"
        on.click={if playhead.is_playing { playhead.pause() } else { playhead.play(sequence) }}
      >
        if playhead.is_playing {
          <Icon name={icons.square}/>"Stop"
        } else {
          <Icon name={icons.play}/>"Play"
        }
      </button>
      <button
        class="icon"
        aria-label="Previous pass"
        disabled={@shown == 0}
        on.click={playhead.show(sequence, @shown - 1)}
      >
        <Icon name={icons.chevron_left}/>
      </button>
      <button
        class="icon"
        aria-label="Next pass"
        disabled={@is_last}
        on.click={playhead.show(sequence, @shown + 1)}
      >
        <Icon name={icons.chevron_right}/>
      </button>
    </header>
    <Scene sequence={sequence}/>
    <Collar dial={sequence.lathe.dial} pass={@pass} winding={sequence.winding(@shown)}/>
  </section>
}
